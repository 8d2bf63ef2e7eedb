import ./helpers { at_hour, hourly }

const ten_an_hour = Slope { low: 5.0, median: 10.0, high: 20.0 }

fn range_of_hours(earliest: Int, likely: Int, latest: Int) -> Projection {
  :expected(Range { earliest: at_hour(earliest), likely: at_hour(likely), latest: at_hour(latest) })
}

// The steep line is drawn through the middle floor and so is the gentle one: 20 + 20 * 9 and
// 20 + 5 * 36 are both 200.
test "each bound of the slope gives one end of the range" {
  expect project(hourly([0, 10, 20, 30, 40]), ten_an_hour, 200) == range_of_hours(11, 20, 38)
}

test "a newest floor that's off the line widens the range, and leaves the likely time alone" {
  expect project(hourly([0, 10, 20, 30, 180]), ten_an_hour, 200) == range_of_hours(5, 20, 38)
  expect project(hourly([0, 10, 20, 30, -50]), ten_an_hour, 200) == range_of_hours(11, 20, 54)
}

test "a floor that's at the limit has reached it" {
  expect project(hourly([0, 10, 20, 30, 40]), ten_an_hour, each(40, 0, Int.min_value())) == :reached
}

test "a climb that stalled just under the limit isn't said to have reached it earlier" {
  expect project(hourly([0, 10, 20, 20, 20]), ten_an_hour, 25) is :expected(range)
    and range == Range { earliest: at_hour(4), likely: at_hour(4), latest: at_hour(5) }
}

test "a limit that's too far off for the calendar is put at its end" {
  end = end_of_calendar
  expect end + 1s == end
  expect project(hourly([Int.min_value()]), ten_an_hour, Int.max_value())
    == :expected(Range { earliest: end, likely: end, latest: end })
}
