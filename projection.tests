import ./helpers { at_hour, hourly, range_of_hours }

const ten_an_hour = Slope { low: 5.0, median: 10.0, high: 20.0 }

// The newest of the floors is also the current one.
fn project_alone(floors: [Reading], limit: Int) -> Projection {
  of_record(floors, ten_an_hour, floors[floors.size - 1], limit)
}

// The steep line is drawn through the middle floor and so is the gentle one: 20 + 20 * 9 and
// 20 + 5 * 36 are both 200.
test "each bound of the slope gives one end of the range" {
  expect project_alone(hourly([0, 10, 20, 30, 40]), 200) == range_of_hours(11.0, 20, 38)
}

test "a newest floor that's off the line widens the range, and leaves the likely time alone" {
  expect project_alone(hourly([0, 10, 20, 30, 180]), 200) == range_of_hours(5.0, 20, 38)
  expect project_alone(hourly([0, 10, 20, 30, -50]), 200) == range_of_hours(11.0, 20, 54)
}

test "a floor that's at the limit has reached it" {
  expect project_alone(hourly([0, 10, 20, 30, 40]), each(40, 0, Int.min_value())) == :reached
}

test "a climb that stalled just under the limit isn't said to have reached it earlier" {
  expect project_alone(hourly([0, 10, 20, 20, 20]), 25) is :expected(range)
    and range == Range { earliest: at_hour(4), likely: at_hour(4), latest: at_hour(5) }
}

test "a limit that's too far off for the calendar is put at its end" {
  end = end_of_calendar
  expect end + 1s == end
  expect project_alone(hourly([Int.min_value()]), Int.max_value())
    == :expected(Range { earliest: end, likely: end, latest: end })
}

test "a climb that has stopped may never reach the limit" {
  floors = hourly(List.filled_by(40, hour => 10 * min(hour, 31)))
  expect project_alone(floors, 1000) is :expected(range)
    and range.likely == at_hour(100)
    and range.latest == end_of_calendar
}

test "a faster pace is seen by a long run, when the shorter ones miss it" {
  count = each(32, 64, 128, 256, 512)
  floors = hourly(List.filled_by(count + 1, hour => 10 * hour + 990 * min(hour, count / 2)))
  expect widen_to_recent_pace(ten_an_hour, floors[1..]) == ten_an_hour
  expect widen_to_recent_pace(ten_an_hour, floors).high > 500.0
}

test "rounding isn't taken for a change of pace" {
  jump = each(-1000, 1000)
  floors = hourly(List.filled_by(20, hour => 10 * hour + hour / 16 * jump))
  rate = Slope { ..ten_an_hour, median: 10.0 + each(-1e-14, 1e-14) }
  expect widen_to_recent_pace(rate, floors) == rate
}
