import ./record { Reading }

// One floor for each hour since the epoch.
pub fn hourly(values: [Int]) -> List<Reading> {
  List.filled_by(values.size, hour => Reading { at: at_hour(hour), value: values[hour] })
}

pub fn at_hour(hour: Int) -> Moment { Moment.epoch() + hour * 1h }
