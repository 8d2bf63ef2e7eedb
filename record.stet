// Keeps the lowest reading of each block of time.

must not panic

pub data Reading { at: Moment, value: Int }

pub type Width = Duration where it > 0s

// Divides the time from `start` onward into blocks of equal width.
pub data Grid { start: Moment, width: Width }

// A reading that's older than the record, and so may be of the process before a restart.
pub data BeforeStart { at: Moment, start: Moment }

BeforeStart is Shown {
  fn text(self) -> Text {
    "the reading at {@at} is from before the record began, at {@start}"
  }
}

pub type Record {
  pub readonly grid: Grid,

  // A block that has no readings has no entry, so a gap takes no room.
  pub readonly floors: List<Reading>,

  // Every reading that was accepted. Only the proofs see this, and it takes no memory.
  pub readonly readings: ProofOnly<List<Reading>>,
}
  claim are_floors_of(@floors, @readings, @grid)
  claim every reading in @readings { reading.at >= @grid.start }

pub fn Record.new(grid: Grid) -> Record {
  claim result.grid == grid and result.floors.is_empty() and result.readings.is_empty()

  Record { grid, floors: [], readings: proof_only([]) }
}

// Readings may come in any order, since a late one still belongs to just one block.
pub fn Record.add(edit self, reading: Reading) fails BeforeStart {
  claim fails == (reading.at < old @grid.start)
  claim if succeeds { @readings == old @readings + [reading] } else { identical(self, old self) }
  claim @grid.start == old @grid.start

  if reading.at < @grid.start { fail BeforeStart { at: reading.at, start: @grid.start } }
  lower_floor(edit @floors, reading, @grid, @readings)
  @readings = proof_only(@readings + [reading])
}

// Makes the reading its block's floor, unless that block already has a lower one.
fn lower_floor(
  edit floors: List<Reading>,
  reading: Reading,
  grid: Grid,
  earlier: ProofOnly<List<Reading>>,
) {
  proved require are_floors_of(floors, earlier, grid)
  claim are_floors_of(floors, earlier + [reading], grid)

  block = grid.block_at(reading.at)

  // The search starts from the end, where nearly every reading belongs.
  index = floors.find_last_where(floor => grid.block_at(floor.at) <= block) else {
    floors.insert(0, reading)
    return
  }

  if grid.block_at(floors[index].at) < block {
    floors.insert(index + 1, reading)
  } else if reading.is_below(floors[index]) {
    floors[index] = reading
  }
}

fn Grid.block_at(self, at: Moment) -> Int { (at - @start) / @width }

// The earlier of two equal readings wins, so that the order of arrival doesn't matter.
fn Reading.is_below(self, other: Reading) -> Bool {
  @value < other.value or (@value == other.value and @at < other.at)
}

// The floors are some of the readings, one for each block that has any, in order of time, and each
// is the lowest in its block.
pub spec fn are_floors_of(floors: [Reading], readings: [Reading], grid: Grid) -> Bool {
  (every floor in floors { readings.has(floor) })
    and (every j in 0..floors.size {
      every i in 0..j { block_of(floors[i], grid) < block_of(floors[j], grid) }
    })
    and every reading in readings {
      any floor in floors { lies_under(floor, reading, grid) }
    }
}

pub spec fn lies_under(floor: Reading, reading: Reading, grid: Grid) -> Bool {
  block_of(floor, grid) == block_of(reading, grid)
    and floor.value <= reading.value
    and if floor.value == reading.value { floor.at <= reading.at }
}

pub spec fn block_of(reading: Reading, grid: Grid) -> Int {
  (reading.at.micros() - grid.start.micros()) / grid.width.micros()
}
