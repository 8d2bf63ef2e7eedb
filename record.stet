// Keeps the lowest reading of each block of time, and joins neighboring blocks to make room.

must not panic

pub data Reading { at: Moment, value: Int }

pub type Width = Duration where it > 0s

// A join can halve the blocks, and the strictest test needs eight to be left. The upper limit is
// there because a report holds a slope for every pair of floors, which at 1,024 takes 4 MB.
pub type MaxBlocks = Int where 16 <= it <= 1024

// Divides the time from `start` onward into blocks of equal width.
pub data Grid { start: Moment, width: Width }

// A reading that's older than the record, and so may be of the process before a restart.
pub data BeforeStart { at: Moment, start: Moment }

BeforeStart is Shown {
  fn text(self) -> Text {
    "the reading at {@at} is from before the record began, at {@start}"
  }
}

pub type Record {
  pub readonly grid: Grid,

  // The grid before any join.
  pub readonly first_grid: Grid,
  pub readonly max_blocks: MaxBlocks,

  // A block that has no readings has no entry, so a gap takes no room.
  pub readonly floors: List<Reading>,

  // Every reading that was accepted. Only the proofs see these, and they take no memory.
  pub readonly readings: ProofOnly<List<Reading>>,
}
  claim are_floors_of(@floors, @readings, @grid)
  claim every reading in @readings { reading.at >= @grid.start }
  claim @floors.size <= @max_blocks
  claim @grid == doubled_to_fit(@first_grid, @readings, @max_blocks)
  claim @grid == @first_grid or 2 * @floors.size > @max_blocks

pub fn Record.new(grid: Grid, max_blocks: MaxBlocks) -> Record {
  claim result.grid == grid and result.first_grid == grid and result.max_blocks == max_blocks
  claim result.floors.is_empty() and result.readings.is_empty()

  Record { grid, first_grid: grid, max_blocks, floors: [], readings: proof_only([]) }
}

// Readings may come in any order, since a late one still belongs to just one block.
pub fn Record.add(edit self, reading: Reading) fails BeforeStart {
  claim fails == (reading.at < old @grid.start)
  claim if succeeds { @readings == old @readings + [reading] } else { identical(self, old self) }
  claim @grid.start == old @grid.start and @max_blocks == old @max_blocks
  claim @first_grid == old @first_grid
  claim if old @floors.size < @max_blocks { @grid == old @grid }
  claim terminates

  if reading.at < @grid.start { fail BeforeStart { at: reading.at, start: @grid.start } }
  proof a_reading_undoes_no_doubling(@first_grid, @readings, reading, @max_blocks)
  lower_floor(edit @floors, reading, @grid, @readings)
  @readings = proof_only(@readings + [reading])

  // If the readings are far apart, one doubling may find no neighbors to join.
  while @floors.size > @max_blocks {
    decreases (1 << 60) - @grid.width.micros()
    invariant doubled_to_fit(@grid, @readings, @max_blocks)
      == doubled_to_fit(@first_grid, @readings, @max_blocks)
    invariant @grid == @first_grid or 2 * @floors.size > @max_blocks

    proof one_floor_for_each_used_block(@floors, @readings, @grid)
    proof width_can_double(@floors, @readings, @grid)

    wider = Grid { ..@grid, width: @grid.width * 2 }
    joined = floors_of(@floors, wider)
    proof joining_keeps_floors(@readings, @floors, @grid, joined, wider)
    @floors = joined
    @grid = wider
  }

  proof one_floor_for_each_used_block(@floors, @readings, @grid)
}

fn floors_of(readings: [Reading], grid: Grid) -> List<Reading> {
  claim are_floors_of(result, readings, grid)

  var floors = List<Reading>()
  for index, reading in readings {
    lower_floor(edit floors, reading, grid, proof_only(readings[..index]))
  }

  floors
}

// Makes the reading its block's floor, unless that block already has a lower one.
pub fn lower_floor(
  edit floors: List<Reading>,
  reading: Reading,
  grid: Grid,
  earlier: ProofOnly<List<Reading>>,
) {
  proved require are_floors_of(floors, earlier, grid)
  claim are_floors_of(floors, earlier + [reading], grid)
  claim floors.size <= old floors.size + 1

  block = grid.block_at(reading.at)

  // The search starts from the end, where nearly every reading belongs.
  index = floors.find_last_where(floor => grid.block_at(floor.at) <= block) else {
    floors.insert(0, reading)
    return
  }

  if grid.block_at(floors[index].at) < block {
    floors.insert(index + 1, reading)
  } else if reading.is_below(floors[index]) {
    floors[index] = reading
  }
}

pub fn Grid.block_at(self, at: Moment) -> Int { (at - @start) / @width }

// The earlier of two equal readings wins, so that the order of arrival doesn't matter.
fn Reading.is_below(self, other: Reading) -> Bool {
  @value < other.value or (@value == other.value and @at < other.at)
}

// The floors are some of the readings, one for each block that has any, in order of time, and each
// is the lowest in its block.
pub spec fn are_floors_of(floors: [Reading], readings: [Reading], grid: Grid) -> Bool {
  (every floor in floors { readings.has(floor) })
    and (every j in 0..floors.size {
      every i in 0..j { block_of(floors[i], grid) < block_of(floors[j], grid) }
    })
    and every reading in readings {
      any floor in floors { lies_under(floor, reading, grid) }
    }
}

pub spec fn lies_under(floor: Reading, reading: Reading, grid: Grid) -> Bool {
  block_of(floor, grid) == block_of(reading, grid)
    and floor.value <= reading.value
    and if floor.value == reading.value { floor.at <= reading.at }
}

pub spec fn block_of(reading: Reading, grid: Grid) -> Int {
  (reading.at.micros() - grid.start.micros()) / grid.width.micros()
}

// Doubles the width until the readings are in at most `max_blocks` blocks, and no further.
pub spec fn doubled_to_fit(grid: Grid, readings: [Reading], max_blocks: MaxBlocks) -> Grid {
  decreases (1 << 60) - grid.width.micros()

  // Two blocks this wide cover the calendar, so the readings fit. It's here to end the recursion.
  if grid.width.micros() > 1 << 59 { return grid }
  if used_blocks(readings, grid).size <= max_blocks { return grid }
  doubled_to_fit(Grid { ..grid, width: grid.width * 2 }, readings, max_blocks)
}

// The blocks that have a reading, each listed once.
pub spec fn used_blocks(readings: [Reading], grid: Grid) -> [Int] {
  claim result.all_distinct(block => block)
  claim every reading in readings { result.has(block_of(reading, grid)) }
  claim every block in result {
    any reading in readings { block_of(reading, grid) == block }
  }

  last = readings.last() else return []
  before = used_blocks(readings[..readings.size - 1], grid)
  if before.has(block_of(last, grid)) { before } else { before + [block_of(last, grid)] }
}

// They were taken at the same times as the readings, and none is lower.
pub spec fn are_raised(raised: [Reading], readings: [Reading]) -> Bool {
  (every low in readings {
    any high in raised { high.at == low.at }
  })
    and every high in raised {
      any low in readings { low.at == high.at and low.value <= high.value }
    }
}

proof fn one_floor_for_each_used_block(floors: [Reading], readings: [Reading], grid: Grid) {
  require are_floors_of(floors, readings, grid)
  claim floors.size == used_blocks(readings, grid).size

  pigeonhole(floors, floor => block_of(floor, grid), used_blocks(readings, grid))
  pigeonhole(
    used_blocks(readings, grid),
    block => block,
    floors.map(floor => block_of(floor, grid)),
  )
}

// A width that was too narrow stays too narrow, so `add` can go on from the width that it has.
proof fn a_reading_undoes_no_doubling(
  grid: Grid,
  readings: [Reading],
  next: Reading,
  max_blocks: MaxBlocks,
) {
  decreases (1 << 60) - grid.width.micros()
  claim doubled_to_fit(grid, readings + [next], max_blocks)
    == doubled_to_fit(doubled_to_fit(grid, readings, max_blocks), readings + [next], max_blocks)

  if grid.width.micros() <= 1 << 59 {
    a_reading_undoes_no_doubling(Grid { ..grid, width: grid.width * 2 }, readings, next, max_blocks)
  }
}

// Each first block lies wholly inside one of the doubled blocks.
pub proof fn doubling_keeps_order(
  grid: Grid,
  readings: [Reading],
  max_blocks: MaxBlocks,
  a: Reading,
  b: Reading,
) {
  spec wide = doubled_to_fit(grid, readings, max_blocks)

  require a.at >= grid.start, b.at >= grid.start
  decreases (1 << 60) - grid.width.micros()

  claim if block_of(a, grid) <= block_of(b, grid) { block_of(a, wide) <= block_of(b, wide) }

  if grid.width.micros() <= 1 << 59 {
    wider = Grid { ..grid, width: grid.width * 2 }
    prove block_of(a, wider) == block_of(a, grid) / 2
      and block_of(b, wider) == block_of(b, grid) / 2
    doubling_keeps_order(wider, readings, max_blocks, a, b)
  }
}

// Many blocks fit in the calendar only if they're narrow, so doubling their width is exact.
proof fn width_can_double(floors: [Reading], readings: [Reading], grid: Grid) {
  require are_floors_of(floors, readings, grid), floors.size > 2
  require every reading in readings { reading.at >= grid.start }
  claim grid.width.micros() <= 1 << 59
}

// Each block lies wholly inside one that's twice as wide, so the lowest of the floors there is the
// lowest of the readings there.
proof fn joining_keeps_floors(
  readings: [Reading],
  floors: [Reading],
  grid: Grid,
  joined: [Reading],
  wider: Grid,
) {
  require wider.start == grid.start, wider.width.micros() == 2 * grid.width.micros()
  require every reading in readings { reading.at >= grid.start }
  require are_floors_of(floors, readings, grid), are_floors_of(joined, floors, wider)
  claim are_floors_of(joined, readings, wider)
  claim floors.size <= 2 * joined.size

  prove every reading in readings { block_of(reading, wider) == block_of(reading, grid) / 2 }

  first_halves = joined.map(floor => 2 * block_of(floor, wider))
  second_halves = joined.map(floor => 2 * block_of(floor, wider) + 1)
  pigeonhole(floors, floor => block_of(floor, grid), first_halves + second_halves)
}

pub proof fn floors_are_unique(a: [Reading], b: [Reading], readings: [Reading], grid: Grid) {
  require are_floors_of(a, readings, grid), are_floors_of(b, readings, grid)
  claim a == b
}

pub proof fn only_times_decide_the_width(
  grid: Grid,
  readings: [Reading],
  raised: [Reading],
  max_blocks: MaxBlocks,
) {
  require are_raised(raised, readings)
  decreases (1 << 60) - grid.width.micros()
  claim doubled_to_fit(grid, raised, max_blocks) == doubled_to_fit(grid, readings, max_blocks)

  pigeonhole(used_blocks(raised, grid), block => block, used_blocks(readings, grid))
  pigeonhole(used_blocks(readings, grid), block => block, used_blocks(raised, grid))
  if grid.width.micros() <= 1 << 59 {
    only_times_decide_the_width(
      Grid { ..grid, width: grid.width * 2 },
      readings,
      raised,
      max_blocks,
    )
  }
}
