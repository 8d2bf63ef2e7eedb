// Keeps the newest floors at several widths of block, so that a long past can't hide what is
// happening now.

must not panic

import ./record {
  Grid, Reading, Record, Width, are_raised, block_of, doubling_keeps_order, lies_under, lower_floor,
}

const max_views = 12

// That's 32 finished floors, and the one that's unfinished.
const max_floors = 33

// `floors` has the lowest reading of each of the newest blocks that have any, oldest first.
pub data View { width: Width, floors: List<Reading> }

// The newest block is left out, as in the whole record.
pub fn View.finished_floors(self) -> [Reading] { @floors[..max(@floors.size - 1, 0)] }

// The narrowest view's newest finished floor.
pub fn current_floor(views: [View]) -> Reading? {
  claim (result is not none) == (views.size > 0 and views[0].floors.size >= 2)
  claim if result is some(floor) { floor == views[0].floors[views[0].floors.size - 2] }

  (try views.first()).finished_floors().last()
}

pub fn empty_views(first_grid: Grid) -> List<View> {
  claim are_views_of(result, [], first_grid)

  var views = List<View>()
  for doublings in 0..max_views {
    micros = first_grid.width.micros() << doublings
    views.push(View { width: micros * 1us, floors: [] })

    // The calendar is 2^60 microseconds long, so the next width would be too long for it.
    if micros > 1 << 59 { break }
  }

  views
}

pub fn add_to_views(
  edit views: List<View>,
  reading: Reading,
  first_grid: Grid,
  earlier: ProofOnly<List<Reading>>,
) {
  proved require are_views_of(views, earlier, first_grid)
  claim are_views_of(views, earlier + [reading], first_grid)

  for edit view in views {
    keep_newest(edit view.floors, reading, Grid { ..first_grid, width: view.width }, earlier)
  }
}

fn keep_newest(
  edit floors: List<Reading>,
  reading: Reading,
  grid: Grid,
  earlier: ProofOnly<List<Reading>>,
) {
  proved require are_newest_floors_of(floors, earlier, grid)
  claim are_newest_floors_of(floors, earlier + [reading], grid)

  lower_floor(edit floors, reading, grid, proof_only(floors))

  // If the reading's block is too old for the view, this drops it again.
  if floors.size > max_floors { floors.remove(0) }
}

pub spec fn are_views_of(views: [View], readings: [Reading], first_grid: Grid) -> Bool {
  has_widths(views, first_grid.width) and every view in views {
    are_newest_floors_of(view.floors, readings, Grid { ..first_grid, width: view.width })
  }
}

// The view's last `size` finished floors, or none at all if it has fewer.
pub spec fn last_finished(view: View, size: Int) -> [Reading] {
  if 0 <= size < view.floors.size {
    view.floors[view.floors.size - 1 - size..view.floors.size - 1]
  } else {
    []
  }
}

// Each width is twice the one before. There are twelve, unless the next wouldn't fit the calendar.
pub spec fn has_widths(views: [View], first: Width) -> Bool {
  1 <= views.size <= 12
    and (every index, view in views { view.width.micros() == first.micros() << index })
    and (views.size == 12 or first.micros() << views.size > 1 << 60)
}

// The floors are some of the readings, in order of their blocks, and each is the lowest in its
// block. A block that has a reading lacks a floor only if 33 later ones have theirs.
pub spec fn are_newest_floors_of(floors: [Reading], readings: [Reading], grid: Grid) -> Bool {
  floors.size <= 33
    and (every floor in floors { readings.has(floor) })
    and (every j in 0..floors.size {
      every i in 0..j { block_of(floors[i], grid) < block_of(floors[j], grid) }
    })
    and every reading in readings {
      (any floor in floors { lies_under(floor, reading, grid) })
        or (floors.size == 33 and block_of(reading, grid) < block_of(floors[0], grid))
    }
}

// A wide block is finished only once its narrow ones are, so the narrowest view's newest finished
// floor is no older than the whole record's.
pub proof fn the_narrowest_view_is_up_to_date(narrowest: [Reading], whole: Record) {
  require are_newest_floors_of(narrowest, whole.readings, whole.first_grid), whole.floors.size >= 2
  require whole.first_grid.start == whole.grid.start
  claim narrowest.size >= 2
  claim whole.floors[whole.floors.size - 2].at <= narrowest[narrowest.size - 2].at

  first = whole.first_grid
  finished = whole.floors[whole.floors.size - 2]
  newest = whole.floors[whole.floors.size - 1]
  doubling_keeps_order(first, whole.readings, whole.max_blocks, newest, finished)
  prove block_of(finished, first) < block_of(newest, first)

  current = narrowest[narrowest.size - 2]
  prove block_of(finished, first) <= block_of(current, first)
  doubling_keeps_order(first, whole.readings, whole.max_blocks, finished, current)
}

pub proof fn raising_lowers_no_current_floor(
  low: [Reading],
  high: [Reading],
  readings: [Reading],
  raised: [Reading],
  grid: Grid,
) {
  require are_raised(raised, readings)
  require are_newest_floors_of(low, readings, grid), are_newest_floors_of(high, raised, grid)
  claim if low.size >= 2 and high.size >= 2 { low[low.size - 2].value <= high[high.size - 2].value }

  if low.size >= 2 and high.size >= 2 {
    prove block_of(low[low.size - 1], grid) == block_of(high[high.size - 1], grid)
  }
}

pub proof fn the_readings_decide_the_views(
  a: [View],
  b: [View],
  readings: [Reading],
  first_grid: Grid,
) {
  require are_views_of(a, readings, first_grid), are_views_of(b, readings, first_grid)
  claim a == b

  prove every index, view in a { b[index] == view } by {
    grid = Grid { ..first_grid, width: view.width }
    newest_floors_are_unique(view.floors, b[index].floors, readings, grid)
  }
}

proof fn newest_floors_are_unique(a: [Reading], b: [Reading], readings: [Reading], grid: Grid) {
  require are_newest_floors_of(a, readings, grid), are_newest_floors_of(b, readings, grid)
  claim a == b

  neither_reaches_further_back(a, b, readings, grid)
  neither_reaches_further_back(b, a, readings, grid)
}

// If `a` had a floor that was too old for `b`, it would need room for that and all 33 of b's.
proof fn neither_reaches_further_back(a: [Reading], b: [Reading], readings: [Reading], grid: Grid) {
  require are_newest_floors_of(a, readings, grid), are_newest_floors_of(b, readings, grid)
  claim every floor in a { b.has(floor) }

  if a.size > 0 and b.size == 33 and block_of(a[0], grid) < block_of(b[0], grid) {
    prove every floor in b { a[1..].has(floor) }
    pigeonhole(b, floor => floor, a[1..])
  }
}
