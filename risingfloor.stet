// Detects a leak beneath sawtooth readings, such as the memory use of a program that collects its
// garbage. It keeps the lowest reading in each block of time, and tests those for a steady climb.

pub module

must not panic

import ./dismissal
import ./leak
import ./pairs
import ./projection
import ./record { Grid, Record }
import ./slope
import ./trend
import ./view

pub type Width = record.Width
pub type MaxBlocks = record.MaxBlocks
pub type Reading = record.Reading
pub type BeforeStart = record.BeforeStart
pub type View = view.View
pub type Significance = pairs.Significance
pub type Pairs = pairs.Pairs
pub type Slope = slope.Slope
pub type Tolerance = trend.Tolerance
pub type Verdict = trend.Verdict
pub type Trend = trend.Trend
pub type Leak = leak.Leak
pub type Range = projection.Range
pub type Projection = projection.Projection

pub const end_of_calendar: Moment = projection.end_of_calendar

pub data Settings {
  // The width of a block at first. Make it longer than the longest time between two cleanups, so
  // that every block has a trough.
  block: Width,

  // The fastest climb that you could ignore, in the readings' unit. The verdict is level only once
  // the floors rule out anything faster, so at 0, floors that scatter tend to stay undecided. A
  // current leak has to be faster than this.
  tolerance_per_hour: Tolerance,

  // The default is strict because a detector is asked again and again, and each time is a chance.
  significance: Significance = :one_in_1000,

  // When the record needs more blocks than this, neighbors are joined and the width doubles.
  max_blocks: MaxBlocks = 64,
}

pub type Detector {
  pub readonly settings: Settings,
  record: Record,
  views: List<View>,
  dismissal: Moment? = none,
}
  claim @record.max_blocks == @settings.max_blocks
  claim @record.first_grid == Grid { start: @record.grid.start, width: @settings.block }
  claim view.are_views_of(@views, @record.readings, @record.first_grid)

// Begins a record at `start`, which is where the first block begins.
pub fn Detector.new(start: Moment, settings: Settings) -> Detector {
  claim result.settings == settings and result.start() == start
  claim result.readings().is_empty() and result.floors().is_empty()
  claim result.block_width() == settings.block and result.dismissed_before() is none

  first_grid = Grid { start, width: settings.block }
  Detector {
    settings,
    record: Record.new(first_grid, settings.max_blocks),
    views: view.empty_views(first_grid),
  }
}

// Takes a reading, in any unit. Readings may be late or unevenly spaced, but one from before the
// record began is refused. Leave out one that failed, since a false low can hide a leak.
pub fn Detector.add(edit self, at: Moment, value: Int) fails BeforeStart {
  claim fails == (at < (old self).start())
  claim if succeeds {
    @readings() == (old self).readings() + [Reading { at, value }]
  }

  claim if fails { identical(self, old self) }
  claim @start() == (old self).start() and @settings == old @settings
  claim @dismissed_before() == (old self).dismissed_before()
  claim if (old self).floors().size < @settings.max_blocks {
    @block_width() == (old self).block_width()
  }

  reading = Reading { at, value }
  earlier = @record.readings
  @record.add(reading)
  view.add_to_views(edit @views, reading, @record.first_grid, earlier)
}

// Declares that the watched program restarted at `at`. This forgets every reading so far and any
// dismissal, and begins a new record with the same settings.
pub fn Detector.restart(edit self, at: Moment) {
  claim identical(self, Detector.new(at, old @settings))

  self = Detector.new(at, @settings)
}

// Dismisses the climb before `at`, so that a stretch which begins earlier is no longer a current
// leak. Any time is accepted, and replaces the one before, so the record's start undoes a mistake.
// It doesn't hide the narrowest view's last 16 finished floors while each rises faster than the
// tolerance, and the verdict takes no notice while `at` is in a later block than every reading.
pub fn Detector.dismiss_before(edit self, at: Moment) {
  claim identical(self, Detector { ..old self, dismissal: at })

  @dismissal = at
}

// The time that `dismiss_before` was last given, or none if this record has had no dismissal.
pub fn Detector.dismissed_before(self) -> Moment? { @dismissal }

// Tests the floors of the finished blocks for a steady climb. They aren't called level while
// there's a current leak, or one that's hidden by a dismissal in a later block than every reading.
pub fn Detector.trend(self) -> Trend {
  spec judged = @finished_floors()
  claim result.blocks == judged.size and pairs.are_pairs_of(result.pairs, judged)
  claim identical(result.slope, slope.estimate(judged, @settings.significance))
  claim (result.verdict == :climbing) == pairs.passes_test(judged, @settings.significance)
  claim (result.verdict == :level)
    == (trend.is_within(result.slope, @settings.tolerance_per_hour)
      and trend.show_no_climb(judged, @settings.significance)
      and not @leak_rules_out_level())

  tolerance = @settings.tolerance_per_hour
  whole = trend.judge(@finished_floors(), @settings.significance, tolerance)
  if whole.verdict != :level { return whole }

  // The whole record's blocks are slow to show a leak that the views already do.
  cutoff = dismissal.verdict_cutoff(@dismissal, @views, tolerance, @record)
  is_leaking = leak.strongest_stretch(@views, tolerance, cutoff) is not none
  Trend { ..whole, verdict: if is_leaking { :undecided } else { :level } }
}

// Projects when the floor will reach `limit`, or returns none unless the verdict is climbing. The
// peaks will get there sooner, so leave room for them in the limit.
pub fn Detector.projection(self, limit: Int) -> Projection? {
  spec judged = @finished_floors()
  claim never panics
  claim terminates
  claim (result is not none) == pairs.passes_test(judged, @settings.significance)
  claim if result is some(found) {
    view.current_floor(@views) is some(current)
      and slope.estimate(judged, @settings.significance) is some(bounds)
      and projection.fits_record(found, judged, bounds, current, limit)
  }

  whole = trend.judge(@finished_floors(), @settings.significance, @settings.tolerance_per_hour)
  if whole.verdict != :climbing { return none }
  rate = whole.slope else panic("floors that climb have a slope")
  proof view.the_narrowest_view_is_up_to_date(@views[0].floors, @record)
  current = view.current_floor(@views) else panic("a finished block has a current floor")
  projection.of_record(@finished_floors(), rate, current, limit)
}

// Returns the leak that is going on now, or none if no view's newest floors show one. Unlike the
// trend, it isn't outvoted by a long healthy past, or kept up by a climb that has ended.
pub fn Detector.current_leak(self) -> Leak? {
  spec tolerance = @settings.tolerance_per_hour
  spec cutoff = dismissal.leak_cutoff(@dismissed_before(), @views(), tolerance)
  claim (result is not none) == leak.any_leak(@views(), tolerance, cutoff)
  claim if result is some(found) {
    any stretch: leak.Stretch {
      leak.is_strongest(stretch, @views(), tolerance, cutoff)
        and identical(found, stretch.summary())
    }
  }

  (try @leak_stretch()).summary()
}

// Projects when the current leak will take the floor to `limit`, or returns none if there's no
// current leak. The peaks will get there sooner, so leave room for them in the limit.
pub fn Detector.leak_projection(self, limit: Int) -> Projection? {
  claim never panics
  claim terminates
  claim (result is none) == (@current_leak() is none)
  claim if result is some(found) {
    @current_leak() is some(reported) and projection.fits_leak(found, reported.slope, @views, limit)
  }

  projection.of_leak(try @leak_stretch(), @views, limit)
}

// The stretch that the current leak and its projection come from.
fn Detector.leak_stretch(self) -> leak.Stretch? {
  tolerance = @settings.tolerance_per_hour
  leak.strongest_stretch(@views, tolerance, dismissal.leak_cutoff(@dismissal, @views, tolerance))
}

// When the current record began.
pub fn Detector.start(self) -> Moment { @record.grid.start }

// The lowest reading of each block that has any, oldest first.
pub fn Detector.floors(self) -> [Reading] {
  claim record.are_floors_of(result, @readings(), Grid { start: @start(), width: @block_width() })
  claim result.size <= @settings.max_blocks

  @record.floors
}

// The floors that are judged. The newest block is left out because its trough may be yet to come,
// and until then its floor is partway up a peak.
pub fn Detector.finished_floors(self) -> [Reading] {
  claim result == @floors()[..max(@floors().size - 1, 0)]

  @record.floors[..max(@record.floors.size - 1, 0)]
}

// How wide each block is now. That's the first width, doubled just often enough for the readings to
// fit in `max_blocks` blocks.
pub fn Detector.block_width(self) -> Width {
  claim result == record.doubled_to_fit(@first_grid(), @readings(), @settings.max_blocks).width

  // So joining never leaves too few blocks for a verdict.
  claim result == @settings.block or 2 * @floors().size > @settings.max_blocks
  claim result == @settings.block or @finished_floors().size >= 8

  @record.grid.width
}

// The floors of the newest 33 blocks that have a reading, at 1, 2, 4 and so on up to 2,048 times
// the first width. A width that's too long for the calendar has no view.
pub fn Detector.views(self) -> [View] {
  claim view.are_views_of(result, @readings(), @first_grid())

  @views
}

// Every reading that the current record has accepted. This is only for claims.
pub spec fn Detector.readings(self) -> [Reading] { @record.readings }

// The blocks of the first width, counted from the record's start. This is only for claims.
internal spec fn Detector.first_grid(self) -> Grid { @record.first_grid }

// There's a current leak, or there would be but for a dismissal that's dated ahead. This is only
// for claims.
pub spec fn Detector.leak_rules_out_level(self) -> Bool {
  @current_leak() is not none
    or (dismissal.is_dated_ahead(@dismissal, @readings(), @first_grid())
      and leak.any_leak(@views(), @settings.tolerance_per_hour, none))
}
