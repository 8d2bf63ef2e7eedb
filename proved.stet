// Gathers the laws in proved/, which state what must hold across several calls or for a whole kind
// of record. No build includes them.
//
// These are the claims for each rule in NOTES.md. A method of Detector has its own claims, in
// risingfloor.stet.
//
//  1. Floors are the lowest readings: Detector.floors, Detector.views, and
//     peaks.order_and_repeats_change_nothing.
//  2. Peaks alone raise no alarm: baseline.peaks_alone_never_climb,
//     baseline.peaks_and_one_step_are_no_leak, peaks.taller_peaks_leave_the_whole_record and
//     peaks.taller_peaks_change_nothing.
//  3. A restart forgets everything: Detector.restart and Detector.add.
//  4. Only a significant climb is projected: Detector.projection and
//     leaks.a_projected_leak_passes_the_test.
//  5. A rising floor is never level: verdicts.floors_that_keep_rising_climb,
//     verdicts.a_new_high_is_never_level, verdicts.a_rising_run_is_never_level and Detector.trend.
//  6. No projection leaves too much time: leaks.no_time_is_left_at_the_limit, and fits_record and
//     fits_leak in projection.stet, which Detector.projection and Detector.leak_projection claim.
//  7. The number of floors is bounded: Detector.floors and Detector.views.
//  8. Blocks are joined only as needed: Detector.block_width.
//  9. A range holds the time of a straight line: no claim. tests/true_time.tests tests it.
// 10. A steep run is always a leak: leaks.a_steep_run_is_a_leak.
// 11. A dismissal leaves the whole record: dismissals.dismissing_leaves_the_whole_record and
//     dismissals.a_dismissal_ahead_leaves_the_verdict.
// 12. A dismissal makes no leak, and spares a later one: dismissals.dismissing_makes_no_leak,
//     dismissals.a_leak_is_there_without_the_dismissal and
//     dismissals.dismissing_spares_a_later_leak.

import ./proved/baseline
import ./proved/dismissals
import ./proved/leaks
import ./proved/peaks
import ./proved/verdicts
