# Reviews

## 2027-01-08, at 329dd31
**No bug found.**

### What I tried
Everything went through a separate program that imports the package.
- 3,000 drawn records, against a model in exact fractions that I wrote for this review. They had ties, gaps, jumps, changes of pace, shuffled and repeated readings, restarts, dismissals, blocks from 1 µs to nine years, and values near both ends of Int. Every floor, view, verdict, slope, leak and projected time agreed.
- Both ends of the calendar, the widest block, a pace equal to the tolerance, late staircases, and a leak that stops, slows or speeds up.
- The largest sizes. With 1,024 blocks in seven shapes, asking all four questions took at most 30 ms. A million readings in reverse or shuffled took about 3 s. test/long_run.stet, with its 31 million readings, stayed under 14 MB.
- The README's example and its table of false alarms, which came out as written, and the demo.

### Gaps for the owner to decide
Each follows the rules as they're written, but could hurt a user. The worst is first. Records begin at hour 0, with blocks of an hour, a tolerance of 10, and a reading at each whole hour h.

1. **Should two readings from the future switch off the current leak?** Add 1,000 at hours 9,000 and 9,001. Then readings are 1,000 through hour 1,000, and 100 higher each hour up to hour 1,300. There's never a current leak, since the current floor stays the one at hour 9,000. Without those two, it's found at hour 1,012. Nothing warns of this. The README said that it takes "many" to hide a leak.
2. **Should the leak's projection notice a jump that its stretch is too wide to show?** Readings are 100 × h, plus 1,000,000 from hour 8,250, so they reach a limit of 1,900,000 at hour 9,000. Asked at hours 8,500, 8,999 and 9,000, `leak_projection` gives hour 19,000 for all three times, 14 months late. At hour 9,001 it's `:reached`. The narrow views have been on the true line for weeks, but the tie goes to a stretch of 512-hour blocks, and rule 9 covers only that stretch. Dismissing at the jump gives hour 9,000. It mostly takes a very even leak: with a scatter of 1,000, `earliest` was that late in 2 of 20 trials ten hours after the jump, and in none from 50 hours on.
3. **Should anything say that the floor is over the limit, if it got there in one step?** Readings are 1,000 before hour 50 and 5,000 up to hour 199. For a limit of 2,000, both projections are none. Or readings are h before hour 10,000, and 50,000 up to hour 10,100. For a limit of 20,000, `leak_projection` is none, and `projection` says hour 20,000, four days after the limit was passed.
4. **Should a dismissed climb still set the leak's pace?** This is more on question 1 in NOTES.md. Readings rise by 1,000 an hour through hour 100, and then by 11. Dismiss at hour 100. At hour 105 the leak is from hour 89 with a median slope of 1,000, and a limit of 110,000 is due at hours 110 to 120. The true time is hour 1,009. Even a leak that's wholly mended can outlast the README's "block or two": with noisy sawtooth readings it stayed for three blocks or more in 60 of 200 trials, and always under five.
5. **Should a block that a pause cut short be judged?** Readings are 100 × h through hour 49, then one peak of 90,000 at hour 50.9, and 5,100 at hour 51. For a limit of 50,000, both projections are `:reached`. You've settled this one before.
6. **Are these false alarms acceptable?** The README warns of both. With 15-minute blocks, a daily cycle of ±1,000 was a current leak at half of all looks in a month. One step of 100,000 between floors that scatter by 10,000 was a leak in 6 of 100 trials, at the suggested tolerance of 500.

## 2027-01-08, at 3fd2a25
**One small bug:** the README promises more of a projected range than it gives. Records here begin at hour 0, with blocks of an hour, a tolerance of 10, and a reading at each whole hour h, unless I say otherwise.

### What I tried
I looked where the review above didn't, through an importing program and a Python wrapper.
- 6,000 drawn records, changing one thing at a time: the origin or unit of time or of the values, the limit, the significance, and the tolerance, including infinity and -0. Each answer stayed or moved as it should. So did a detector that was reused after a dismissal and a restart.
- The same records on dcf5138, from before dismissing. Every answer was the same, as the ticket asks.
- The package as a dependency: `stet prove deps` passes, and the README's example releases. Memory stayed flat through 60,000 rounds of dismissing and asking, with restarts.
- The README's figures that weren't tried above: false climbs in a growing record, a noisy step at a tolerance of a tenth, and how long a stopped leak is reported. They held, as did the range of a steady, noisy leak.
- Changes of pace under scatter, and the warnings in the README and the notes that no review had measured.

### Bug
1. **The range is often too late after a modest speed-up, where the README says that it nearly always holds.**
   - **Input:** readings are 500 × h through hour 40, and then 1,000 higher each hour, with 500 added at each odd hour. Add them up to hour 48, and ask for `projection(120_000)`.
   - **Right answer:** a range that holds hour 140, when the floor gets there. "What's only tested" says that the range holds the true time nearly always when the last eight finished floors "scatter by less than they rise". These eight rise by 1,000 a block, in a band of 500.
   - **What it did:** `earliest` is hour 220, which leaves 172 hours where there are 92. Without the scatter it's hour 140.
   - **It isn't rare.** Take a pace that goes from 900 to 1,000 at hour 40, a random scatter of ±400, and a limit that's due at hour 140. `earliest` was over an hour late in 926 of 1,000 trials at hour 48, and in 292 at hour 52, typically by 8 hours. From a pace of 700 it was 502 at hour 48, by up to 37 hours. From the paces that the tests use, 0, 100 and 5,000, it never was.
   - The answers follow NOTES.md, and "Plan by `earliest`" allows for a miss, so you may decide that it's the promise that should change.

### More gaps for the owner to decide
Each follows the rules as they're written. The worst is first.

7. **Should a few false low readings be able to hide a leak?** Readings are 100,000 + 100 × h, plus a scatter of up to 10,000. From hour 1,000 to 2,000, every look is climbing, with a current leak. Make every twelfth reading 0, as a failed probe might, and 94 looks in 100 are **level**, with no leak. With one 0 a day and a tolerance of 50, it's 46 in 100. The whole record never climbs in either. The README warns of high floors, but not of low ones.
8. **Should a crash loop be called level?** Readings are 1,000 + 1,000 × (h mod 12), as from a program that leaks until it's killed, with no restart declared. From hour 200 to 1,000, 99 looks in 100 are level, and there's never a current leak. The README doesn't say what a missed restart costs.
9. **Should a dismissal that's dated ahead give level?** After 8,760 flat hours, readings rise by 100 an hour, with a scatter of 500. Dismiss at hour 9,760. The verdict is level for the leak's first 19 days, and there's no current leak for 42. This bears on question 1 in NOTES.md, since that much scatter is enough to escape rule 10.
10. **Should a leak that keeps speeding up get a warning?** Readings are 1,000 × 2^(h/100), so they reach 1,024,000 at hour 1,000. `leak_projection` has `earliest` at hour 5,040 when asked at hour 500, at 1,239 when asked at 800, and at 1,046 when asked at 900. The README says that it assumes a straight line, but also to plan by `earliest`.
11. **Is a leak that comes in steps found soon enough?** After 8,760 flat hours, a step of 2,400 each day is level for 68 hours. A step of 16,800 each week is level for 376 hours, then a leak for 32, and level again for 32. With blocks of one or two seconds and a reading each minute, a daily step is never a current leak in 60 days, though the whole record ends up climbing.
12. **Are these false alarms acceptable?**
    - A flat floor is read each minute and cleaned up every 59.9 seconds, so reading m is 1,000 + 10 × (600m mod 599). With 15-minute blocks it's climbing at hour 5, and a current leak at 64 looks in 100 over a week. No peak grows. The README says to read just after each cleanup.
    - Floors that wander, each keeping 0.9 of the last one's offset, with the same spread as in the README's table, raised an alarm in 42 of 200 months at the suggested tolerance of 500.
    - Readings are 100 × h through hour 1,000, and then stay at 80,000. At hour 1,200 there's still a current leak, and its `likely` says that a limit of 101,000 is due now.
13. **Should a program that says `must not panic` be able to use the package?** With the package added by `stet add`, `stet release` refuses such a program's calls of `trend`, `projection`, `current_leak` and `leak_projection`, saying that they may panic. I saw no panic, and a caller inside this folder is proved, so it may be a limit of the toolchain. `must only panic explicitly` releases.
