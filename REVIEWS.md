# Reviews

## 2027-01-08, at 329dd31
**No bug found.**

### What I tried
Everything went through a separate program that imports the package.
- 3,000 drawn records, against a model in exact fractions that I wrote for this review. They had ties, gaps, jumps, changes of pace, shuffled and repeated readings, restarts, dismissals, blocks from 1 µs to nine years, and values near both ends of Int. Every floor, view, verdict, slope, leak and projected time agreed.
- Both ends of the calendar, the widest block, a pace equal to the tolerance, late staircases, and a leak that stops, slows or speeds up.
- The largest sizes. With 1,024 blocks in seven shapes, asking all four questions took at most 30 ms. A million readings in reverse or shuffled took about 3 s. test/long_run.stet, with its 31 million readings, stayed under 14 MB.
- The README's example and its table of false alarms, which came out as written, and the demo.

### Gaps for the owner to decide
Each follows the rules as they're written, but could hurt a user. The worst is first. Records begin at hour 0, with blocks of an hour, a tolerance of 10, and a reading at each whole hour h.

1. **Should two readings from the future switch off the current leak?** Add 1,000 at hours 9,000 and 9,001. Then readings are 1,000 through hour 1,000, and 100 higher each hour up to hour 1,300. There's never a current leak, since the current floor stays the one at hour 9,000. Without those two, it's found at hour 1,012. Nothing warns of this. The README said that it takes "many" to hide a leak.
2. **Should the leak's projection notice a jump that its stretch is too wide to show?** Readings are 100 × h, plus 1,000,000 from hour 8,250, so they reach a limit of 1,900,000 at hour 9,000. Asked at hours 8,500, 8,999 and 9,000, `leak_projection` gives hour 19,000 for all three times, 14 months late. At hour 9,001 it's `:reached`. The narrow views have been on the true line for weeks, but the tie goes to a stretch of 512-hour blocks, and rule 9 covers only that stretch. Dismissing at the jump gives hour 9,000. It mostly takes a very even leak: with a scatter of 1,000, `earliest` was that late in 2 of 20 trials ten hours after the jump, and in none from 50 hours on.
3. **Should anything say that the floor is over the limit, if it got there in one step?** Readings are 1,000 before hour 50 and 5,000 up to hour 199. For a limit of 2,000, both projections are none. Or readings are h before hour 10,000, and 50,000 up to hour 10,100. For a limit of 20,000, `leak_projection` is none, and `projection` says hour 20,000, four days after the limit was passed.
4. **Should a dismissed climb still set the leak's pace?** This is more on question 1 in NOTES.md. Readings rise by 1,000 an hour through hour 100, and then by 11. Dismiss at hour 100. At hour 105 the leak is from hour 89 with a median slope of 1,000, and a limit of 110,000 is due at hours 110 to 120. The true time is hour 1,009. Even a leak that's wholly mended can outlast the README's "block or two": with noisy sawtooth readings it stayed for three blocks or more in 60 of 200 trials, and always under five.
5. **Should a block that a pause cut short be judged?** Readings are 100 × h through hour 49, then one peak of 90,000 at hour 50.9, and 5,100 at hour 51. For a limit of 50,000, both projections are `:reached`. You've settled this one before.
6. **Are these false alarms acceptable?** The README warns of both. With 15-minute blocks, a daily cycle of ±1,000 was a current leak at half of all looks in a month. One step of 100,000 between floors that scatter by 10,000 was a leak in 6 of 100 trials, at the suggested tolerance of 500.
