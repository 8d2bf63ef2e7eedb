# Measurements
These are the figures behind the warnings in README.md. The script that makes each table fails unless it finds its rows here.

## False leaks
test/false_leaks.stet watches 500 healthy months in blocks of an hour, and asks for the current leak after every block. Each floor is drawn at random from a band 10,000 tall, so a tolerance of 500 is a twentieth of the scatter per block.

| Tolerance per hour | Months with a false alarm, of 500 | Looks with one, of 360,000 |
|-|-|-|
| 0 | 338 | 1,982 |
| 100 | 14 | 18 |
| 500 | 0 | 0 |

## How late `earliest` is after a modest speed-up
In test/speed_ups.stet, a floor in blocks of an hour speeds up to 1,000 an hour at hour 40, and meets the limit at hour 140. The table says in how many of 1,000 trials `earliest` was over an hour late, and by how much in the median and the worst of those. Eight floors give only a rough pace, and one tie or dip among them leaves it out.

| Scatter | Pace at first | Asked at hour | `projection` | `leak_projection` |
|-|-|-|-|-|
| ±400 | 500 | 48 | 24, by 3 h, at worst 10 h | 235, by 4 h, at worst 12 h |
| ±400 | 500 | 56 | 0 | 0 |
| ±400 | 700 | 48 | 224, by 3 h, at worst 10 h | 354, by 3 h, at worst 11 h |
| ±400 | 700 | 56 | 0 | 0 |
| ±400 | 900 | 48 | 361, by 3 h, at worst 9 h | 322, by 3 h, at worst 8 h |
| ±400 | 900 | 56 | 18, by 2 h, at worst 7 h | 15, by 1 h, at worst 3 h |
| ±1,000 | 500 | 48 | 693, by 71 h, at worst 84 h | 703, by 14 h, at worst 75 h |
| ±1,000 | 500 | 56 | 0 | 0 |
| ±1,000 | 700 | 48 | 722, by 32 h, at worst 38 h | 656, by 22 h, at worst 34 h |
| ±1,000 | 700 | 56 | 0 | 51, by 2 h, at worst 5 h |
| ±1,000 | 900 | 48 | 776, by 7 h, at worst 10 h | 688, by 5 h, at worst 9 h |
| ±1,000 | 900 | 56 | 688, by 6 h, at worst 8 h | 165, by 2 h, at worst 6 h |

## Other figures
- Asked after every block of a record that grew to 4,096 first widths, about 1 healthy detector in 3 said climbing at some point with `:one_in_100`.
- With 64 blocks, about 3 looks in 100 at a healthy, noisy floor are undecided at any tolerance.
- One step between two noisy periods can pass for a leak until the tolerance is about a tenth of the scatter per block.
- Adding a reading in order takes 0.1 to 0.3 µs. A trend or a projection takes about 0.1 ms with 64 blocks, and 20 ms with 1,024. The current leak or its projection takes about 0.02 ms for a healthy service, and 0.4 ms if every view shows a leak. A trend that would be level takes that much more.
