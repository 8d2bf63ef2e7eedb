import random
import ./helpers { hourly }

fn shows_climb(values: [Int], significance: Significance) -> Bool {
  count_pairs(hourly(values)).show_climb(values.size, significance)
}

expect count_pairs([]) == Pairs { rising: 0, falling: 0, tied: 0 }
expect count_pairs(hourly([1, 3, 2, 3])) == Pairs { rising: 4, falling: 1, tied: 1 }

test "a perfect climb needs five, six or eight floors" {
  (significance, needed) = each((Significance.one_in_40, 5), (:one_in_100, 6), (:one_in_1000, 8))
  for blocks in 0..20 {
    expect shows_climb(List.filled_by(blocks, i => i), significance) == (blocks >= needed)
  }
}

test "one step isn't a steady climb, but a staircase is" {
  expect not shows_climb(List.filled_by(64, i => i / 32), :one_in_40)
  expect shows_climb(List.filled_by(64, i => i / 16), :one_in_1000)
}

test "a fall isn't a climb" {
  expect not shows_climb(List.filled_by(64, i => -i), :one_in_40)
}

test "floors end in a climb just when one of their last runs passes the test" (
  seed: Int,
  significance: Significance,
) {
  var rng = random.new(seed)
  onset = rng.below(30)
  values = List.filled_by(rng.below(40), hour => max(hour - onset, 0) + rng.below(6))
  var found = false
  for from in 0..values.size { found = found or shows_climb(values[from..], significance) }
  expect ends_in_climb(hourly(values), significance) == found
}

// Given the chance of each count of falling pairs among `blocks - 1` floors in a random order,
// returns the same for `blocks`. The new floor is equally likely to be under any number of them.
fn with_one_more_floor(chances: [F64], blocks: Int) -> List<F64> {
  var next = List.filled(chances.size + blocks - 1, 0.0)
  for falling, chance in chances {
    for more in 0..blocks { next[falling + more] += chance / F64(blocks) }
  }

  next
}

test "the exact chance of a false alarm is at most the one named, and not far under it" {
  (significance, named) =
    each((Significance.one_in_40, 0.025), (:one_in_100, 0.01), (:one_in_1000, 0.001))

  var chances: List<F64> = [1.0]
  for blocks in 2..=64 {
    chances = with_one_more_floor(chances, blocks)
    var false_alarms = 0.0
    for falling, chance in chances {
      pairs = Pairs { rising: chances.size - 1 - falling, falling, tied: 0 }
      if pairs.show_climb(blocks, significance) { false_alarms += chance }
    }

    expect false_alarms <= named
    if blocks >= 32 { expect false_alarms >= 0.7 * named }
  }
}
