import random

test estimate {
  [], 1                          => :not_yet(0)
  [1, 2, 3], 1                   => :not_yet(0)
  [1, 2, 1, 3, 4], 2             => :not_yet(1)
  [1, 2, 1, 3, 4], 1             => :about(11)
  [1, 2, 1, 3, 4, 2], 2          => :about(9)
  [7, 7, 7, 7], 3                => :about(2)
  // These are six matching pairs, but only three repeats.
  [7, 7, 7, 7], 4                => :not_yet(3)
  // The ratio is 2, but four others were seen.
  [7, 7, 7, 7, 7, 7, 1, 2, 3], 1 => :about(5)
}

test "old sightings are forgotten" {
  var sightings = Sightings()
  for round in 1..=4 { sightings.record(round + 10, round) }
  sightings.forget_before(3)
  expect sightings.addresses() == [13, 14]
}

test "even draws from 1,000 others give an estimate within a tenth" {
  for seed in 0..10 {
    var rng = random.new(seed)
    addresses: List<Address> = List.filled_by(2000, _ => Address(rng.below(1000)))
    expect estimate(addresses, 10) is :about(nodes) and 900 <= nodes <= 1100
  }
}

type Few = Int where 0 <= it <= 7

test "an estimate matches a count of every pair" (sighted: List<Few>, extra_repeats: Few) {
  var pairs = 0, matches = 0
  for later, address in sighted {
    for earlier in sighted[..later] {
      pairs += 1
      if earlier == address { matches += 1 }
    }
  }

  different = Set.of(sighted).size
  repeats = sighted.size - different
  found = estimate(sighted.map(address => Address(address)), 1 + extra_repeats)
  if repeats <= extra_repeats {
    expect found == :not_yet(repeats)
  } else {
    ratio = (F64(pairs) / F64(matches)).round().to_int() else panic("no ratio")
    expect found == :about(max(ratio, different) + 1)
  }
}
