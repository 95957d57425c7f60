type Live = Int where 0 <= it <= 5000
type Rounds = Int where 1 <= it <= 50

test "fractions of a node add up exactly" {
  // In floating point, ten tenths add up to less than one.
  var churn = Churn(0.1)
  expect List.filled_by(10, _ => churn.advance(100, 1)) == [0, 0, 0, 0, 0, 0, 0, 0, 0, 1]

  var slowest = Churn(0.001)
  expect slowest.advance(1, 99_999) == 0
  expect slowest.advance(1, 1) == 1
}

test "the tally carries over when the number of live nodes changes" {
  var churn = Churn(25)
  expect [3, 0, 1, 11, 1].map(live => churn.advance(Size(live), 1)) == [0, 0, 1, 2, 1]
}

test "many rounds at once replace as many as one round at a time" (
  rate: Rate,
  live: Live,
  rounds: Rounds,
) {
  var at_once = Churn(rate), stepwise = Churn(rate), replaced: i128 = 0
  for _ in 0..rounds { replaced += stepwise.advance(live, 1) }
  expect at_once.advance(live, rounds) == replaced
  expect at_once == stepwise
}
