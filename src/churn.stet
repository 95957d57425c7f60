// Works out how many nodes a steady turnover replaces. Nothing here is random, so a plan can tell
// before it runs which nodes will have joined.
import ./numbers { Positive }

pub type Thousandths = Decimal(3)

// The percentage of the live nodes that's replaced in each round.
pub type Rate = Thousandths where 0 <= it <= 100

// The tally counts in the rate's units, which are thousandths of a percent, so it's exact.
const units_per_node = 100_000

type Tally = Int where 0 <= it < units_per_node

pub type Churn { rate: Rate, tally: Tally }

pub fn Churn.new(rate: Rate) -> Churn {
  claim result.rate == rate and result.tally == 0

  Churn { rate, tally: 0 }
}

// Adds some rounds to the tally, and takes off and returns its whole part. The longest run can
// replace more nodes than an Int holds.
pub fn Churn.advance(edit self, live: Size, rounds: Positive) -> i128 {
  // No fraction of a node is lost or made up, and less than a whole one is carried over.
  claim result * 100_000 + @tally == old @tally + @rate.units * live * rounds
  claim 0 <= @tally < 100_000 and @rate == old @rate

  // A round never has to replace more nodes than there are.
  claim 0 <= result <= live * rounds

  total = i128(@rate.units) * live * rounds + @tally
  @tally = Tally(total % units_per_node)
  total / units_per_node
}
