// Carries out a plan on a cluster, and reports on it line by line.
import ./churn { Churn }
import ./cluster { Cluster }
import ./lingering { Lingering }
import ./node { Settings }
import ./numbers { Positive }
import ./plan { Step }
import ./report
import ./survey

pub fn run(steps: [Step], settings: Settings, seed: Int, row_every: Positive, print: fn(Str)) {
  var whole = Cluster(settings, seed), lingering = Lingering(), churn = Churn(0)
  print(report.groups)
  print(report.headings())
  for step in steps {
    match step {
      :run(rounds) => for done in 1..=rounds {
        due = Size(churn.advance(whole.live.size, 1))
        if due > 0 { lingering.follow_replaced(whole.replace(due), whole) }
        whole.run_round()
        lingering.observe(whole)
        if whole.round % row_every == 0 or done == rounds { print_rows(whole, print) }
      }
      :join(count) => {
        whole.join(count)
        print("-- {report.nodes(count)} joined")
      }
      :fail_nodes(share) => {
        failed = whole.fail_nodes(share)
        print("-- {report.nodes(failed.size)} failed")
        lingering.follow(failed, whole)
      }
      :revive(share) => {
        revived = whole.revive(share)
        print("-- {report.nodes(revived.size)} came back")
        lingering.note_revived(revived)
      }
      :churn(rate) => {
        churn = Churn(rate)
        lingering.begin_churn(whole)
        print("-- churn now replaces {rate.text().without_trailing_zeros()}% of nodes each round")
      }
      :split(share) =>
        print("-- the network split, with {report.nodes(whole.split(share))} on side B")
      :heal => {
        whole.heal()
        print("-- the split healed")
      }
      :loss(share) => {
        whole.set_loss(share)
        print("-- the network now loses {share}% of messages")
      }
      :show(address) => print("-- {report.node_line(whole, address)}")
    }
  }

  print("")
  for outcome in lingering.outcomes() { print(report.linger_line(outcome)) }
  print(report.swaps_line(whole.swaps))
}

fn print_rows(whole: Cluster, print: fn(Str)) {
  is_split = whole.is_split()
  print(report.row(whole.round, if is_split { "A" } else { "all" }, survey.of_side(whole, :a)))
  if is_split {
    print(report.row(whole.round, "B", survey.of_side(whole, :b)))
  }
}
