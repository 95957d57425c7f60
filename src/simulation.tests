import ./churn { Rate }
import ./helpers { Few, lists_of }
import ./member { Side }
import ./numbers { Percent }
import ./plan { Share }

// A step of a plan, kept small and valid. Unlike an Event, it can set a rate of churn or show a
// node.
type SmallStep =
  | join(Few)
  | run(Few)
  | fail_nodes(Percent)
  | revive(Percent)
  | churn(Rate)
  | split_or_heal(Share)
  | loss(Percent)
  | show(Few)

type SmallSteps = List<SmallStep> where it.size <= 10

const settings = Settings { ..lists_of(4), min_repeats: 2, max_delay_ticks: 6 }

// Makes a valid plan, which begins with a failure during a split.
fn plan_of(drawn: [SmallStep]) -> List<Step> {
  var steps: List<Step> = [:join(16), :run(12), :split(40), :fail_nodes(25), :run(2)]
  var is_split = true
  for small in drawn {
    steps.push(match small {
      :join(count) => :join(count)
      :run(rounds) => :run(rounds)
      :fail_nodes(share) => :fail_nodes(share)
      :revive(share) => :revive(share)
      :churn(rate) => :churn(rate)
      :split_or_heal(share) => if is_split { :heal } else { :split(share) }
      :loss(share) => :loss(share)
      :show(address) => :show(address)
    })

    if small is :split_or_heal(_) { is_split = not is_split }
  }

  steps
}

// Takes the same steps on a second cluster, and says what happened to it. The numbers of nodes that
// failed or went to side B come from counting its members.
fn retold(steps: [Step], chosen: Settings, seed: Int, row_every: Int) -> List<Text> {
  var twin = Cluster(chosen, seed), lingering = Lingering(), rounds_run = 0, side_b = 0
  var lines: List<Text> = [report.groups, report.headings()]
  var churn_rate: Rate = 0, tally = 0  // The tally is in hundred-thousandths of a node.
  for step in steps {
    live = twin.live
    match step {
      :join(count) => {
        twin.join(count)
        lines.push("-- {report.nodes(twin.live.size - live.size)} joined")
      }
      :run(rounds) => for left in reverse 0..rounds {
        tally += churn_rate.units * live.size
        if tally >= 100_000 {
          lingering.follow_replaced(twin.replace(tally / 100_000), twin)
        }

        tally %= 100_000
        expect twin.live.size == live.size
        twin.run_round()
        lingering.observe(twin)
        rounds_run += 1
        if left > 0 and rounds_run % row_every != 0 { continue }
        rows: List<(Text, Side)> = if side_b > 0 { [("A", :a), ("B", :b)] } else { [("all", :a)] }

        for (label, side) in rows {
          lines.push(report.row(rounds_run, label, survey.of_side(twin, side)))
        }
      }
      :fail_nodes(share) => {
        _ = twin.fail_nodes(share)
        failed = live.filter(address => not twin.is_live(address))
        expect failed.size == live.size * share / 100
        lingering.follow(failed, twin)
        lines.push("-- {report.nodes(failed.size)} failed")
      }
      :revive(share) => {
        _ = twin.revive(share)
        revived = twin.live.filter(address => not live.has(address))
        lingering.note_revived(revived)
        lines.push("-- {report.nodes(revived.size)} came back")
      }
      :churn(rate) => {
        churn_rate = rate
        tally = 0
        lingering.begin_churn(twin)
        lines.push("-- churn now replaces {F64(rate.units) / 1000.0}% of nodes each round")
      }
      :split(share) => {
        _ = twin.split(share)
        side_b = live.count(address => twin.members[address].side == :b)
        expect side_b == live.size * share / 100
        lines.push("-- the network split, with {report.nodes(side_b)} on side B")
      }
      :heal => {
        twin.heal()
        side_b = 0
        lines.push("-- the split healed")
      }
      :loss(share) => {
        twin.set_loss(share)
        lines.push("-- the network now loses {share}% of messages")
      }
      :show(address) => lines.push("-- {report.node_line(twin, address)}")
    }
  }

  lines.push("")
  for outcome in lingering.outcomes() { lines.push(report.linger_line(outcome)) }
  lines + [report.swaps_line(twin.swaps)]
}

test "the report tells what happened, with the right round and side on each row" (
  seed: u32,
  row_every: Few,
  drawn: SmallSteps,
) {
  steps = plan_of(drawn)
  var printed = List<Text>()
  chosen = Settings { ..settings, keeps_contacts: each(false, true) }
  run(steps, chosen, seed, row_every, line => printed.push(line))
  expect printed == retold(steps, chosen, seed, row_every)
}

fn word_of(step: Step) -> Text {
  match step {
    :join(count) => "join:{count}"
    :run(rounds) => "run:{rounds}"
    :fail_nodes(share) => "fail:{share}%"
    :revive(share) => "revive:{share}%"
    :churn(rate) => "churn:{rate}%"
    :split(share) => "split:{share}%"
    :heal => "heal"
    :loss(share) => "loss:{share}%"
    :show(address) => "show:{address}"
  }
}

fn is_accepted(steps: [Step]) -> Bool {
  _ = plan.parse(steps.map(step => word_of(step))) catch _ { return false }
  true
}

test "a plan may show the last node that joins when it runs, and no later one" (
  seed: u32,
  rate: Rate,
  drawn: SmallSteps,
) {
  steps = plan_of([SmallStep.churn(rate)] + drawn + [:run(2)])

  // Churn brings in a node for each one that the report says it replaced.
  var joined = 0
  run(steps, settings, seed, 100, line => {
    if line.contains("that churn replaced") {
      joined += line.words().list()[2].replace(",", "").to_int() else panic("no count")
    }
  })

  joined += steps.sum(step => if step is :join(count) { count } else { 0 })
  expect is_accepted(steps + [:show(Size(joined - 1))])
  expect not is_accepted(steps + [:show(Size(joined))])
}
