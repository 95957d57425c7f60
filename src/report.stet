// Turns measurements into lines of text.
import ./cluster { Cluster }
import ./contacts { Address }
import ./lingering { Outcome }
import ./node { ticks_per_round }
import ./survey { Survey }
import ./swap_counts { SwapCounts }

// Rows are printed as the simulation runs, so the columns can't be fitted to what's in them.
const columns: List<(Text, Int)> = [
  ("round", 5),
  ("side", 4),
  ("live", 7),
  ("islands", 7),
  ("least", 6),
  ("mean", 5),
  ("most", 4),
  ("sd", 5),
  ("dead", 7),
  ("cut-off", 7),
  ("have", 7),
  ("median", 7),
  ("miss", 7),
  ("miss90", 7),
]

pub const groups = "                           ------- known by ------ --- contacts -- ---------- estimates ----------"

pub fn headings() -> Text { line_up(columns.map(((title, _)) => title)) }

fn line_up(cells: [Text]) -> Text {
  List.filled_by(columns.size, at => cells[at].pad_start(columns[at].1)).join(" ")
}

pub fn row(round: Int, side: Str, found: Survey) -> Text {
  var cells: List<Text> = ["{round}", "{side}", "{found.live}", "{found.islands}"]
  cells += if found.known_by is some(known) {
    ["{known.least}", known.mean.to_fixed(1), "{known.most}", known.deviation.to_fixed(1)]
  } else {
    ["-", "-", "-", "-"]
  }

  cells.push(share(found.dead_contacts, found.contacts))
  cells.push(share(found.contacts_across, found.contacts))
  cells.push(share(found.estimating, found.live))
  cells += if found.accuracy is some(judged) {
    [judged.median.to_fixed(0), percent(judged.median_miss), percent(judged.ninetieth_miss)]
  } else {
    ["-", "-", "-"]
  }

  line_up(cells)
}

fn percent(fraction: F64) -> Text { "{(fraction * 100.0).to_fixed(1)}%" }

// Rounding mustn't hide the last dead contact, or the last node without an estimate.
fn share(part: Int, whole: Int) -> Text {
  if whole == 0 { return "-" }
  if part == 0 { return "0%" }
  if part == whole { return "100%" }
  if part * 1000 < whole { return "<0.1%" }
  if (whole - part) * 1000 < whole { return ">99.9%" }
  percent(F64(part) / F64(whole))
}

fn rounds(count: Int) -> Text { count.with_noun("round", "rounds") }

pub fn nodes(count: Int) -> Text { count.with_noun("node", "nodes") }

pub fn linger_line(outcome: Outcome) -> Text {
  var parts = List<Text>()
  for (label, percentage) in [("half", 50), ("90%", 90), ("all", 100)] {
    if outcome.gone_after(percentage) is some(count) {
      parts.push("{label} gone after {rounds(count)}")
    }
  }

  others = outcome.not_back_in_use()
  remaining = others - outcome.lasted.size
  if remaining > 0 { parts.push("{remaining} still lingering at the end") }
  if outcome.back_in_use > 0 {
    of_others = if others > 0 { "; of the other {others}" } else { "" }
    parts.insert(0, "{outcome.back_in_use} back in use{of_others}")
  }

  fate = match outcome.cause {
    :failure => "failed at"
    :churn => "churn replaced from"
  }

  "Addresses of {nodes(outcome.failed)} that {fate} round {outcome.round}: {parts.join(", ")}"
}

pub fn swaps_line(swaps: SwapCounts) -> Text {
  "Swaps: {swaps.started} started, {swaps.answered} answered, {swaps.answered_late} answered late, "
    + "{swaps.lost_outbound} lost outbound, {swaps.lost_halfway} lost halfway, {swaps.under_way()} under way"
}

// Describes one node as it sees itself, with its youngest contact first.
pub fn node_line(whole: Cluster, address: Address) -> Text {
  running = whole.members[address].node else return "node {address} is dead"
  belief = match running.estimate() {
    :not_yet(repeats) => "has no estimate yet ({repeats} of {whole.settings.min_repeats} repeats)"
    :about(count) => "estimates {nodes(count)}"
  }

  known = running.list.contacts.sorted_by(contact => contact.age).map(contact => {
    "{contact.address} ({(F64(contact.age) / F64(ticks_per_round)).to_fixed(1)})"
  })

  "node {address} {belief}, and knows {if known.is_empty() { "nobody" } else { known.join(", ") }}"
}
