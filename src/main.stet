// The command, which reads the settings and the plan from its arguments.
import cli
import io
import system
import ./node { Settings }
import ./numbers { Positive }
import ./plan
import ./simulation

// Simulates nodes that swap short lists of contacts, and reports how evenly nodes are known, how
// long dead addresses linger and how far the estimates of the cluster's size miss.
data Options {
  // join:N, run:ROUNDS, fail:P%, revive:P%, churn:P%, split:P%, heal, loss:P% or show:NODE
  // (default: a tour of most of them)
  steps: List<Text>,
  contacts: Positive = 20,  // the most contacts in a list
  swap: Positive?,  // the most addresses sent each way in a swap (default: a third of a list)
  max_age: Positive?,  // retire a contact once it's N rounds old (default: twice --contacts)
  memory: Positive = 30,  // remember sightings for N rounds
  min_repeats: Positive = 10,  // the repeated sightings that an estimate needs
  delay: Positive = 3,  // a message takes 1 to N ticks (10 a round); must be under the age limit
  keep_contacts: Bool,  // a revived node reloads its list, aged by the time that it was down
  row_every: Positive = 10,  // print a row every N rounds
  seed: Int = 1,  // the same seed gives the same report
}

Options is cli.Cli { steps as "STEP", row_every as "--every" }

const tour: List<Text> = [
  "loss:2%",
  "join:1000",
  "run:50",
  "fail:50%",
  "run:50",
  "join:500",
  "run:40",
  "split:30%",
  "run:50",
  "heal",
  "run:60",
]

fn Options.settings(self) -> Settings {
  max_age_rounds = @max_age
    else Positive.of(2 * @contacts)
    else fail cli.invalid("shuffle", "with this many --contacts, give --max-age too")
  chosen = Settings {
    list_limit: @contacts,
    swap_size: @swap else @contacts.ceil_div(3),
    max_age_rounds,
    memory_rounds: @memory,
    min_repeats: @min_repeats,
    max_delay_ticks: @delay,
    keeps_contacts: @keep_contacts,
  }

  if not chosen.sender_survives_trip() {
    fail cli.invalid(
      "shuffle",
      "with this --delay, every address would arrive at or past --max-age",
    )
  }

  chosen
}

// Rows can be minutes apart, and one that waited in a buffer would be lost if the run were stopped.
fn print_now(line: Str) {
  Console.print(line)
  _ = Stdout.flush()  // If output is lost, the runtime says so, and exits with 101.
}

fn main() -> u8 {
  options = cli.read<Options>("shuffle") catch e { return cli.report(e) }
  settings = options.settings() catch e { return cli.report(e) }
  steps = plan.parse(if options.steps.is_empty() { tour } else { options.steps }) catch e {
    problem = system.unquoted_line(e.problem.message)
    return io.report(2, "shuffle: step {e.number}, {e.word}: {problem}")
  }

  simulation.run(steps, settings, options.seed, options.row_every, print_now)
  0
}
