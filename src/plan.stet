// The steps that drive a simulation, which are written as in `join:1000 run:50 fail:30%`.
import ./churn { Churn, Rate, Thousandths }
import ./contacts { Address }
import ./numbers { Percent, Positive, share_of }

// Each side of a split has some share.
pub type Share = Int where 1 <= it <= 99

pub type Step =
  | join(count: Positive)
  | run(rounds: Positive)
  | fail_nodes(Percent)
  | revive(Percent)
  | churn(Rate)
  | split(Share)
  | heal
  | loss(Percent)
  | show(Address)

pub table Problem | message: Str {
  unknown         | "expected join:N, run:N, fail:P%, revive:P%, churn:P%, split:P%, heal, loss:P% or show:NODE"
  bad_count       | "expected a number from 1 to 1000000000"
  bad_percent     | "expected a whole percentage from 0% to 100%"
  bad_rate        | "expected a percentage from 0% to 100%, with up to three digits after a point"
  bad_share       | "expected a whole percentage from 1% to 99%"
  no_such_node    | "no node with that number has joined by then"
  already_split   | "the cluster is already split"
  not_split       | "the cluster isn't split"
}

pub data InvalidStep { number: Int, word: Text, problem: Problem }

// Reads the whole plan before any of it runs, so that a mistake at its end doesn't waste a long
// run.
pub fn parse(words: [Text]) -> List<Step> {
  var steps = List<Step>(), progress = Progress {}
  for index, word in words {
    {
      step = parse_step(word)
      progress.apply(step)
      steps.push(step)
    } catch problem {
      fail InvalidStep { number: index + 1, word, problem }
    }
  }

  steps
}

fn parse_step(word: Str) -> Step {
  if word == "heal" { return :heal }
  (name, some(value)) = word.cut(':') else fail Problem.unknown
  match name {
    "join" => :join(parse_count(value) else fail Problem.bad_count)
    "run" => :run(parse_count(value) else fail Problem.bad_count)
    "fail" => :fail_nodes(parse_percent(value) else fail Problem.bad_percent)
    "revive" => :revive(parse_percent(value) else fail Problem.bad_percent)
    "churn" => :churn(parse_rate(value) else fail Problem.bad_rate)
    "split" => :split(parse_share(value) else fail Problem.bad_share)
    "loss" => :loss(parse_percent(value) else fail Problem.bad_percent)
    "show" => :show(parse_address(value) else fail Problem.no_such_node)
    else => fail Problem.unknown
  }
}

fn parse_count(text: Str) -> Positive? { Positive.of(try text.parse_digits(10)) }
fn parse_address(text: Str) -> Address? { Address.of(try text.parse_digits(10)) }
fn parse_share(text: Str) -> Share? { Share.of(try parse_percent(text)) }

fn parse_percent(text: Str) -> Percent? {
  digits = try text.strip_suffix("%")
  Percent.of(try digits.parse_digits(10))
}

fn parse_rate(text: Str) -> Rate? {
  number = try text.strip_suffix("%")

  // A Decimal would also take a sign, an exponent, a bare point or more zeros.
  (whole, fraction) = number.cut('.')
  _ = try whole.parse_digits(10)
  if fraction is some(digits) and (digits.size > 3 or digits.parse_digits(10) is none) {
    return none
  }

  Rate.of(try Thousandths.read(number))
}

// What the steps so far have done, as far as it decides which may come next.
data Progress {
  joined: i128 = 0,
  live: Size = 0,
  down: Size = 0,
  churn: Churn = Churn(0),
  is_split: Bool = false,
}

fn Progress.apply(edit self, step: Step) {
  match step {
    :join(count) => {
      @joined += count
      @live += count
    }
    :run(rounds) => @joined += @churn.advance(@live, rounds)
    :fail_nodes(share) => {
      failed = share_of(@live, share)
      @live -= failed
      @down += failed
    }
    :revive(share) => {
      revived = share_of(@down, share)
      @down -= revived
      @live += revived
    }
    :churn(rate) => @churn = Churn(rate)
    :split(_) if @is_split => fail Problem.already_split
    :split(_) => @is_split = true
    :heal if not @is_split => fail Problem.not_split
    :heal => @is_split = false
    :show(address) if address >= @joined => fail Problem.no_such_node
    :show(_) | :loss(_) => {}
  }
}
