fn parse_line(line: Str) -> List<Step> { parse(line.words().map(word => "{word}")) }

// Returns the number of the step that's refused, and why.
fn refusal(line: Str) -> (Int, Problem)? {
  _ = parse_line(line) catch e { return (e.number, e.problem) }
  none
}

test "every kind of step is read" {
  expect parse_line("join:10 loss:0% run:5 fail:100% split:99% heal show:9 revive:5% churn:5%") == [
    :join(10),
    :loss(0),
    :run(5),
    :fail_nodes(100),
    :split(99),
    :heal,
    :show(9),
    :revive(5),
    :churn(5),
  ]
}

test "a rate of churn is read exactly" {
  expect parse_line("churn:0% churn:0.001% churn:0.25% churn:07.50% churn:100.000%")
    == [:churn(0), :churn(0.001), :churn(0.25), :churn(7.5), :churn(100)]
}

test "a rate of churn has only digits, and at most three after a point" {
  rate = each(
    "",
    "5",
    "%",
    "100.001%",
    "101%",
    "0.0625%",
    "0.2500%",
    ".5%",
    "5.%",
    "1.2.3%",
    "1,5%",
    "+5%",
    "-0%",
    "1.-5%",
    "1e1%",
    "1.0e1%",
    "99999999999999999999%",
  )
  expect refusal("churn:{rate}") == (1, :bad_rate)
}

test "show counts the nodes that churn will have brought in" {
  (steps, last) = each(
    ("join:4 churn:100%", 3),
    ("churn:100% run:9 join:4", 3),
    ("join:4 churn:50% run:3", 9),
    ("join:1 churn:25% run:3 run:5", 2),
    ("join:1 churn:25% run:3 churn:25% run:7", 1),
    ("join:9 churn:100% fail:50% run:2 join:1 run:1", 25),
    ("join:10 fail:90% revive:50% revive:50% churn:100% run:1 revive:100% run:1", 26),
    ("join:1000000000 churn:0.001% run:1000000000", 10_000_999_999_999),
  )
  expect refusal("{steps} show:{last}") is none
  expect refusal("{steps} show:{last + 1}") is some((_, :no_such_node))
}

test "a plan can replace more nodes than an Int holds" {
  expect refusal("churn:100% {"join:1000000000 run:1000000000 ".repeat(100)} show:5") is none
}

test refusal {
  "join:1000000000 run:1000000000" => none
  "jion:5"                         => (1, :unknown)
  "join"                           => (1, :unknown)
  "heal:1"                         => (1, :unknown)
  "join:0"                         => (1, :bad_count)
  "join:5 run:-1"                  => (2, :bad_count)
  "run:1000000001"                 => (1, :bad_count)
  "run:99999999999999999999"       => (1, :bad_count)
  "fail:50"                        => (1, :bad_percent)
  "loss:101%"                      => (1, :bad_percent)
  "revive:0% revive:100%"          => none
  "revive:101%"                    => (1, :bad_percent)
  "revive:12.5%"                   => (1, :bad_percent)
  "loss:%"                         => (1, :bad_percent)
  "split:0%"                       => (1, :bad_share)
  "split:100%"                     => (1, :bad_share)
  "split:50% split:50%"            => (2, :already_split)
  "split:50% heal split:50%"       => none
  "split:50% heal heal"            => (3, :not_split)
  "join:2 show:x"                  => (2, :no_such_node)
  "join:2 join:3 show:4"           => none
  "join:2 show:2 join:3"           => (2, :no_such_node)
}
