fn parse_line(line: Str) -> List<Step> { parse(line.words().map(word => "{word}")) }

// Returns the number of the step that's refused, and why.
fn refusal(line: Str) -> (Int, Problem)? {
  _ = parse_line(line) catch e { return (e.number, e.problem) }
  none
}

test "every kind of step is read" {
  expect parse_line("join:10 loss:0% run:5 fail:100% split:99% heal show:9")
    == [:join(10), :loss(0), :run(5), :fail_nodes(100), :split(99), :heal, :show(9)]
}

test refusal {
  "join:1000000000 run:1000000000" => none
  "jion:5"                         => (1, :unknown)
  "join"                           => (1, :unknown)
  "heal:1"                         => (1, :unknown)
  "join:0"                         => (1, :bad_count)
  "join:5 run:-1"                  => (2, :bad_count)
  "run:1000000001"                 => (1, :bad_count)
  "run:99999999999999999999"       => (1, :bad_count)
  "fail:50"                        => (1, :bad_percent)
  "loss:101%"                      => (1, :bad_percent)
  "loss:%"                         => (1, :bad_percent)
  "split:0%"                       => (1, :bad_share)
  "split:100%"                     => (1, :bad_share)
  "split:50% split:50%"            => (2, :already_split)
  "split:50% heal split:50%"       => none
  "split:50% heal heal"            => (3, :not_split)
  "join:2 show:x"                  => (2, :no_such_node)
  "join:2 join:3 show:4"           => none
  "join:2 show:2 join:3"           => (2, :no_such_node)
}
