test "cargo is kept as it was written" {
  expect parse("  at a  write write  #4: 2 × tea ") == :write("a", "write  #4: 2 × tea")
}

test "blank lines and comments are skipped" { expect parse(each("", " \t", " # wait")) is none }

fn mistake_in(line: Str) -> Text {
  _ = parse(line) catch mistake { return mistake.message }
  "no mistake"
}

test mistake_in {
  "wait 5"                    => "no mistake"
  "wait -5"                   => "'-5' isn't a whole number, or is too large"
  "wait 99999999999999999999" => "'99999999999999999999' isn't a whole number, or is too large"
  "servers"                   => "name at least one server"
  "servers a b a"             => "a is named twice"
  "at a voters coordinator"   => "the coordinator can't be a server"
  "approve"                   => "can't understand 'approve'"
  "crash a, b"                => "'a,' isn't a name: use letters, digits, - and _"
  "at a write"                => "can't understand 'at a write'"
  "heal a"                    => "can't understand 'heal a'"
}
