test "cargo is kept as it was written" {
  expect parse("  at a  write write  #4: 2 × tea ") == :write("a", "write  #4: 2 × tea")
  expect parse("at a write off b") == :write("a", "off b")
}

test "blank lines and comments are skipped" { expect parse(each("", " \t", " # wait")) is none }

fn mistake_in(line: Str) -> Text {
  _ = parse(line) catch mistake { return mistake.message }
  "no mistake"
}

test mistake_in {
  "wait 5"                    => "no mistake"
  "wait -5"                   => "'-5' isn't a whole number, or is too large"
  "wait 99999999999999999999" => "'99999999999999999999' isn't a whole number, or is too large"
  "servers"                   => "name at least one server"
  "servers a b a"             => "a is named twice"
  "at a voters coordinator"   => "the coordinator can't be a server"
  "approve"                   => "can't understand 'approve'"
  "crash a, b"                => "'a,' isn't a name: use letters, digits, - and _"
  "at a write"                => "can't understand 'at a write'"
  "at a stranded now"         => "can't understand 'at a stranded now'"
  "write off"                 => "name at least one server"
  "write off a b a"           => "a is named twice"
  "write off a coordinator"   => "the coordinator can't be a server"
  "heal a"                    => "can't understand 'heal a'"
}

test "cargo is named by all three of its numbers" {
  expect parse("at a restore cluster 0 entry 5 term 1")
    == :restore_named("a", Place { cluster: 0, number: 5, term: 1 })
  expect mistake_in("at a restore cluster 0 term 1 entry 5").starts_with("can't understand")
  expect mistake_in("at a restore cluster 0 entry -5 term 1").starts_with("'-5' isn't a whole")
}
