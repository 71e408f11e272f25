// Reads the lines of a script. README.md lists the commands.
import ./log { Name, Place }
import ./plan { ClusterId }
import ./wire { coordinator_name }

const default_wait_ticks = 100

pub type Command =
  | servers(List<Name>)
  | write(via: Name, cargo: Text)
  | change_voters(via: Name, voters: List<Name>)
  | list_stranded(via: Name)
  | restore_committed(via: Name)
  | restore_named(via: Name, place: Place)
  | wait(ticks: Int)
  | wait_until_decided
  | plan
  | approve(ClusterId)
  | cancel
  | report
  | write_off(List<Name>)
  | crash(List<Name>)
  | restart(List<Name>)
  | isolate(List<Name>)
  | heal
  | status
  | show_log(Name)

// Something wrong with a script, as opposed to a request that the servers refuse.
pub data Mistake { message: Text }

// Returns none for a blank line or a comment.
pub fn parse(line: Str) -> Command? {
  if line.is_blank() or line.trim().starts_with("#") { return none }
  words = line.words().list()
  match words {
    ["servers", ..] => :servers(parse_servers(words[1..]))
    ["at", via, "write", _, ..] => :write(parse_name(via), after_words(line, 3))
    ["at", via, "voters", ..] => :change_voters(parse_name(via), parse_servers(words[3..]))
    ["at", via, "stranded"] => :list_stranded(parse_name(via))
    ["at", via, "restore"] => :restore_committed(parse_name(via))
    ["at", via, "restore", "cluster", cluster, "entry", number, "term", term] =>
      :restore_named(parse_name(via), parse_place(cluster, number, term))
    ["wait"] => :wait(default_wait_ticks)
    ["wait", ticks] => :wait(parse_number(ticks))
    ["wait", "until", "decided"] => :wait_until_decided
    ["plan"] => :plan
    ["approve", id] => :approve(parse_number(id))
    ["cancel"] => :cancel
    ["report"] => :report
    ["write", "off", ..] => :write_off(parse_servers(words[2..]))
    ["crash", ..] => :crash(parse_names(words[1..]))
    ["restart", ..] => :restart(parse_names(words[1..]))
    ["isolate", ..] => :isolate(parse_names(words[1..]))
    ["heal"] => :heal
    ["status"] => :status
    ["log", name] => :show_log(parse_name(name))
    else => fail Mistake { message: "can't understand '{line.trim()}'" }
  }
}

// The rest of a line as it was written, after its first few words.
fn after_words(line: Str, count: Size) -> Text {
  var rest = line.trim()
  for word in line.words().list().first_items(count) { rest = rest[word.size..].trim_start() }
  rest
}

fn parse_number(word: Str) -> Int {
  word.parse_digits(10)
    else fail Mistake { message: "'{word}' isn't a whole number, or is too large" }
}

fn parse_place(cluster: Str, number: Str, term: Str) -> Place {
  Place { cluster: parse_number(cluster), number: parse_number(number), term: parse_number(term) }
}

fn parse_name(word: Str) -> Name {
  if not word.bytes.all(byte => byte.is_letter() or byte.is_digit() or byte is '-' | '_') {
    fail Mistake { message: "'{word}' isn't a name: use letters, digits, - and _" }
  }

  word
}

fn parse_names(words: [Str]) -> List<Name> {
  if words.is_empty() { fail Mistake { message: "name at least one server" } }
  var names = Set<Name>()
  for word in words {
    if names.has(word) { fail Mistake { message: "{word} is named twice" } }
    names.add(parse_name(word))
  }

  names.keys()
}

fn parse_servers(words: [Str]) -> List<Name> {
  if words.has(coordinator_name) {
    fail Mistake { message: "the coordinator can't be a server" }
  }

  parse_names(words)
}
