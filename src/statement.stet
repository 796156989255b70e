// The lines of a script.

// A value of none deletes the row.
pub type Action = set(name: Str, key: Str, value: Str?) | get(name: Str, key: Str) | scan(name: Str)

// An action with no transaction is one by itself.
pub type Statement =
  | nothing
  | begin(Str)
  | commit(Str)
  | roll_back(Str)
  | checkpoint
  | halt
  | act(transaction: Str?, Action)

// Returns the first word, and the text after it.
fn split_word(text: Str) -> (Str, Str) {
  trimmed = text.trim()
  word = trimmed.words().first() else return ("", "")
  (word, trimmed[word.size..].trim())
}

fn parse_action(text: Str) -> Action? {
  (verb, operands) = split_word(text)
  (name, after_name) = split_word(operands)
  (key, value) = split_word(after_name)
  match verb {
    "put" if value != "" => :set(name, key, value)
    "delete" if key != "" and value == "" => :set(name, key, none)
    "get" if key != "" and value == "" => :get(name, key)
    "scan" if name != "" and key == "" => :scan(name)
    else => none
  }
}

fn is_comment(text: Str) -> Bool { text.starts_with("#") }

pub fn parse(line: Str) -> Statement? {
  (first, rest) = split_word(line)
  if first == "" or is_comment(first) { return :nothing }
  if first.strip_suffix(":") is some(name) { return :act(name, try parse_action(rest)) }

  has_one_operand = rest.words().count() == 1
  match first {
    // A transaction's lines begin with its name, so they mustn't be taken for comments.
    "begin" if has_one_operand and not is_comment(rest) => :begin(rest)
    "commit" if has_one_operand => :commit(rest)
    "rollback" if has_one_operand => :roll_back(rest)
    "checkpoint" if rest == "" => :checkpoint
    "halt" if rest == "" => :halt
    else => :act(none, try parse_action(line))
  }
}

expect parse("  # a comment") == Statement.nothing
expect parse("begin order") == Statement.begin("order")

expect parse("put stock gauze  40  rolls ")
  == Statement.act(none, :set("stock", "gauze", "40  rolls"))

expect parse("order:\tdelete stock gauze") == Statement.act("order", :set("stock", "gauze", none))

test "a line with a word too many or too few is refused" {
  expect parse(each("put stock gauze", "get stock", "get a b c", "scan", "scan a b")) is none
  expect parse(each("begin", "commit a b", "halt now", "order:", "order: begin a")) is none
}

test "a transaction that can be begun can be given work, and ended" (rest: Str) {
  name = "{Char(each(u8(0)..128))}{rest}"
  if parse("begin {name}") is some(:begin(begun)) {
    expect parse("{begun}: delete stock gauze")
      == Statement.act(begun, :set("stock", "gauze", none))
    expect parse("commit {begun}") == Statement.commit(begun)
    expect parse("rollback {begun}") == Statement.roll_back(begun)
  }
}
