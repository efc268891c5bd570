// Reads the words, symbols and literals of a script.
import scan
import ./values { Value }

// Something wrong in a script. `at` is its byte offset.
pub data Mistake { at: Size, message: Text }

// A name in lower case, and its byte offset.
pub data Name { at: Size, text: Text }

pub fn Name.mistake(self, message: Str) -> Mistake { Mistake { at: @at, message } }

const digits = ascii_set("0123456789")
const word_bytes = ascii_set_where(c => c is 'a'..='z' | 'A'..='Z' | '0'..='9' | '_')

// The second half is SQL that isn't supported. If `left` could be an alias, then `a left join b`
// would be accepted and mean something else.
const reserved: List<Text> = [
  "and", "as", "exists", "false", "from", "join", "not", "on", "or", "primary", "select", "set",
  "true", "where",
  "cross", "distinct", "except", "full", "group", "having", "inner", "intersect", "left", "limit",
  "natural", "null", "order", "outer", "right", "union",
]

pub type Tokens { scanner: scan.Scanner }

pub fn Tokens.new(script: Str) -> Tokens {
  Tokens { scanner: scan.new(script, scan.Comments { line: "--" }) }
}

// Returns the offset of the next token.
pub fn Tokens.here(edit self) -> Size {
  _ = @scanner.skip_to_token()
  @scanner.offset()
}

pub fn Tokens.is_at_end(edit self) -> Bool { @scanner.skip_to_token() is none }

pub fn Tokens.text_since(self, start: Size) -> Text { @scanner.text_since(start) }

pub fn Tokens.expected(edit self, what: Str) -> Mistake {
  Mistake { at: @here(), message: "expected {what}" }
}

// Consumes a symbol, or a whole keyword in any case, if it comes next.
pub fn Tokens.eat(edit self, token: Str) -> Bool {
  if not word_bytes.has(token[0]) { return @scanner.eat_token(token) }

  var ahead = @scanner
  if not ahead.eat_word(word_bytes).equals_no_case_ascii(token) { return false }
  @scanner = ahead
  true
}

pub fn Tokens.demand(edit self, token: Str) {
  if not @eat(token) { fail @expected("`{token}`") }
}

pub fn Tokens.eat_name(edit self) -> Name? {
  at = @here()
  var ahead = @scanner
  text = ahead.eat_word(word_bytes).lower_ascii()
  if text.is_empty() or text[0].is_digit() or reserved.has(text) { return none }
  @scanner = ahead
  Name { at, text }
}

pub fn Tokens.name(edit self) -> Name {
  if @eat_name() is some(name) { return name }

  at = @here()
  word = @scanner.eat_word(word_bytes).lower_ascii()
  if reserved.has(word) {
    fail Mistake { at, message: "expected a name, and `{word}` is reserved" }
  }

  fail Mistake { at, message: "expected a name" }
}

pub fn Tokens.eat_literal(edit self) -> Value? {
  at = @here()
  if @scanner.eat("'") { return :text(@rest_of_text(at)) }
  if @scanner.rest.trim_prefix("-").get(0) is some(first) and first.is_digit() {
    _ = @scanner.eat("-")
    @scanner.skip_while(digits)
    number = @scanner.text_since(at).to_int()
      else fail Mistake { at, message: "this number doesn't fit in 64 bits" }
    return :int(number)
  }

  if @eat("true") { :bool(true) } else if @eat("false") { :bool(false) } else { none }
}

fn Tokens.rest_of_text(edit self, at: Size) -> Text {
  var text = ""
  loop {
    text.add(@scanner.eat_until('\''))
    if not @scanner.eat("'") {
      fail Mistake { at, message: "this text has no closing quote" }
    }

    if not @scanner.eat("'") { return text }
    text.push('\'')
  }
}

// Reads one or more items with commas between them.
pub fn Tokens.list<T, E>(edit self, item: fn(edit Tokens) -> T fails E) -> List<T> {
  var items: List<T> = [item(edit self)]
  while @eat(",") { items.push(item(edit self)) }
  items
}
