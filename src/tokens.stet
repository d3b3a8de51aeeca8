// Splits SQL into tokens. Each keeps its place in the text, so that a definition can be edited
// later without losing its layout or its comments.
import scan
import ./dialect { Dialect }
import ./refusal { refuse_at }

pub data Span { start: Size, end: Size }

pub type Kind = word | quoted_name | number | string | symbol | end

// A word's text is in lower case, and that of a string or a quoted name is without its quotes.
pub data Token { kind: Kind, text: Text, span: Span }

const byte_order_mark = "\u{feff}"
const spaces = ascii_set(" \t\r\n")
const digits = ascii_set("0123456789")

// A symbol comes before any that it begins with.
const symbols: List<Text> = [
  "<>", "<=", ">=", "!=", "||", "<", ">", "=", "+", "-", "*", "/", "%", "(", ")", ",", ".", ";",
]

// These can only be names if they're quoted.
const reserved_words = Set.of(
  """
    all and as asc between by case cast create cross desc distinct else end except exists false
    from full group having in inner intersect is join left like limit natural not null offset on
    or order outer right select then true union using when where with
    """.words()
    .map(word => copy word)
)

pub fn is_reserved(word: Str) -> Bool { reserved_words.has(word) }

pub fn is_word_byte(byte: u8) -> Bool {
  byte.is_letter() or byte.is_digit() or byte == '_' or byte >= 0x80
}

// Returns a name as it has to be written in SQL.
pub fn spell(name: Str) -> Text {
  is_plain = name.get(0) is some(first)
    and not first.is_digit()
    and not name.starts_with(byte_order_mark)
    and name.bytes.all(is_word_byte)
    and name == name.lower_ascii()
    and not is_reserved(name)
  if is_plain { name } else { `"` + name.replace(`"`, `""`) + `"` }
}

// The last token is always of the kind `end`.
pub fn tokenize(sql: Str, dialect: Dialect) -> List<Token> {
  var input = scan.new(sql), tokens = List<Token>()
  _ = input.eat(byte_order_mark)
  loop {
    skip_blanks(edit input, dialect)
    start = input.offset()
    (kind, text) = read_token(edit input)
    tokens.push(Token { kind, text, span: Span { start, end: input.offset() } })
    if kind == :end { return tokens }
  }
}

fn skip_blanks(edit input: scan.Scanner, dialect: Dialect) {
  loop {
    input.skip_while(spaces)
    start = input.offset()
    if input.eat("--") {
      dialect.check_line_comment(input.eat_until('\n'), start)
    } else if input.eat("/*") {
      _ = input.eat_until_text("*/")
      if not input.eat("*/") { fail refuse_at(start, "this comment isn't closed") }
    } else {
      return
    }
  }
}

fn read_token(edit input: scan.Scanner) -> (Kind, Text) {
  start = input.offset()
  first = input.peek_byte() else return (:end, "")
  if first == '\'' { return (:string, read_quoted(edit input, "'")) }
  if first == '"' {
    name = read_quoted(edit input, `"`)
    if name.is_empty() or name.chars.any(c => c.is_unsafe_to_print() or c is '\n' | '\t') {
      fail refuse_at(start, "a name can't be empty or hold control characters")
    }

    return (:quoted_name, name)
  }

  if first.is_digit() {
    number = input.eat_while(digits)
    if input.peek_byte() is some(next) and (next == '.' or is_word_byte(next)) {
      fail refuse_at(start, "only whole numbers are supported")
    }

    return (:number, number)
  }

  word = input.eat_chars_while(is_word_char)
  if not word.is_empty() { return (:word, word.lower_ascii()) }
  for symbol in symbols {
    if input.eat(symbol) { return (:symbol, symbol) }
  }

  fail refuse_at(start, "unexpected character")
}

fn is_word_char(c: Char) -> Bool {
  if Int(c) < 0x80 { is_word_byte(u8(Int(c))) } else { not c.is_unsafe_to_print() }
}

// Inside the quotes, a doubled quote stands for one.
fn read_quoted(edit input: scan.Scanner, quote: Str) -> Text {
  start = input.offset()
  var text = ""
  _ = input.eat(quote)
  loop {
    text.add(input.eat_until_text(quote))
    if not input.eat(quote) { fail refuse_at(start, "this quote isn't closed") }
    if not input.eat(quote) { return text }
    text.add(quote)
  }
}
