// A position in a list of tokens, and the small steps that the grammar is written with.
import ./dialect { Dialect }
import ./refusal { Refusal, refuse_at }
import ./syntax { Name }
import ./tokens { Span, Token, is_reserved, tokenize }

pub type Parser {
  pub readonly sql: Str,
  pub readonly dialect: Dialect,
  tokens: List<Token>,
  at: Int = 0,
}

pub fn Parser.new(sql: Str, dialect: Dialect) -> Parser {
  Parser { sql, dialect, tokens: tokenize(sql, dialect) }
}

// Looking past the end gives the `end` token.
pub fn Parser.peek(self, ahead: Int = 0) -> read Token {
  @tokens[min(@at + ahead, @tokens.size - 1)]
}

pub fn Parser.advance(edit self) { @at += 1 }

pub fn Parser.is_at_end(self) -> Bool { @peek().kind == :end }

// Where the next token starts.
pub fn Parser.start(self) -> Size { @peek().span.start }

// From `start` to the end of the last token that was taken.
pub fn Parser.since(self, start: Size) -> Span { Span { start, end: @peek(-1).span.end } }

// The comments before the next token, apart from any that begin on the line of the last one.
pub fn Parser.comment_above(self) -> Text {
  if @at == 0 { return @sql[..@start()].trim_prefix("\u{feff}").trim() }
  var rest = @sql[@peek(-1).span.end..@start()]
  loop {
    (line, below) = rest.cut('\n')
    if not line.trim_start().starts_with("/*") { return (below else "").trim() }
    rest = rest.trim_start()[2..].cut_text("*/").1 else panic("the tokenizer saw it closed")
  }
}

// Whether this keyword or symbol is next.
pub fn Parser.sees(self, text: Str, ahead: Int = 0) -> Bool {
  token = @peek(ahead)
  token.kind is :word | :symbol and token.text == text
}

// Takes all of these keywords or symbols, which have spaces between them, or else none.
pub fn Parser.eat(edit self, phrase: Str) -> Bool {
  var count = 0
  for word in phrase.split(' ') {
    if not @sees(word, count) { return false }
    count += 1
  }

  @at += count
  true
}

pub fn Parser.need(edit self, phrase: Str) {
  if not @eat(phrase) { fail @expected(phrase.upper_ascii()) }
}

pub fn Parser.sees_name(self) -> Bool {
  token = @peek()
  token.kind == :quoted_name or (token.kind == :word and not is_reserved(token.text))
}

pub fn Parser.name(edit self) -> Name {
  if not @sees_name() { fail @expected("a name") }
  name = Name { text: @peek().text, span: @peek().span }
  @advance()
  name
}

// Reads `(a, b, c)`.
pub fn Parser.names(edit self) -> List<Name> {
  @need("(")
  var names: List<Name> = [@name()]
  while @eat(",") { names.push(@name()) }
  @need(")")
  names
}

pub fn Parser.integer(edit self, sign: Str = "") -> Int {
  if @peek().kind != :number { fail @expected("a number") }
  number = "{sign}{@peek().text}".to_int()
    else fail refuse_at(@start(), "this number doesn't fit in 64 bits")
  @advance()
  number
}

pub fn Parser.expected(self, wanted: Str) -> Refusal {
  span = @peek().span
  found = if @is_at_end() { "the end" } else { @sql[span.start..span.end].first_bytes(40) }
  refuse_at(span.start, "expected {wanted} but found {found}")
}

// Reads a name from the command line, by the same rules as in SQL.
pub fn parse_name(text: Str) -> Text {
  var input = Parser(text, :lenient)
  name = input.name().text
  if not input.is_at_end() { fail input.expected("just one name") }
  name
}
