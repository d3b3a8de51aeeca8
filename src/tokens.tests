import ./refusal { Refusal }

fn tokens_of(sql: Str) -> List<Token> { tokenize(sql, :lenient) }

fn texts(sql: Str) -> Text { tokens_of(sql).map(token => token.text).join("|") }

test "words are folded, and quotes and comments are taken off" {
  expect texts(`SELECT "A ""b""", 'it''s' -- note`) == `select|A "b"|,|it's|`
  expect texts("a<=/* x */12||Größe") == "a|<=|12||||größe|"
}

test "a token knows where it was written" {
  expect tokens_of(` "a" b`).map(token => (token.span.start, token.span.end))
    == [(1, 4), (5, 6), (6, 6)]
}

test "what can't be read is refused, with its place" {
  expect tokens_of(each("a 'b", `a "b`, "a /* b", "a 1.5", "a 1x", "a ?", `a ""`)) fails Refusal {
    at: some(2),
    ..,
  }
}

test spell {
  "total" => "total"
  "order" => `"order"`
  "Total" => `"Total"`
  "1st"   => `"1st"`
  `a "b"` => `"a ""b"""`
}

expect spell("\u{feff}") == "\"\u{feff}\""

test "a name that's spelled reads back as itself" (name: Text) {
  tokens = tokens_of(spell(name)) catch _ { return }  // Some texts can't be names.
  expect tokens.size == 2 and tokens[0].text == name
}
