// Changes to a definition's text, which leave the rest of it as it was written.
import ./tokens { Span, is_word_byte }

pub data Edit { span: Span, text: Text }

pub fn replacement(span: Span, take text: Text) -> Edit { Edit { span, text } }

pub fn insertion(at: Size, take text: Text) -> Edit {
  Edit { span: Span { start: at, end: at }, text }
}

// Removes the span and the spaces after it.
pub fn removal(sql: Str, span: Span) -> Edit {
  replacement(Span { start: span.start, end: sql.bytes.skip(span.end, " ") }, "")
}

// Insertions at one place keep their order. An edit inside text that's been removed is dropped.
pub fn apply(sql: Str, edits: [Edit]) -> Text {
  var text = "", done = 0
  for change in edits.sorted_by(change => (change.span.start, change.span.end)) {
    if change.span.start >= done {
      add_apart(edit text, sql[done..change.span.start])
      add_apart(edit text, change.text)
    }

    done = max(done, change.span.end)
  }

  add_apart(edit text, sql[done..])
  text.trim()
}

// Keeps two tokens from running together, as they would if the * in `SELECT*FROM` were replaced.
fn add_apart(edit text: Text, piece: Str) {
  if text.bytes.last() is some(last) and piece.bytes.first() is some(first) {
    if (is_word_byte(last) and is_word_byte(first)) or (last == '"' and first == '"') {
      text.push(' ')
    }
  }

  text.add(piece)
}

test "edits are made in the order of the text, and tokens stay apart" {
  edits = [insertion(13, " x"), replacement(Span { start: 6, end: 7 }, "a"), insertion(13, " y")]
  expect apply("SELECT*FROM t", edits) == "SELECT a FROM t x y"
  inner = replacement(Span { start: 2, end: 3 }, "x")
  expect apply("a(b) c", [inner, removal("a(b) c", Span { start: 1, end: 4 })]) == "a c"
}
