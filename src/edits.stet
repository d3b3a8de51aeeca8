// Changes to a definition's text, which leave the rest of it as it was written.
import ./syntax { Entry }
import ./tokens { Span, is_word_byte }

pub data Edit { span: Span, text: Text }

pub fn replacement(span: Span, take text: Text) -> Edit { Edit { span, text } }

pub fn insertion(at: Size, take text: Text) -> Edit {
  Edit { span: Span { start: at, end: at }, text }
}

// Removes the span and the spaces after it.
pub fn removal(sql: Str, span: Span) -> Edit {
  replacement(Span { start: span.start, end: sql.bytes.skip(span.end, " ") }, "")
}

// Removes entries from a list with commas, of which at least one is kept.
pub fn list_removals(sql: Str, entries: [Entry], is_kept: [Bool]) -> List<Edit> {
  last_kept = is_kept.find_last_where(kept => kept) else panic("an entry is kept")
  var all = List<Edit>()
  for at, entry in entries {
    if entry.comma is some(comma) and (at == last_kept or not is_kept[at]) {
      all.push(replacement(comma, ""))
    }

    if is_kept[at] { continue }
    var span = entry.span
    if entry.comma is some(comma) and sql[span.end..comma.start].trim_chars(" ").is_empty() {
      span.end = comma.end
    }

    all.push(replacement(with_blanks(sql, span, is_trailing: at > last_kept), ""))
  }

  all
}

// An entry that has its lines to itself takes them along, with the comment beside it. Any other
// takes the spaces on one side.
fn with_blanks(sql: Str, span: Span, is_trailing: Bool) -> Span {
  var start = span.start
  while start > 0 and sql[start - 1] is ' ' | '\t' { start -= 1 }
  rest = sql[span.end..].cut('\n').0
  ends_line = rest.is_blank() or rest.trim_start().starts_with("--")
  if ends_line and start > 0 and sql[start - 1] == '\n' {
    return Span { start, end: min(span.end + rest.size + 1, sql.size) }
  }

  if is_trailing or ends_line { Span { start, end: span.end } } else { removal(sql, span).span }
}

// Insertions at one place keep their order. An edit inside text that's been removed is dropped.
pub fn apply(sql: Str, edits: [Edit]) -> Text {
  var text = "", done = 0
  for change in edits.sorted_by(change => (change.span.start, change.span.end)) {
    if change.span.start >= done {
      add_apart(edit text, sql[done..change.span.start])
      add_apart(edit text, change.text)
    }

    done = max(done, change.span.end)
  }

  add_apart(edit text, sql[done..])
  text.trim()
}

// Keeps two tokens from running together, as they would if the * in `SELECT*FROM` were replaced.
fn add_apart(edit text: Text, piece: Str) {
  if text.bytes.last() is some(last) and piece.bytes.first() is some(first) {
    if (is_word_byte(last) and is_word_byte(first)) or (last == '"' and first == '"') {
      text.push(' ')
    }
  }

  text.add(piece)
}

test "edits are made in the order of the text, and tokens stay apart" {
  edits = [insertion(13, " x"), replacement(Span { start: 6, end: 7 }, "a"), insertion(13, " y")]
  expect apply("SELECT*FROM t", edits) == "SELECT a FROM t x y"
  inner = replacement(Span { start: 2, end: 3 }, "x")
  expect apply("a(b) c", [inner, removal("a(b) c", Span { start: 1, end: 4 })]) == "a c"
}
