// The text that the commands print, and the lines that the reports of several statements share.
import csv
import diff
import unicode
import ./impact { Link, label }
import ./lineage { Part }
import ./parser { parse_name }
import ./schema { Definition, Relation, Schema }
import ./store { Draft }
import ./tokens { spell }
import ./values { Column, Rows }

pub fn as_table(columns: [Column], rows: Rows) -> Text {
  var lines: List<List<Text>> = [columns.map(column => column.name)]
  for row in rows { lines.push(row.map(value => value.as_text() else "NULL")) }
  alignments = columns.map(column => {
    if column.kind == :integer { unicode.Align.right } else { unicode.Align.left }
  })

  unicode.format_table(lines, alignments)
}

// NULL is an empty cell, and an empty text is a pair of quotes.
pub fn as_csv(columns: [Column], rows: Rows) -> Text {
  var text = ""
  csv.add_row_with_nulls(
    edit text,
    columns.map(column => column.name),
    columns.map(_ => false),
    ',',
  )
  for row in rows {
    cells = row.map(value => value.as_text() else "")
    csv.add_row_with_nulls(edit text, cells, row.map(value => value == :null), ',')
  }

  text
}

// A script that would create these tables and views again.
pub fn definitions(schema: Schema, only: Text?) -> Text {
  if only is some(name) { return definition(schema.named(parse_name(name))) }
  schema.relations.map((_, relation) => definition(relation)).join("\n")
}

fn definition(relation: Relation) -> Text {
  mark = if relation.definition.is_published { "PUBLISH {relation.label()};\n" } else { "" }
  creation(relation) + mark
}

fn creation(relation: Relation) -> Text {
  note = if relation.definition.note.is_empty() { "" } else { "{relation.definition.note}\n" }
  head = "{note}CREATE {relation.kind().upper_ascii()} {relation.label()}"
  sql = relation.sql() else {
    columns =
      relation.columns.map(column => "{spell(column.name)} {column.kind.name.upper_ascii()}")
    return "{head} ({columns.join(", ")});\n"
  }

  may_end_in_comment = sql.lines().last() is some(line) and line.contains("--")
  "{head} AS\n{sql}{if may_end_in_comment { "\n" } else { "" }};\n"
}

// The steps of a script, and then the rebuilds that it needs, in order.
pub fn steps(done: [Text], schema: Schema, draft: Draft) -> Text {
  var text = ""
  for step in done { text.add("{step}\n") }
  for id, packed in draft.fresh {
    relation = schema.get(id)
    if relation.is_stored_view() {
      text.add("rebuild {relation.label()}: {rows_text(packed.count)}\n")
    }
  }

  text
}

pub fn rows_text(count: Int) -> Text { count.with_noun("row", "rows") }

// A line for each output that these links reach, with the first reason that they do.
pub fn effect_lines(schema: Schema, found: [Link], verb: fn(Part) -> Text) -> List<Text> {
  var seen = Set<Part>(), lines = List<Text>()
  for link in found {
    if not seen.add(link.reader) { continue }
    lines.push("  {verb(link.reader)} {label(schema, link.reader)} {reason(schema, link)}")
  }

  lines
}

// Why an output is affected.
pub fn reason(schema: Schema, link: Link) -> Text {
  "({link.role.name}: {label(schema, link.input)})"
}

// Shows the lines that differ, if this is a view whose text has changed.
pub fn rewrite_lines(was: Definition, now: Definition) -> List<Text> {
  :view(before, _) = was.form else return []
  :view(after, _) = now.form else return []
  if before == after { return [] }
  var lines: List<Text> = ["  rewrite {spell(now.name)}"]
  old_lines = before.lines()
  new_lines = after.lines()
  for change in diff.items(old_lines, new_lines) {
    match change {
      :same(_, _) => {}
      :removed(at) => lines.push("    - {old_lines[at]}")
      :added(at) => lines.push("    + {new_lines[at]}")
    }
  }

  lines
}
