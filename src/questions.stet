// Answers the questions about lineage that the command line can ask.
import unicode
import ./dead { dead_lines, dead_parts }
import ./impact { Link, label, links, rows_of, whole }
import ./lineage { Part }
import ./parser { Parser, parse_name }
import ./published
import ./schema { Schema }

pub fn dependents(schema: Schema, target: Str) -> Text {
  found = impact.dependents(links(schema), parts_named(schema, target))
  if found.is_empty() { "no view depends on {target}\n" } else { table_of(schema, found) }
}

// The published outputs that the target names or reaches, with each one's rows before its columns.
pub fn published_dependents(schema: Schema, target: Str) -> Text {
  outputs = published.outputs(schema)
  named = parts_named(schema, target)
  reached = Set.of(named + impact.dependents(links(schema), named).map(link => link.reader))
  outputs
    .filter(part => reached.has(part))
    .sorted_by(part => (schema.get(part.relation).definition.name[..], part.column else -1))
    .map(part => "{label(schema, part)}\n")
    .join("")
}

pub fn sources(schema: Schema, target: Str) -> Text {
  parts = parts_named(schema, target)
  relation = schema.get(parts[0].relation)
  if relation.is_table() {
    return "{relation.label()} is a table, which depends on nothing\n"
  }

  all = links(schema)
  columns = parts.filter(part => part.column is not none)
  rows = rows_of(relation.id())
  table_of(schema, impact.sources(all, columns + [rows]))
    + "\nvalues come from: {table_columns(schema, impact.sources(all, columns))}\n"
    + "rows are decided by: {table_columns(schema, impact.sources(all, [rows]))}\n"
}

// The columns that no view needs, of one table or view, or else of every table.
pub fn unused(schema: Schema, name: Text?) -> Text {
  ids: List<Int> = if name is some(written) {
    [schema.named(parse_name(written)).id()]
  } else {
    schema.relations.keys().filter(id => schema.get(id).is_table())
  }

  impact.unused(schema, ids).map(part => "{label(schema, part)}\n").join("")
}

pub fn what_is_dead(schema: Schema) -> Text {
  dead_lines(schema, dead_parts(schema)).map(line => "{line}\n").join("")
}

// Reads `relation.column`, or just `relation` for all of it.
fn parts_named(schema: Schema, target: Str) -> List<Part> {
  var input = Parser(target, :lenient)
  relation = schema.named(input.name().text)
  parts: List<Part> = if input.eat(".") {
    [Part { relation: relation.id(), column: relation.position(input.name().text) }]
  } else {
    whole(schema, relation.id())
  }

  if not input.is_at_end() { fail input.expected("NAME or NAME.COLUMN") }
  parts
}

fn table_of(schema: Schema, found: [Link]) -> Text {
  var lines: List<List<Text>> = [["OUTPUT", "DEPENDS ON", "AS"]]
  for link in found {
    lines.push([label(schema, link.reader), label(schema, link.input), link.role.name])
  }

  unicode.format_table(lines, [])
}

fn table_columns(schema: Schema, found: [Link]) -> Text {
  columns = found
    .filter(link => link.input.column is not none and schema.get(link.input.relation).is_table())
    .map(link => label(schema, link.input))
  if columns.is_empty() { "no column" } else { Set.of(columns).keys().sorted().join(", ") }
}
