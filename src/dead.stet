// Finds what nothing published needs.
import ./impact { Link, label, links, rows_of, spread_back, whole }
import ./lineage { Part }
import ./published
import ./schema { Schema }

// The parts that aren't live, in the order that they're listed.
pub fn dead_parts(schema: Schema) -> List<Part> {
  all = links(schema)
  outputs = published.outputs(schema)
  live = spread_back(all, outputs + first_columns(schema, all, outputs))
  schema.by_name(schema.relations.keys())
    .flat_map(id => whole(schema, id))
    .filter(part => not live.has(part))
}

// Rows can't be kept without a column, so where none is needed, the first one is. What that depends
// on may spare a relation beneath from needing its own, so readers are settled first.
fn first_columns(schema: Schema, all: [Link], outputs: [Part]) -> List<Part> {
  by_view = all.group_by(link => link.reader.relation)
  var needed = Set.of(outputs), firsts = List<Part>()
  for _, id in reverse schema.relations.keys() {
    if whole(schema, id).filter(part => needed.has(part)) == [rows_of(id)] {
      first = Part { relation: id, column: 0 }
      needed.add(first)
      firsts.push(first)
    }

    own = by_view.get(id) else continue
    for link in own {
      if needed.has(link.reader) { needed.add(link.input) }
    }
  }

  firsts
}

// A line for each table or view whose rows are among these parts, and for each column of any other.
pub fn dead_lines(schema: Schema, parts: [Part]) -> List<Text> {
  all = Set.of(parts)
  var lines = List<Text>()
  for part in parts {
    relation = schema.get(part.relation)
    if part.column is none {
      lines.push("{relation.kind()} {relation.label()}")
    } else if not all.has(rows_of(part.relation)) {
      lines.push("column {label(schema, part)}")
    }
  }

  lines
}
