// Finds what nothing published needs.
import ./impact {
  Link, is_in, label, links, needs, needs_through, parts_of, rows_of, spread_back, whole,
}
import ./lineage { Part }
import ./published { is_output }
import ./schema { Schema }

// The parts that aren't live, in the order that they're listed.
pub fn dead_parts(schema: Schema) -> List<Part> {
  // Nothing is dead that's published, or that something published needs through any layers.
  claim if succeeds {
    every part in result { not is_output(schema, part) }
  }

  claim if succeeds {
    every output: Part, part: Part, layers: Int {
      if is_output(schema, output) and needs_through(schema, output, part, layers) {
        not result.has(part)
      }
    }
  }

  // Each table, view and column is live or else dead.
  claim if succeeds and live_parts(schema) returns living {
    every part: Part {
      result.has(part) == (is_in(schema, part) and not living.has(part))
    }
  }

  live = live_parts(schema)
  prove every upper: Part, lower: Part, layers: Int {
    if live.has(upper) and needs_through(schema, upper, lower, layers) { live.has(lower) }
  } by {
    lives_through_layers(schema, live, layers)
  }

  parts_of(schema, schema.by_name(schema.relations.keys())).filter(part => not live.has(part))
}

fn live_parts(schema: Schema) -> Set<Part> {
  claim if succeeds { has_its_needs(schema, result) }
  claim if succeeds {
    every part: Part {
      if is_output(schema, part) { result.has(part) }
    }
  }

  // Apart from a first column, nothing is live unless it's published or something live reads it.
  claim if succeeds {
    every part in result {
      is_output(schema, part)
        or part.column == 0
        or any link in links(schema) { link.input == part and result.has(link.reader) }
    }
  }

  all = links(schema)
  outputs = published.outputs(schema)
  spread_back(all, outputs + first_columns(schema, all, outputs))
}

spec fn has_its_needs(schema: Schema, live: Set<Part>) -> Bool {
  every reader: Part, input: Part {
    if live.has(reader) and needs(schema, reader, input) { live.has(input) }
  }
}

proof fn lives_through_layers(schema: Schema, live: Set<Part>, layers: Int) {
  require has_its_needs(schema, live)

  claim every upper: Part, lower: Part {
    if live.has(upper) and needs_through(schema, upper, lower, layers) { live.has(lower) }
  }

  if layers > 0 { lives_through_layers(schema, live, layers - 1) }
}

// Rows can't be kept without a column, so where none is needed, the first one is. What that depends
// on may spare a relation beneath from needing its own, so readers are settled first.
fn first_columns(schema: Schema, all: [Link], outputs: [Part]) -> List<Part> {
  claim every part in result { part.column == 0 }

  by_view = all.group_by(link => link.reader.relation)
  var needed = Set.of(outputs), firsts = List<Part>()
  for _, id in reverse schema.relations.keys() {
    if whole(schema, id).filter(part => needed.has(part)) == [rows_of(id)] {
      first = Part { relation: id, column: 0 }
      needed.add(first)
      firsts.push(first)
    }

    own = by_view.get(id) else continue
    for link in own {
      if needed.has(link.reader) { needed.add(link.input) }
    }
  }

  firsts
}

// A line for each table or view whose rows are among these parts, and for each column of any other.
pub fn dead_lines(schema: Schema, parts: [Part]) -> List<Text> {
  all = Set.of(parts)
  var lines = List<Text>()
  for part in parts {
    relation = schema.get(part.relation)
    if part.column is none {
      lines.push("{relation.kind()} {relation.label()}")
    } else if not all.has(rows_of(part.relation)) {
      lines.push("column {label(schema, part)}")
    }
  }

  lines
}
