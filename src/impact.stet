// Follows lineage through all the layers of a schema, in either direction.
import ./lineage { Part, Role, trace }
import ./plan { Id }
import ./schema { Schema }
import ./tokens { spell }

// A part of a view, `reader`, depends directly on `input`.
pub data Link { input: Part, reader: Part, role: Role }

// Every link, with each view's after those of the views that it reads.
pub fn links(schema: Schema) -> List<Link> {
  var all = List<Link>()
  for id, relation in schema.relations {
    plan = relation.plan else continue
    lineage = trace(plan).last() else panic("a plan has at least one block")
    for column, parts in lineage.outputs {
      reader = Part { relation: id, column }
      for input in parts { all.push(Link { input, reader, role: :value }) }
    }

    for need in lineage.rows {
      all.push(Link { input: need.part, reader: rows_of(id), role: need.role })
    }
  }

  all
}

pub fn rows_of(relation: Id) -> Part { Part { relation, column: none } }

// The parts that stand for all of a table or a view.
pub fn whole(schema: Schema, relation: Id) -> List<Part> {
  var parts = List.filled_by(schema.get(relation).columns.size, column => Part { relation, column })
  parts.push(rows_of(relation))
  parts
}

// The links by which a change to any of `starts` spreads.
pub fn dependents(all: [Link], starts: [Part]) -> List<Link> {
  // No link is left out, in whatever role, and however many layers up it is.
  claim every link in all {
    if starts.has(link.input) { result.has(link) }
  }

  claim every lower in result {
    every link in all {
      if link.input == lower.reader { result.has(link) }
    }
  }

  affected = spread(all, starts)
  all.filter(link => affected.has(link.input))
}

// The links that lead to any of `ends`, nearest first.
pub fn sources(all: [Link], ends: [Part]) -> List<Link> {
  backward = all.map(link => Link { ..link, input: link.reader, reader: link.input }).reversed()
  needed = spread(backward, ends)
  all.filter(link => needed.has(link.reader)).reversed()
}

// Links in dependency order take two passes, the second of which finds nothing new.
fn spread(all: [Link], starts: [Part]) -> Set<Part> {
  claim every part in starts { result.has(part) }
  claim every link in all {
    if result.has(link.input) { result.has(link.reader) }
  }

  var reached = Set.of(starts)
  loop {
    var has_grown = false
    for at, link in all {
      invariant has_grown or every done in all[..at] {
        if reached.has(done.input) { reached.has(done.reader) }
      }

      if reached.has(link.input) and not reached.has(link.reader) {
        reached.add(link.reader)
        has_grown = true
      }
    }

    if not has_grown { return reached }
  }
}

pub fn label(schema: Schema, part: Part) -> Text {
  relation = schema.get(part.relation)
  column = part.column else return "rows of {relation.label()}"
  "{relation.label()}.{spell(relation.columns[column].name)}"
}
