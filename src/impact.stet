// Follows lineage through all the layers of a schema, in either direction.
part impact_rules

import ./lineage { Lineage, Part, Place, Role, depends, lists, trace }
import ./plan { Id }
import ./schema { Schema }
import ./tokens { spell }

// A part of a view, `reader`, depends directly on `input`.
pub data Link { input: Part, reader: Part, role: Role }

// Whether a view's query makes this part of the view depend on a part of something that it reads.
pub spec fn needs(schema: Schema, reader: Part, input: Part) -> Bool {
  view = schema.relations.get(reader.relation) else return false
  plan = view.plan else return false
  depends(plan, Place { block: plan.blocks.size - 1, column: reader.column }, input)
}

pub spec fn is_needed(schema: Schema, part: Part) -> Bool {
  any reader: Part { needs(schema, reader, part) }
}

pub spec fn is_linked(all: [Link], reader: Part, input: Part) -> Bool {
  any link in all { link.reader == reader and link.input == input }
}

// Every link, with each view's after those of the views that it reads.
pub fn links(schema: Schema) -> List<Link> {
  claim every reader: Part, input: Part {
    if needs(schema, reader, input) { is_linked(result, reader, input) }
  }

  var all = List<Link>()
  for id, relation in schema.relations {
    invariant every reader: Part, input: Part {
      if not _rest.has(reader.relation) and needs(schema, reader, input) {
        is_linked(all, reader, input)
      }
    }

    plan = relation.plan else continue
    all.append(links_of(id, trace(plan).last() else panic("a plan has at least one block")))
  }

  all
}

fn links_of(view: Id, lineage: Lineage) -> List<Link> {
  claim every reader: Part, input: Part {
    if reader.relation == view and lists(lineage, reader.column, input) {
      is_linked(result, reader, input)
    }
  }

  claim every need in lineage.rows {
    result.has(Link { input: need.part, reader: rows_of(view), role: need.role })
  }

  var all = List<Link>()
  for column, parts in lineage.outputs {
    invariant every done in 0..column {
      every input in lineage.outputs[done] {
        all.has(Link { input, reader: Part { relation: view, column: done }, role: :value })
      }
    }

    reader = Part { relation: view, column }
    all.append(parts.map(input => Link { input, reader, role: :value }))
  }

  all + lineage.rows.map(need => Link { input: need.part, reader: rows_of(view), role: need.role })
}

pub fn rows_of(relation: Id) -> Part { Part { relation, column: none } }

pub spec fn is_in(schema: Schema, part: Part) -> Bool {
  relation = schema.relations.get(part.relation) else return false
  at = part.column else return true
  0 <= at < relation.columns.size
}

// The parts that stand for all of a table or a view.
pub fn whole(schema: Schema, relation: Id) -> List<Part> {
  claim result.has(rows_of(relation))
  claim every column in 0..schema.get(relation).columns.size {
    result.has(Part { relation, column })
  }

  claim every part: Part {
    result.has(part) == (part.relation == relation and is_in(schema, part))
  }

  var parts = List.filled_by(schema.get(relation).columns.size, column => Part { relation, column })
  parts.push(rows_of(relation))
  parts
}

pub fn parts_of(schema: Schema, ids: [Id]) -> List<Part> {
  claim every part: Part {
    result.has(part) == (ids.has(part.relation) and is_in(schema, part))
  }

  var parts = List<Part>()
  for id in ids { parts.append(whole(schema, id)) }

  parts
}

// The links by which a change to any of `starts` spreads.
pub fn dependents(all: [Link], starts: [Part]) -> List<Link> {
  // No link is left out, in whatever role, and however many layers up it is.
  claim every link in all {
    if starts.has(link.input) { result.has(link) }
  }

  claim every lower in result {
    every link in all {
      if link.input == lower.reader { result.has(link) }
    }
  }

  // None is listed without a reason.
  claim every link in result {
    all.has(link) and (starts.has(link.input) or any lower in result { lower.reader == link.input })
  }

  affected = spread(all, starts)
  all.filter(link => affected.has(link.input))
}

// The links that lead to any of `ends`, nearest first.
pub fn sources(all: [Link], ends: [Part]) -> List<Link> {
  // No link is left out, in whatever role, and however many layers down it is.
  claim every link in all {
    if ends.has(link.reader) { result.has(link) }
  }

  claim every upper in result {
    every link in all {
      if link.reader == upper.input { result.has(link) }
    }
  }

  // None is listed without a reason.
  claim every link in result {
    all.has(link) and (ends.has(link.reader) or any upper in result { upper.input == link.reader })
  }

  needed = spread_back(all, ends)
  all.filter(link => needed.has(link.reader)).reversed()
}

// The columns of these tables and views that no view needs.
pub fn unused(schema: Schema, ids: [Id]) -> List<Part> {
  claim every part in result { not is_needed(schema, part) }
  claim every id in ids {
    every column in 0..schema.get(id).columns.size {
      result.has(Part { relation: id, column })
        or any link in links(schema) { link.input == Part { relation: id, column } }
    }
  }

  needed = Set.of(links(schema).map(link => link.input))
  ids
    .flat_map(id => whole(schema, id))
    .filter(part => part.column is not none and not needed.has(part))
}

// These parts, and all that they depend on.
pub fn spread_back(all: [Link], ends: [Part]) -> Set<Part> {
  claim every part in ends { result.has(part) }
  claim every link in all {
    if result.has(link.reader) { result.has(link.input) }
  }

  claim every part in result {
    ends.has(part) or any link in all { link.input == part and result.has(link.reader) }
  }

  backward = all.map(turned).reversed()
  spread(backward, ends)
}

fn turned(link: Link) -> Link { Link { ..link, input: link.reader, reader: link.input } }

// Links in dependency order take two passes, the second of which finds nothing new.
fn spread(all: [Link], starts: [Part]) -> Set<Part> {
  claim every part in starts { result.has(part) }
  claim every link in all {
    if result.has(link.input) { result.has(link.reader) }
  }

  claim every part in result {
    starts.has(part) or any link in all { link.reader == part and result.has(link.input) }
  }

  var reached = Set.of(starts)
  loop {
    var has_grown = false
    for at, link in all {
      invariant has_grown or every done in all[..at] {
        if reached.has(done.input) { reached.has(done.reader) }
      }

      if reached.has(link.input) and not reached.has(link.reader) {
        reached.add(link.reader)
        has_grown = true
      }
    }

    if not has_grown { return reached }
  }
}

pub fn label(schema: Schema, part: Part) -> Text {
  relation = schema.get(part.relation)
  column = part.column else return "rows of {relation.label()}"
  "{relation.label()}.{spell(relation.columns[column].name)}"
}
