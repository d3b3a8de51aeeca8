// Works out all that a removal takes with it, and the schema that's left.
import ./column_split { ColumnSplit, split_by_parts }
import ./cut { cut }
import ./impact { Link, dependents, label, links, needs, rows_of, whole }
import ./lineage { Part, Role }
import ./plan { Id }
import ./resolve { resolve_text }
import ./schema { Definition, Relation, Schema }

// `gone` is what the statement names, and all that depends on it. If a relation's rows are gone, so
// is the relation. `reasons` are the links that it spread by.
pub type Removal { gone: Set<Part>, pub readonly reasons: List<Link> }

// A view that loses its last column goes too, and so do those that take their rows from it.
pub fn Removal.new(schema: Schema, asked: [Part]) -> Removal {
  claim every link in links(schema) {
    if asked.has(link.input) { result.reasons.has(link) }
  }

  // Nothing that stays needs anything that goes.
  claim every part in asked { result.gone.has(part) }
  claim every reader: Part, input: Part {
    if needs(schema, reader, input) and result.gone.has(input) { result.gone.has(reader) }
  }

  // Nothing goes unless it's asked for, reads something that goes, or is left without a column.
  claim every part in result.gone {
    asked.has(part) or has_to_go(schema, links(schema), result.gone, part)
  }

  all = links(schema)
  var gone = Set.of(asked)
  loop {
    invariant every part in asked { gone.has(part) }
    invariant every part in gone { asked.has(part) or has_to_go(schema, all, gone, part) }

    spec before = gone
    reasons = dependents(all, gone.keys())
    gone.extend(reasons.map(link => link.reader))
    prove every link in all {
      if gone.has(link.input) { reasons.has(link) }
    }

    prove every link in all {
      if gone.has(link.input) { gone.has(link.reader) }
    }

    prove every link in reasons { all.has(link) and gone.has(link.input) }
    prove every part in before { gone.has(part) }
    prove every part in before { asked.has(part) or has_to_go(schema, all, gone, part) }
    prove every part in gone { asked.has(part) or has_to_go(schema, all, gone, part) }

    emptied = newly_emptied(schema, gone)
    if emptied.is_empty() { return Removal { gone, reasons } }
    gone.extend(emptied)
  }
}

// For parts that nothing but each other depends on.
pub fn Removal.of_just(parts: [Part]) -> Removal { Removal { gone: Set.of(parts), reasons: [] } }

spec fn has_to_go(schema: Schema, all: [Link], gone: Set<Part>, part: Part) -> Bool {
  is_emptied(schema, gone, part) or any link in all { link.reader == part and gone.has(link.input) }
}

// The rows of each relation that's still there, but has lost all of its columns.
fn newly_emptied(schema: Schema, gone: Set<Part>) -> List<Part> {
  claim every part in result { is_emptied(schema, gone, part) }

  schema.relations.keys()
    .filter(id => {
      not gone.has(rows_of(id))
        and whole(schema, id).all(part => part.column is none or gone.has(part))
    })
    .map(rows_of)
}

spec fn is_emptied(schema: Schema, gone: Set<Part>, part: Part) -> Bool {
  relation = schema.relations.get(part.relation) else return false
  part.column is none and every column in 0..relation.columns.size {
    gone.has(Part { relation: part.relation, column })
  }
}

pub fn Removal.drops(self, relation: Id) -> Bool { @gone.has(rows_of(relation)) }

// The tables and views that go, or lose a column.
pub fn Removal.touched(self) -> Set<Id> { Set.of(@gone.map(part => part.relation)) }

// The definitions that are left, with all that's gone cut out of them.
fn Removal.definitions(self, schema: Schema) -> List<Definition> {
  touched = @touched()
  var left = List<Definition>()
  for id, relation in schema.relations {
    if @drops(id) { continue }
    is_touched = touched.has(id) or relation.reads.any(input => touched.has(input))
    left.push(if is_touched { @trimmed(schema, relation) } else { relation.definition })
  }

  left
}

pub fn Removal.split(self, relation: Relation) -> ColumnSplit { split_by_parts(relation, @gone) }

fn Removal.trimmed(self, schema: Schema, relation: Relation) -> Definition {
  columns = @split(relation)
  sql = relation.sql() else return Definition { ..relation.definition, form: :table(columns.kept) }
  relation.with_sql(cut(sql, resolve_text(sql, schema.headings), @gone, Set.of(columns.gone)))
}

// The schema after the removal. As a check on the rewriting, each view has to have just the columns
// that it should, and each of those, and its rows, have to depend on just what they did.
pub fn Removal.apply(self, schema: Schema) -> Schema {
  now = Schema(@definitions(schema))
  expected =
    links(schema).filter(link => not @gone.has(link.reader) and not @drops(link.reader.relation))
  if by_name(now, links(now)) != by_name(schema, expected)
      or now.relations.any((id, relation) => relation.columns != @split(schema.get(id)).kept) {
    panic("a rewritten view doesn't mean what it did")
  }

  now
}

fn by_name(schema: Schema, all: [Link]) -> Set<(Text, Text, Role)> {
  Set.of(all.map(link => (label(schema, link.reader), label(schema, link.input), link.role)))
}
