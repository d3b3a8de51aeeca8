// Finds and protects the tables and views that are published.
import ./impact { is_in, parts_of }
import ./lineage { Part }
import ./plan { Id }
import ./refusal { refuse }
import ./schema { Relation, Schema }

// Whether all that was published still is, with its name, and each column's name, place and type.
pub spec fn keeps_published(was: Schema, now: Schema) -> Bool {
  every id, before in was.relations {
    if before.definition.is_published {
      now.relations.get(id) is some(after)
        and after.definition.is_published
        and after.definition.name == before.definition.name
        and every at, column in before.columns { after.columns.get(at) == column }
    }
  }
}

// Whether this is the rows or a column of something that's published.
pub spec fn is_output(schema: Schema, part: Part) -> Bool {
  is_in(schema, part) and schema.relations.get(part.relation)?.definition.is_published == true
}

// The rows and the columns of all that's published. With none, everything would look dead.
pub fn outputs(schema: Schema) -> List<Part> {
  claim succeeds == any _, relation in schema.relations { relation.definition.is_published }
  claim if succeeds {
    every part: Part { result.has(part) == is_output(schema, part) }
  }

  ids = schema.relations.keys().filter(id => schema.get(id).definition.is_published)
  if ids.is_empty() {
    fail refuse("nothing is published. To say what people read, use PUBLISH")
  }

  parts_of(schema, ids)
}

// Refuses a change that breaks these tables and views, if any of them is published.
pub fn protect(schema: Schema, broken: [Id]) {
  claim fails == any id in broken { schema.get(id).definition.is_published }

  ids = broken.filter(id => schema.get(id).definition.is_published)
  if ids.is_empty() { return }
  names = schema.by_name(ids).map(id => "{schema.get(id).kind()} {schema.get(id).label()}")
  fail refuse(
    "what's published has to keep its name and its columns, and this would break {names.join(", ")}"
  )
}

// The tables and views that are gone, or that a query which was written for `was` can't rely on.
pub fn broken_by(was: Schema, now: Schema) -> List<Id> {
  claim keeps_published(was, now) or any id in result { was.get(id).definition.is_published }

  was.relations.keys().filter(id => {
    not (now.relations.get(id) is some(after) and stands_in_for(after, was.get(id)))
  })
}

fn stands_in_for(after: Relation, before: Relation) -> Bool {
  after.definition.name == before.definition.name
    and after.definition.is_published == before.definition.is_published
    and after.columns.first_items(before.columns.size) == before.columns
}
