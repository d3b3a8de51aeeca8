// Finds and protects the tables and views that are published.
import ./impact { whole }
import ./lineage { Part }
import ./plan { Id }
import ./refusal { refuse }
import ./schema { Relation, Schema }

// The rows and the columns of all that's published. With none, everything would look dead.
pub fn outputs(schema: Schema) -> List<Part> {
  ids = schema.relations.keys().filter(id => schema.get(id).definition.is_published)
  if ids.is_empty() {
    fail refuse("nothing is published. To say what people read, use PUBLISH")
  }

  ids.flat_map(id => whole(schema, id))
}

// Refuses a change that breaks these tables and views, if any of them is published.
pub fn protect(schema: Schema, broken: [Id]) {
  ids = broken.filter(id => schema.get(id).definition.is_published)
  if ids.is_empty() { return }
  names = schema.by_name(ids).map(id => "{schema.get(id).kind()} {schema.get(id).label()}")
  fail refuse(
    "what's published has to keep its name and its columns, and this would break {names.join(", ")}"
  )
}

// The tables and views that are gone, or that a query which was written for `was` can't rely on.
pub fn broken_by(was: Schema, now: Schema) -> List<Id> {
  was.relations.keys().filter(id => {
    not (now.relations.get(id) is some(after) and stands_in_for(after, was.get(id)))
  })
}

fn stands_in_for(after: Relation, before: Relation) -> Bool {
  after.definition.name == before.definition.name
    and after.definition.is_published == before.definition.is_published
    and after.columns.first_items(before.columns.size) == before.columns
}
