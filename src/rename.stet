// Renames a table, a view or a column, and rewrites the views that read it.
//
// A view keeps the names of its own columns, but for one that follows a CASCADE. So it only needs a
// new text if something that it reads directly has changed.
import ./cascade { Cascade }
import ./impact { is_in, parts_of }
import ./lineage { Part }
import ./plan { Id }
import ./refusal { refuse }
import ./resolve { Heading, resolve_text }
import ./respell { Goal, respell }
import ./schema { Definition, Relation, Schema }

pub fn rename_relation(schema: Schema, id: Id, name: Str) -> Schema {
  schema.check_free(name)
  relation = schema.get(id)
  renamed = Definition { ..relation.definition, name }
  Schema(with_readers_following(schema, renamed, Heading { id, columns: relation.columns }))
}

pub fn rename_column(
  schema: Schema,
  id: Id,
  position: Int,
  name: Str,
  cascade: Cascade?,
) -> Schema {
  relation = schema.get(id)
  relation.check_free(name)
  var columns = copy relation.columns, renamed = copy relation.definition
  columns[position].name = name
  match edit renamed.form {
    :table(declared) => declared = copy columns
    :view(sql, _) => {
      goal = Goal {
        headings: schema.headings,
        changed: [],
        outputs: columns.map(column => column.name),
        cascade,
      }

      sql = respelled(relation.label(), sql, schema.headings, goal)
    }
  }

  Schema(with_readers_following(schema, renamed, Heading { id, columns }, cascade))
}

// The columns of `was` that have another name in `now`.
pub fn renamed_columns(was: Schema, now: Schema) -> Set<Part> {
  claim every part: Part {
    result.has(part) == (is_in(was, part) and name_in(was, part) != name_in(now, part))
  }

  ids = was.relations.keys().filter(id => was.get(id).columns != now.get(id).columns)
  Set.of(parts_of(was, ids).filter(part => {
    part.column is some(at)
      and was.get(part.relation).columns[at].name != now.get(part.relation).columns[at].name
  }))
}

spec fn name_in(schema: Schema, part: Part) -> Text? {
  relation = try schema.relations.get(part.relation)
  relation.columns.get(try part.column)?.name
}

// Returns every definition, with `changed` in place of the one that has its id, and its readers
// rewritten to mean what they did once it has this heading. A cascade renames its columns too.
pub fn with_readers_following(
  schema: Schema,
  changed: Definition,
  heading: Heading,
  cascade: Cascade? = none,
) -> List<Definition> {
  var headings = copy schema.headings
  _ = headings.swap_remove(schema.get(changed.id).definition.name)
  headings[changed.name] = heading
  var names = Map.of_pairs([(changed.id, changed.name)])
  if cascade is some(carried) {
    for id, position in carried.columns {
      name = schema.get(id).definition.name
      edit follower = headings.get(name) else panic("each relation has a heading")
      follower.columns[position].name = carried.new_name
      names[id] = name
    }
  }

  schema.relations.map((id, relation) => {
    if id == changed.id { return changed }
    sql = relation.sql() else return relation.definition
    inputs = relation.reads.filter_map(input => copy names.get(input))
    if inputs.is_empty() { return relation.definition }
    own = headings.get(relation.definition.name) else panic("each relation has a heading")
    goal = Goal {
      headings,
      changed: inputs,
      outputs: own.columns.map(column => column.name),
      cascade,
    }

    relation.with_sql(respelled(relation.label(), sql, schema.headings, goal))
  })
}

// `before` are the headings that `sql` was written for.
pub fn respelled(view: Str, sql: Str, before: resolve.Headings, goal: Goal) -> Text {
  refusal = refuse("{view} can't be rewritten to keep its meaning")
  text = respell(sql, resolve_text(sql, before), goal) catch _ { fail refusal }
  text else fail refusal
}
