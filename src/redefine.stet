// Changes a relation's columns, without letting the change leak into the views that read it.
import ./cut { cut }
import ./lineage { Part }
import ./respell { Goal }
import ./plan { Id }
import ./refusal { refuse }
import ./rename { respelled, with_readers_following }
import ./resolve { Heading, resolve_text }
import ./schema { Definition, Schema }
import ./values { Column }

// No view gains the column, so each wildcard over the table is spelled out.
pub fn add_column(schema: Schema, id: Id, column: Column) -> Schema {
  table = schema.get(id)
  if not table.is_table() {
    fail refuse("to add a column to a view, use CREATE OR REPLACE")
  }

  table.check_free(column.name)
  columns = table.columns + [column]
  heading = Heading { id, columns, slots: List.filled_by(columns.size, at => at) }
  Schema(
    with_readers_following(
      schema,
      Definition { ..table.definition, form: :table(columns) },
      heading,
    )
  )
}

// The text of a new view, with the names from `CREATE VIEW v (a, b)` written into it as aliases.
pub fn with_column_names(schema: Schema, view: Str, sql: Str, names: [Text]) -> Text {
  width = resolve_text(sql, schema.headings).columns.size
  if width != names.size {
    fail refuse("{view} has {width.with_noun("column", "columns")}, not {names.size}")
  }

  respelled(view, sql, schema.headings, Goal {
    headings: schema.headings,
    changed: [],
    outputs: names,
  })
}

// The columns of a view that it won't have once it has these instead. They're matched by name.
pub fn dropped_by(schema: Schema, id: Id, columns: [Column]) -> List<Part> {
  var parts = List<Part>()
  for column, before in schema.get(id).columns {
    if not columns.any(now => now.name == before.name) { parts.push(Part { relation: id, column }) }
  }

  parts
}

// Gives a view a new definition, which resolved to `now`. No view may need a column that it drops.
pub fn replace_view(schema: Schema, view: Definition, now: resolve.Resolved) -> Schema {
  downstream = schema.downstream(view.id)
  if now.plan.reads().any(input => downstream.has(input)) {
    fail refuse("{schema.get(view.id).label()} would depend on itself")
  }

  // Each reader first stops naming the dropped columns, and then follows the others to their new
  // places. They keep their old types for that, so that a clash is reported as what it is.
  gone = Set.of(dropped_by(schema, view.id, now.columns))
  kept = schema.get(view.id).columns
    .filter(before => now.columns.any(column => column.name == before.name))
  var before = copy schema.headings, after = copy schema.headings
  before[view.name] = Heading { id: view.id, columns: kept }
  after[view.name] = moved_heading(view.id, kept, now.columns)

  definitions = schema.relations.map((id, relation) => {
    if id == view.id { return view }
    sql = relation.sql() else return relation.definition
    if not relation.reads.has(view.id) { return relation.definition }
    trimmed = cut(sql, resolve_text(sql, schema.headings), gone, Set())
    goal = Goal {
      headings: after,
      changed: [view.name],
      outputs: relation.columns.map(column => column.name),
    }

    relation.with_sql(respelled(relation.label(), trimmed, before, goal))
  })

  // The view may now read one that was defined after it.
  Schema(definitions.sorted_by(definition => downstream.has(definition.id)))
}

fn moved_heading(id: Id, kept: [Column], columns: [Column]) -> Heading {
  if kept.map(column => column.name) == columns.map(column => column.name) {
    return Heading { id, columns: kept }
  }

  var heading = Heading { id, columns: [] }, slots = List<Int>()
  for at, column in columns {
    slot = kept.find_where(before => before.name == column.name) else kept.size + at
    heading.columns.push(kept.get(slot) else column)
    slots.push(slot)
  }

  Heading { ..heading, slots }
}
