// Changes a relation's columns, without letting the change leak into the views that read it.
import ./column_split { split_by_names }
import ./cut { cut }
import ./edits
import ./lineage { Part }
import ./respell { Goal }
import ./plan { Id }
import ./refusal { refuse }
import ./rename { respelled, with_readers_following }
import ./resolve { Heading, Headings, resolve_text }
import ./schema { Definition, Relation, Schema }
import ./values { Column }

// No view gains the column, so each wildcard over the table is spelled out.
pub fn add_column(schema: Schema, id: Id, column: Column) -> Schema {
  table = schema.get(id)
  if not table.is_table() {
    fail refuse("to add a column to a view, use CREATE OR REPLACE")
  }

  table.check_free(column.name)
  columns = table.columns + [column]
  heading = Heading { id, columns, slots: List.filled_by(columns.size, at => at) }
  Schema(
    with_readers_following(
      schema,
      Definition { ..table.definition, form: :table(columns) },
      heading,
    )
  )
}

// The text of a new view, with the names from `CREATE VIEW v (a, b)` written into it as aliases.
pub fn with_column_names(schema: Schema, view: Str, sql: Str, names: [Text]) -> Text {
  query = resolve_text(sql, schema.headings)
  width = query.columns.size
  if width != names.size {
    fail refuse("{view} has {width.with_noun("column", "columns")}, not {names.size}")
  }

  // `show` prints no list, so a nameless output needs an alias even if it's to keep its name.
  items = query.outline.blocks[query.plan.naming_select(query.plan.root())].items
  text = edits.apply(sql, items.filter_map(item => item.missing_alias()))
  respelled(view, text, schema.headings, Goal {
    headings: schema.headings,
    changed: [],
    outputs: names,
  })
}

// The views that have been given new columns, for their readers to follow.
//
// A reader first stops naming the columns that are `gone`, so that it's written for `trimmed`, and
// then follows the others to their places in `moved`. They keep their old types for that, so that
// a clash is reported as what it is.
pub type Replacements {
  pub readonly names: Map<Id, Text> = Map(),
  pub readonly gone: Set<Part> = Set(),
  trimmed: Headings,
  moved: Headings,
}

pub fn Replacements.new(was: Schema) -> Replacements {
  Replacements { trimmed: was.headings, moved: was.headings }
}

pub fn Replacements.add(edit self, view: Relation, columns: [Column]) {
  name = view.definition.name
  split = split_by_names(view, columns)
  @names[view.id()] = name
  @gone.extend(split.gone_parts())
  @trimmed[name] = Heading { id: view.id(), columns: split.kept }
  @moved[name] = moved_heading(view.id(), split.kept, columns)
}

// A view of the old schema, rewritten to mean what it did. It mustn't need a column that's gone,
// but for its own columns that are gone too.
pub fn Replacements.followed_by(self, was: Schema, view: Relation) -> Definition {
  changed = view.reads.filter_map(input => copy @names.get(input))
  if changed.is_empty() { return view.definition }
  sql = view.sql() else panic("only a view reads anything")
  text = cut(sql, resolve_text(sql, was.headings), @gone, Set())
  kept = @trimmed.get(view.definition.name) else panic("the view is in the old schema")
  goal = Goal { headings: @moved, changed, outputs: kept.columns.map(column => column.name) }
  view.with_sql(respelled(view.label(), text, @trimmed, goal))
}

fn moved_heading(id: Id, kept: [Column], columns: [Column]) -> Heading {
  if kept.map(column => column.name) == columns.map(column => column.name) {
    return Heading { id, columns: kept }
  }

  var heading = Heading { id, columns: [] }, slots = List<Int>()
  for at, column in columns {
    slot = kept.find_where(before => before.name == column.name) else kept.size + at
    heading.columns.push(kept.get(slot) else column)
    slots.push(slot)
  }

  Heading { ..heading, slots }
}
