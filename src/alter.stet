// Carries out the statements that change the schema, and says what each one affects.
import diff
import ./database { Database }
import ./impact { dependents, is_needed, label, links, whole }
import ./lineage { Part }
import ./refusal { refuse }
import ./removal { Removal }
import ./redefine { add_column, dropped_by, replace_view, with_column_names }
import ./resolve { resolve_text }
import ./rename { rename_column, rename_relation }
import ./schema { Definition, Schema }
import ./statements { Alteration, NewView, Target }
import ./tokens { spell }

pub fn alter(edit database: Database, target: Target, alteration: Alteration) -> List<Text> {
  was = database.schema
  relation = was.named(target.name)
  id = relation.id()
  if relation.is_table() != target.is_table {
    fail refuse("{relation.label()} is a {relation.kind()}")
  }

  var steps = List<Text>()
  match alteration {
    :rename(name) => {
      steps.push("rename {relation.kind()} {relation.label()} to {spell(name)}")
      steps.append(effects(was, whole(was, id), "keep"))

      // allow(slow-guard): comparing every plan is the check that a rename changes no rows.
      database.rename(rename_relation(was, id, name))
    }
    :rename_column(column, name) => {
      position = relation.position(column)
      part = Part { relation: id, column: position }
      steps.push("rename column {label(was, part)} to {spell(name)}")
      steps.append(effects(was, [part], "keep"))

      // allow(slow-guard): comparing every plan is the check that a rename changes no rows.
      database.rename(rename_column(was, id, position, name))
    }
    :add_column(column) => {
      steps.push("add column {relation.label()}.{spell(column.name)}")
      database.reshape(add_column(was, id, column))
      database.edit_rows(id, rows => for edit row in rows { row.push(:null) })
    }
    :drop(cascades) => {
      steps.push("drop {relation.kind()} {relation.label()}")
      steps.append(remove(edit database, relation.label(), whole(was, id), cascades))
    }
    :drop_column(column, cascades) => {
      position = relation.position(column)
      part = Part { relation: id, column: position }
      if relation.columns.size == 1 { fail refuse("{label(was, part)} is the only column") }
      steps.push("drop column {label(was, part)}")
      steps.append(remove(edit database, label(was, part), [part], cascades))
      if relation.is_table() {
        database.edit_rows(id, rows => for edit row in rows { _ = row.remove(position) })
      }
    }
  }

  steps + rewrites(was, database.schema)
}

pub fn define_view(edit database: Database, view: NewView, note: Str) -> List<Text> {
  var sql = view.sql
  if view.columns is some(names) {
    sql = with_column_names(database.schema, spell(view.name), sql, names.map(name => name.text))
  }

  if view.may_replace and database.schema.headings.has(view.name) {
    return redefine(edit database, view, sql, note)
  }

  id = database.create(view.name, note, :view(sql, view.is_stored))
  created = database.schema.get(id)
  ["create {created.kind()} {created.label()}"]
}

fn redefine(edit database: Database, view: NewView, sql: Str, note: Str) -> List<Text> {
  relation = database.schema.named(view.name)
  if relation.is_table() { fail refuse("{relation.label()} is a table") }
  definition = Definition {
    ..relation.definition,
    note: if note.is_empty() { relation.definition.note } else { note },
    form: :view(sql, view.is_stored),
  }

  if definition == relation.definition {
    return ["keep {relation.kind()} {relation.label()} as it is"]
  }

  was = database.schema
  id = definition.id
  resolved = resolve_text(sql, was.headings)
  needs = effects(was, dropped_by(was, id, resolved.columns), "break")
  if not needs.is_empty() {
    fail refuse("a column that's left out is still needed. This would\n{needs.join("\n")}")
  }

  database.redefine(id, replace_view(was, definition, resolved))
  var steps: List<Text> = ["replace {was.get(id).kind()} {spell(view.name)}"]
  steps.append(effects(was, whole(was, id), "may change"))
  steps + rewrites(was, database.schema)
}

fn remove(edit database: Database, name: Str, parts: [Part], cascades: Bool) -> List<Text> {
  // Without CASCADE, a removal only goes ahead if no view needs what it names, or has a link to it.
  claim if succeeds and not cascades {
    every part in parts { not is_needed(old database.schema, part) }
  }

  claim if succeeds and not cascades {
    every link in links(old database.schema) { not parts.has(link.input) }
  }

  removal = Removal(database.schema, parts)
  lines = losses(database.schema, removal)
  if not cascades and not removal.losses.is_empty() {
    fail refuse("{name} is still needed. With CASCADE, this would\n{lines.join("\n")}")
  }

  database.reshape(removal.apply(database.schema))
  lines
}

// A line for each view that goes, and for each column that goes from a view that stays. Where a
// view's rows depend on what's removed, that's the reason given.
fn losses(schema: Schema, removal: Removal) -> List<Text> {
  var lines = Map<Part, Text>()
  for link in removal.losses {
    view = schema.get(link.reader.relation)
    is_dropped = removal.drops(view.id())
    part = if is_dropped { impact.rows_of(view.id()) } else { link.reader }
    lost = if is_dropped { "{view.kind()} {view.label()}" } else { "column {label(schema, part)}" }
    if not lines.has(part) or link.role != :value {
      lines[part] = "  drop {lost} {reason(schema, link)}"
    }
  }

  lines.values()
}

fn reason(schema: Schema, link: impact.Link) -> Text {
  "({link.role.name}: {label(schema, link.input)})"
}

// A line for each output that depends on these parts, with the first reason that it does.
fn effects(schema: Schema, parts: [Part], verb: Str) -> List<Text> {
  var seen = Set<Part>(), lines = List<Text>()
  for link in dependents(links(schema), parts) {
    if not seen.add(link.reader) { continue }
    lines.push("  {verb} {label(schema, link.reader)} {reason(schema, link)}")
  }

  lines
}

// Shows the lines that differ in each view whose text has changed.
fn rewrites(was: Schema, now: Schema) -> List<Text> {
  var lines = List<Text>()
  for id, relation in now.relations {
    before = was.get(id).sql() else continue
    after = relation.sql() else continue
    if before == after { continue }
    lines.push("  rewrite {relation.label()}")
    old_lines = before.lines()
    new_lines = after.lines()
    for change in diff.items(old_lines, new_lines) {
      match change {
        :same(_, _) => {}
        :removed(at) => lines.push("    - {old_lines[at]}")
        :added(at) => lines.push("    + {new_lines[at]}")
      }
    }
  }

  lines
}
