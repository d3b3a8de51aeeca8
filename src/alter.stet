// Carries out ALTER, DROP and PRUNE, and says what each one affects.
import ./cascade { Cascade }
import ./database { Database }
import ./dead { dead_lines, dead_parts }
import ./impact { dependents, is_needed, label, links, whole }
import ./lineage { Part }
import ./published { broken_by, keeps_published, protect }
import ./refusal { refuse }
import ./removal { Removal }
import ./redefine { add_column }
import ./rename { rename_column, rename_relation, renamed_columns }
import ./report { effect_lines, reason, rewrite_lines }
import ./schema { Schema }
import ./statements { Alteration, Extent, Target }
import ./tokens { spell }

pub fn alter(edit database: Database, target: Target, alteration: Alteration) -> List<Text> {
  claim if succeeds { keeps_published(old database.schema, database.schema) }

  was = database.schema
  relation = was.named(target.name)
  id = relation.id()
  if relation.is_table() != target.is_table {
    fail refuse("{relation.label()} is a {relation.kind()}")
  }

  var steps = List<Text>()
  match alteration {
    :rename(name) => {
      protect(was, [id])
      steps.push("rename {relation.kind()} {relation.label()} to {spell(name)}")
      steps.append(effects(was, whole(was, id), renamed: Set()))

      // allow(slow-guard): comparing every plan is the check that a rename changes no rows.
      database.rename(rename_relation(was, id, name))
    }
    :rename_column(column, name, cascades) => {
      position = relation.position(column)
      part = Part { relation: id, column: position }
      cascade: Cascade? = if cascades { Cascade(was, id, position, name) } else { none }
      protect(was, cascade?.columns.keys() else [id])
      steps.push("rename column {label(was, part)} to {spell(name)}")

      // allow(slow-guard): comparing every plan is the check that a rename changes no rows.
      database.rename(rename_column(was, id, position, name, cascade))
      steps.append(effects(was, [part], renamed_columns(was, database.schema)))
    }
    :add_column(column) => {
      steps.push("add column {relation.label()}.{spell(column.name)}")
      database.reshape(add_column(was, id, column))
      database.edit_rows(id, rows => for edit row in rows { row.push(:null) })
    }
    :drop(cascades) => {
      steps.push("drop {relation.kind()} {relation.label()}")
      steps.append(remove(edit database, relation.label(), whole(was, id), cascades))
    }
    :drop_column(column, cascades) => {
      position = relation.position(column)
      part = Part { relation: id, column: position }
      if relation.columns.size == 1 {
        protect(was, Removal(was, [part]).touched().keys())
        fail refuse("{label(was, part)} is the only column")
      }

      steps.push("drop column {label(was, part)}")
      steps.append(remove(edit database, label(was, part), [part], cascades))
    }
  }

  // The refusals above come early, to have the first word. This one covers every alteration.
  protect(was, broken_by(was, database.schema))
  steps + rewrites(was, database.schema)
}

fn remove(edit database: Database, name: Str, parts: [Part], cascades: Bool) -> List<Text> {
  // Without CASCADE, a removal only goes ahead if no view needs what it names, or has a link to it.
  claim if succeeds and not cascades {
    every part in parts { not is_needed(old database.schema, part) }
  }

  claim if succeeds and not cascades {
    every link in links(old database.schema) { not parts.has(link.input) }
  }

  removal = Removal(database.schema, parts)
  protect(database.schema, removal.touched().keys())
  lines = removal_lines(database.schema, removal)
  if not cascades and not removal.reasons.is_empty() {
    fail refuse("{name} is still needed. With CASCADE, this would\n{lines.join("\n")}")
  }

  carry_out(edit database, removal)
  lines
}

// Carries out PRUNE, which removes what's dead.
pub fn prune(edit database: Database, extent: Extent) -> List<Text> {
  claim if succeeds { keeps_published(old database.schema, database.schema) }

  was = database.schema
  parts = dead_parts(was).filter(part => extent == :all or not was.get(part.relation).is_table())
  carry_out(edit database, Removal.of_just(parts))
  protect(was, broken_by(was, database.schema))

  var steps: List<Text> = ["prune {extent.name}"]
  steps.append(dead_lines(was, parts).map(line => "  drop {line}"))
  steps + rewrites(was, database.schema)
}

// Installs the schema that's left, and takes the columns that are gone out of each table's rows.
fn carry_out(edit database: Database, removal: Removal) {
  tables = removal.touched()
    .keys()
    .filter(id => database.schema.get(id).is_table() and not removal.drops(id))
    .map(id => (id, removal.split(database.schema.get(id)).gone))
  database.reshape(removal.apply(database.schema))
  for (id, positions) in tables {
    database.edit_rows(
      id,
      rows => for edit row in rows {
        for _, position in reverse positions { _ = row.remove(position) }
      },
    )
  }
}

// A line for each view that goes, and for each column that goes from a view that stays. Where a
// view's rows depend on what's removed, that's the reason given.
fn removal_lines(schema: Schema, removal: Removal) -> List<Text> {
  var lines = Map<Part, Text>()
  for link in removal.reasons {
    view = schema.get(link.reader.relation)
    is_dropped = removal.drops(view.id())
    part = if is_dropped { impact.rows_of(view.id()) } else { link.reader }
    what = if is_dropped { "{view.kind()} {view.label()}" } else { "column {label(schema, part)}" }
    if not lines.has(part) or link.role != :value {
      lines[part] = "  drop {what} {reason(schema, link)}"
    }
  }

  lines.values()
}

fn effects(schema: Schema, parts: [Part], renamed: Set<Part>) -> List<Text> {
  found = dependents(links(schema), parts)
  effect_lines(schema, found, output => if renamed.has(output) { "rename" } else { "keep" })
}

fn rewrites(was: Schema, now: Schema) -> List<Text> {
  var lines = List<Text>()
  for id, relation in now.relations {
    lines.append(rewrite_lines(was.get(id).definition, relation.definition))
  }

  lines
}
