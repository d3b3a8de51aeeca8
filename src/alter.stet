// Carries out the statements that change the schema, and says what each one affects.
import diff
import ./database { Database }
import ./impact { dependents, label, links, whole }
import ./lineage { Part }
import ./refusal { refuse }
import ./rename { rename_column, rename_relation }
import ./schema { Schema }
import ./statements { Alteration, Target }
import ./tokens { spell }

pub fn alter(edit database: Database, target: Target, alteration: Alteration) -> List<Text> {
  was = database.schema
  relation = was.named(target.name)
  id = relation.id()
  if relation.is_table() != target.is_table {
    fail refuse("{relation.label()} is a {relation.kind()}")
  }

  var steps = List<Text>()
  match alteration {
    :rename(name) => {
      steps.push("rename {relation.kind()} {relation.label()} to {spell(name)}")
      steps.append(effects(was, whole(was, id), "keep"))
      database.rename(rename_relation(was, id, name))
    }
    :rename_column(column, name) => {
      position = relation.position(column)
      part = Part { relation: id, column: position }
      steps.push("rename column {label(was, part)} to {spell(name)}")
      steps.append(effects(was, [part], "keep"))
      database.rename(rename_column(was, id, position, name))
    }
  }

  steps + rewrites(was, database.schema)
}

// A line for each output that depends on these parts, with the first reason that it does.
fn effects(schema: Schema, parts: [Part], verb: Str) -> List<Text> {
  var seen = Set<Part>(), lines = List<Text>()
  for link in dependents(links(schema), parts) {
    if not seen.add(link.reader) { continue }
    lines.push(
      "  {verb} {label(schema, link.reader)} ({link.role.name}: {label(schema, link.input)})"
    )
  }

  lines
}

// Shows the lines that differ in each view whose text has changed.
fn rewrites(was: Schema, now: Schema) -> List<Text> {
  var lines = List<Text>()
  for id, relation in now.relations {
    before = was.get(id).sql() else continue
    after = relation.sql() else continue
    if before == after { continue }
    lines.push("  rewrite {relation.label()}")
    old_lines = before.lines()
    new_lines = after.lines()
    for change in diff.items(old_lines, new_lines) {
      match change {
        :same(_, _) => {}
        :removed(at) => lines.push("    - {old_lines[at]}")
        :added(at) => lines.push("    + {new_lines[at]}")
      }
    }
  }

  lines
}
