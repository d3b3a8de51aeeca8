// Runs a script on a database, and reports each step. If it fails, the database is thrown away.
import ./alter { alter, prune }
import ./create { Run, create_all }
import ./database { Database }
import ./modify
import ./published { keeps_published }
import ./refusal { Refusal }
import ./report { rows_text }
import ./statements { Statement, parse_script }
import ./tokens { Span, spell }

pub fn run(edit database: Database, sql: Str) -> List<Text> {
  run_statements(edit database, parse_script(sql, :strict))
}

// A run of CREATE statements ends at any other statement, or at a name that it has already defined.
pub fn run_statements(edit database: Database, statements: [Statement]) -> List<Text> {
  claim if succeeds and not statements.any(unpublishes) {
    keeps_published(old database.schema, database.schema)
  }

  var steps = List<Text>(), at = 0
  while at < statements.size {
    var creates = Run()
    for statement in statements[at..] {
      name = created_name(statement) else break
      if creates.has(name) { break }
      creates[name] = statement
    }

    if creates.is_empty() {
      steps.append(perform(edit database, statements[at]))
      at += 1
    } else {
      steps.append(create_all(edit database, creates))
      at += creates.size
    }
  }

  steps
}

spec fn unpublishes(statement: Statement) -> Bool { statement.action is :publish(_, false) }

fn created_name(statement: Statement) -> Str? {
  match statement.action {
    :create_table(name, _) => name
    :create_view(view) => view.name
    else => none
  }
}

// A refusal that has no place of its own is put at the start of the statement.
fn perform(edit database: Database, statement: Statement) -> List<Text> {
  claim if succeeds and not unpublishes(statement) {
    keeps_published(old database.schema, database.schema)
  }

  steps_of(edit database, statement) catch Refusal(problem) {
    fail Refusal { ..problem, at: problem.at else statement.start }
  }
}

fn steps_of(edit database: Database, statement: Statement) -> List<Text> {
  span = Span { start: statement.start, end: statement.start }
  match statement.action {
    :create_table(_, _) | :create_view(_) => panic("these are carried out in runs")
    :alter(target, alteration) => alter(edit database, target, alteration)
    :publish(name, is_published) => {
      database.set_published(database.schema.named(name).id(), is_published)
      verb = if is_published { "publish" } else { "unpublish" }
      ["{verb} {database.schema.named(name).kind()} {spell(name)}"]
    }
    :prune(extent) => prune(edit database, extent)
    :insert(table, columns, rows) => {
      count = modify.insert(edit database, table, columns, rows)
      ["insert {rows_text(count)} into {spell(table)}"]
    }
    :update(table, assignments, filter) => {
      count = modify.update(edit database, table, assignments, filter, span)
      ["update {rows_text(count)} of {spell(table)}"]
    }
    :delete(table, filter) => {
      count = modify.delete(edit database, table, filter, span)
      ["delete {rows_text(count)} from {spell(table)}"]
    }
  }
}
