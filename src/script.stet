// Runs a script on a database, and reports each step. If it fails, the database is thrown away.
import ./alter { alter, define_view }
import ./database { Database }
import ./modify
import ./refusal { Refusal, refuse_at }
import ./resolve { resolve_text }
import ./statements { NewView, Statement, parse_script }
import ./tokens { Span, spell }

// A view that reads a name which isn't defined yet, and the refusal that it gets if it never is.
type Waiting { statement: Int, missing: Text, refusal: Refusal }

pub fn run(edit database: Database, sql: Str) -> List<Text> {
  run_statements(edit database, parse_script(sql))
}

// In a run of CREATE statements, a view can come before what it reads, as when files are joined.
pub fn run_statements(edit database: Database, statements: [Statement]) -> List<Text> {
  var steps = List<Text>(), waiting = Map<Text, Waiting>()
  for at, next in statements {
    // Nothing else may overtake a view that's waiting, not even another definition of it.
    if created_name(next).map(name => waiting.has(name)) else true { check_none(waiting) }

    var ready: List<Int> = [at]
    while ready.pop() is some(index) {
      statement = statements[index]
      if created_name(statement) is some(own) { waiting.retain((name, _) => name != own) }
      done = perform(edit database, statement, waiting) catch Refusal(refusal) {
        :create_view(view) = statement.action else fail refusal
        missing = refusal.missing else fail refusal
        waiting[view.name] = Waiting { statement: index, missing, refusal }
        continue
      }

      steps.append(done)
      name = created_name(statement) else continue
      ready.append(
        waiting
          .filter_map((_, view) => if view.missing == name { view.statement } else { none })
          .reversed()
      )
    }
  }

  check_none(waiting)
  steps
}

fn created_name(statement: Statement) -> Str? {
  match statement.action {
    :create_table(name, _) => name
    :create_view(view) => view.name
    else => none
  }
}

// Blames a view that waits for something other than another such view, if there is one.
fn check_none(waiting: Map<Text, Waiting>) {
  for _, view in waiting {
    if not waiting.has(view.missing) { fail view.refusal }
  }

  for name, view in waiting {
    fail Refusal {
      message: "{spell(name)} is built on views that depend on each other",
      at: view.refusal.at,
    }
  }
}

// A refusal that has no place of its own is put at the start of the statement.
fn perform(
  edit database: Database,
  statement: Statement,
  waiting: Map<Text, Waiting>,
) -> List<Text> {
  steps_of(edit database, statement, waiting) catch Refusal(problem) {
    fail Refusal { ..problem, at: problem.at else statement.start }
  }
}

// The old definition of a view whose replacement is waiting counts as missing.
fn check_not_overtaking(database: Database, view: NewView, waiting: Map<Text, Waiting>) {
  if not waiting.any((name, _) => database.schema.headings.has(name)) { return }
  var settled = copy database.schema.headings
  settled.retain((name, _) => not waiting.has(name))
  _ = resolve_text(view.sql, settled)
}

fn steps_of(
  edit database: Database,
  statement: Statement,
  waiting: Map<Text, Waiting>,
) -> List<Text> {
  span = Span { start: statement.start, end: statement.start }
  match statement.action {
    :create_table(name, columns) => {
      _ = database.create(name, statement.note, :table(columns)) catch Refusal(problem) {
        fail refuse_at(statement.start, problem.message)
      }

      ["create table {spell(name)}"]
    }
    :create_view(view) => {
      check_not_overtaking(database, view, waiting)
      define_view(edit database, view, statement.note)
    } catch Refusal(problem) {
      fail Refusal { ..problem, at: problem.at.map(at => view.sql_start + at) }
    }
    :alter(target, alteration) => alter(edit database, target, alteration)
    :insert(table, columns, rows) => {
      count = modify.insert(edit database, table, columns, rows)
      ["insert {rows_text(count)} into {spell(table)}"]
    }
    :update(table, assignments, filter) => {
      count = modify.update(edit database, table, assignments, filter, span)
      ["update {rows_text(count)} of {spell(table)}"]
    }
    :delete(table, filter) => {
      count = modify.delete(edit database, table, filter, span)
      ["delete {rows_text(count)} from {spell(table)}"]
    }
  }
}

pub fn rows_text(count: Int) -> Text { count.with_noun("row", "rows") }
