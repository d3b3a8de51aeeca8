// Runs a script on a database, and reports each step. If it fails, the database is thrown away.
import ./alter { alter, define_view }
import ./database { Database }
import ./modify
import ./refusal { Refusal, refuse_at }
import ./statements { NewView, Statement, parse_script }
import ./tokens { Span, spell }

pub fn run(edit database: Database, sql: Str) -> List<Text> {
  var steps = List<Text>()
  for statement in parse_script(sql) { steps.append(perform(edit database, statement)) }
  steps
}

// A refusal that has no place of its own is put at the start of the statement.
fn perform(edit database: Database, statement: Statement) -> List<Text> {
  steps_of(edit database, statement) catch Refusal(problem) {
    fail Refusal { ..problem, at: problem.at else statement.start }
  }
}

fn steps_of(edit database: Database, statement: Statement) -> List<Text> {
  span = Span { start: statement.start, end: statement.start }
  match statement.action {
    :create_table(name, columns) => {
      _ = database.create(name, statement.note, :table(columns)) catch Refusal(problem) {
        fail refuse_at(statement.start, problem.message)
      }

      ["create table {spell(name)}"]
    }
    :create_view(view) => define_view(edit database, view, statement.note) catch Refusal(problem) {
      fail Refusal { ..problem, at: problem.at.map(at => view.sql_start + at) }
    }
    :alter(target, alteration) => alter(edit database, target, alteration)
    :insert(table, columns, rows) => {
      count = modify.insert(edit database, table, columns, rows)
      ["insert {rows_text(count)} into {spell(table)}"]
    }
    :update(table, assignments, filter) => {
      count = modify.update(edit database, table, assignments, filter, span)
      ["update {rows_text(count)} of {spell(table)}"]
    }
    :delete(table, filter) => {
      count = modify.delete(edit database, table, filter, span)
      ["delete {rows_text(count)} from {spell(table)}"]
    }
  }
}

pub fn rows_text(count: Int) -> Text { count.with_noun("row", "rows") }
