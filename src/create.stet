// Carries out a run of CREATE statements, which take effect together.
//
// Each name is defined after all that it reads. There's little more to a run that only adds names,
// so these parts are mostly for one that replaces a view:
// - create_build.stet rebuilds the schema around each replacement, and fails at a fault.
// - create_blame.stet picks the statement that a refusal points to.
// - create_damage.stet goes on after a fault, to find all that's published that would break.
// - create_report.stet writes the report.
part create_blame, create_build, create_damage, create_report

import graph
import ./column_split { split_by_names, split_by_parts }
import ./database { Database }
import ./impact { Link, dependents, links, rows_of, whole }
import ./lineage { Part }
import ./plan { Id }
import ./published { broken_by, keeps_published, protect }
import ./redefine { Replacements, with_column_names }
import ./refusal { Refusal, refuse, refuse_at }
import ./report { effect_lines, rewrite_lines }
import ./run_order { Reads, definition_order, reads_of }
import ./schema { Definition, Form, Relation, Schema }
import ./statements { NewView, Statement }
import ./syntax { Name }
import ./tokens { spell }
import ./values { Column }

// The statements of a run, by the name that each defines.
pub type Run = Map<Text, Statement>

pub fn create_all(edit database: Database, run: Run) -> List<Text> {
  claim if succeeds { keeps_published(old database.schema, database.schema) }

  var reads = Reads()
  for name, statement in run {
    check_name(database.schema, name, statement)
    reads[name] = names_read(statement).map(input => input.text)
  }

  if run.any((name, _) => database.schema.headings.has(name)) {
    create_and_replace(edit database, run, reads)
  } else {
    create_new(edit database, run, reads)
  }
}

// This can't harm what's there, so it's spared the time to copy and trace the old schema.
fn create_new(edit database: Database, run: Run, reads: Reads) -> List<Text> {
  claim keeps_published(old database.schema, database.schema)
  claim if succeeds { define_new never failed and blame_cycle returned none }

  order = definition_order(database.schema, reads)
  for name in order { define_new(edit database, statement_of(run, name)) }

  if blame_cycle(database.schema, run, reads, order) is some(refusal) { fail refusal }
  order.map(name => creation_line(database.schema.named(name)))
}

fn create_and_replace(edit database: Database, run: Run, reads: Reads) -> List<Text> {
  claim if succeeds { keeps_published(old database.schema, database.schema) }
  claim if succeeds { Builder.take_turn never failed and blame_cycle returned none }

  was = copy database.schema
  order = definition_order(was, reads)
  var builder = Builder(run, was)
  for at, name in order {
    builder.take_turn(edit database, name) catch Fault(fault) {
      refusal = builder.blame(database.schema, name, fault)
      unjudged = carry_on(edit builder, edit database, reads, order[at..], fault)
      fail with_damage(refusal, was, database.schema, Set.of(order).difference(unjudged))
    }
  }

  if blame_cycle(was, run, reads, order) is some(refusal) {
    fail with_damage(refusal, was, database.schema, Set.of(order))
  }

  broken = broken_by(was, database.schema).filter(id => was.get(id).definition.is_published)
  protect(was, broken) catch harm {
    fail refuse_at(builder.culprit(database.schema, was.get(broken[0])).start, harm.message)
  }

  run_report(run, was, database.schema, builder.outcomes)
}

fn names_read(statement: Statement) -> [Name] {
  if statement.action is :create_view(view) { view.reads } else { [] }
}

fn check_name(schema: Schema, name: Str, statement: Statement) {
  if statement.action is :create_view(view) and view.may_replace {
    if schema.headings.has(name) and schema.named(name).is_table() {
      fail refuse_at(statement.start, "{spell(name)} is a table")
    }
  } else {
    schema.check_free(name) catch problem { fail refuse_at(statement.start, problem.message) }
  }
}

fn statement_of(run: Run, name: Str) -> read Statement {
  from run

  run.get(name) else panic("the run defines this name")
}

// Defines a name that the catalog doesn't have.
fn define_new(edit database: Database, statement: Statement) {
  claim keeps_published(old database.schema, database.schema)

  {
    _ = match statement.action {
      :create_table(name, columns) => database.create(name, statement.note, :table(columns))
      :create_view(view) =>
        database.create(view.name, statement.note, form_of(database.schema, view))
      else => panic("a run only has CREATE statements")
    }
  } catch Refusal(problem) {
    fail placed_in(statement, problem)
  }
}

fn form_of(schema: Schema, view: NewView) -> Form {
  names = view.columns else return :view(view.sql, view.is_stored)
  sql = with_column_names(schema, spell(view.name), view.sql, names.map(name => name.text))
  :view(sql, view.is_stored)
}
