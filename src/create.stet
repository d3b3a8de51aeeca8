// Carries out a run of CREATE statements, which take effect together.
//
// Each name is defined after all that it reads. A view that's replaced is first withdrawn, with all
// that's built on it, and those come back in their turn. So nothing is resolved against a
// definition that the run goes on to replace.
//
// A run that has a fault goes on as far as it can, as if with CASCADE, so that its refusal can name
// all that's published that it would break.
part create_report

import graph
import ./database { Database }
import ./impact { Link, dependents, links, rows_of, whole }
import ./lineage { Part }
import ./plan { Id }
import ./published { broken_by, keeps_published, protect }
import ./redefine { Replacements, dropped_by, with_column_names }
import ./refusal { Refusal, refuse, refuse_at }
import ./removal { kept_columns }
import ./report { effect_lines, rewrite_lines }
import ./run_order { Reads, definition_order, reads_of }
import ./schema { Definition, Relation, Schema }
import ./statements { NewView, Statement }
import ./syntax { Name }
import ./tokens { spell }

// The statements of a run, by the name that each defines.
pub type Run = Map<Text, Statement>

type Outcome = created | kept | replaced

type Creator {
  run: read Run,
  was: Schema,  // Only a replacement looks back, so this is empty if the run has none.
  old_links: List<Link>,
  replacements: Replacements,
  outcomes: Map<Text, Outcome> = Map(),  // In the order that they're reported.
  fault: Refusal? = none,  // The first one that's found.
  lost: Set<Part> = Set(),  // What needs a column that's left out, in the views outside the run.
}

pub fn create_all(edit database: Database, run: Run) -> List<Text> {
  claim if succeeds { keeps_published(old database.schema, database.schema) }

  var reads = Reads()
  for name, statement in run {
    check_name(database.schema, name, statement)
    reads[name] = names_read(statement).map(input => input.text)
  }

  replaces = run.any((name, _) => database.schema.headings.has(name))
  was = if replaces { copy database.schema } else { Schema([]) }
  var creator = Creator { run, old_links: links(was), replacements: Replacements(was), was }
  judged = creator.build(edit database, reads)
  creator.check(database.schema, judged)
  run_report(run, creator.was, database.schema, creator.outcomes)
}

// Returns the names that had their turn, less each faulty statement's and those built on one.
fn Creator.build(edit self, edit database: Database, reads: Reads) -> Set<Text> {
  from constants

  // A run with no replacement has nothing to compare with, and only adds to the schema.
  claim identical(@was, old @was)
  claim if @was.headings.is_empty() { keeps_published(old database.schema, database.schema) }

  order = definition_order(database.schema, reads)
  var unjudged = Set.of(order)
  for name in order {
    invariant identical(@was, old @was)
    invariant if @was.headings.is_empty() { keeps_published(old database.schema, database.schema) }

    if reads_of(@was, reads, name).any(input => unjudged.has(input)) { continue }
    if @run.get(name) is some(statement) {
      outcome = @define(edit database, statement) catch Refusal(problem) {
        if @fault is none { @fault = problem }
        continue
      }

      @outcomes[name] = outcome
    } else if not database.schema.headings.has(name) {
      @bring_back(edit database, name)
    }

    _ = unjudged.swap_remove(name)
  }

  stuck = @run.keys().filter(name => not @outcomes.has(name))
  if @fault is none and not stuck.is_empty() { @fault = @cycle(reads, stuck) }
  Set.of(order).difference(unjudged)
}

// Refuses the run if it has a fault, or breaks something that's published.
fn Creator.check(self, now: Schema, judged: Set<Text>) {
  claim if succeeds { @fault is none and keeps_published(@was, now) }

  broken = broken_by(@was, now).filter(id => @was.get(id).definition.is_published)
  if @fault is some(fault) {
    protect(@was, broken.filter(id => judged.has(@was.get(id).definition.name))) catch harm {
      fail Refusal { ..fault, message: "{fault.message}\nAlso, {harm.message}" }
    }

    fail fault
  }

  protect(@was, broken) catch harm {
    fail refuse_at(@statement(@culprit(now, @was.get(broken[0]))).start, harm.message)
  }
}

fn names_read(statement: Statement) -> [Name] {
  if statement.action is :create_view(view) { view.reads } else { [] }
}

fn check_name(schema: Schema, name: Str, statement: Statement) {
  if statement.action is :create_view(view) and view.may_replace {
    if schema.headings.has(name) and schema.named(name).is_table() {
      fail refuse_at(statement.start, "{spell(name)} is a table")
    }
  } else {
    schema.check_free(name) catch problem { fail refuse_at(statement.start, problem.message) }
  }
}

fn Creator.statement(self, name: Str) -> read Statement {
  from self

  @run.get(name) else panic("the run defines this name")
}

// A refusal that has no place of its own is put at the start of the statement.
fn Creator.define(edit self, edit database: Database, statement: Statement) -> Outcome {
  from constants

  claim identical(@was, old @was)
  claim if @was.headings.is_empty() { keeps_published(old database.schema, database.schema) }

  match statement.action {
    :create_table(name, columns) => {
      _ = database.create(name, statement.note, :table(columns)) catch Refusal(problem) {
        fail refuse_at(statement.start, problem.message)
      }

      :created
    }
    :create_view(view) => @define_view(edit database, view, statement) catch Refusal(problem) {
      fail refuse_at(
        problem.at.map(at => view.sql_start + at) else statement.start,
        problem.message,
      )
    }
    else => panic("a run only has CREATE statements")
  }
}

fn Creator.define_view(
  edit self,
  edit database: Database,
  view: NewView,
  statement: Statement,
) -> Outcome {
  from constants

  note = statement.note
  var sql = view.sql
  if view.columns is some(names) {
    sql = with_column_names(database.schema, spell(view.name), sql, names.map(name => name.text))
  }

  if not @was.headings.has(view.name) {
    _ = database.create(view.name, note, :view(sql, view.is_stored))
    return :created
  }

  before = @was.named(view.name)
  definition = Definition {
    ..before.definition,
    note: if note.is_empty() { before.definition.note } else { note },
    form: :view(sql, view.is_stored),
  }

  if database.schema.headings.has(view.name) {
    if definition == before.definition { return :kept }
    database.withdraw(definition.id)
  }

  database.restore(definition)
  columns = database.schema.get(definition.id).columns
  if definition == before.definition and @means_the_same(before) { return :kept }

  // A view in the run answers for itself, when its turn comes.
  outside = @old_links.filter(link => not @run.has(@was.get(link.reader.relation).definition.name))
  needs = dependents(outside, dropped_by(before, columns))
  if not needs.is_empty() {
    lines = effect_lines(@was, needs, _ => "break").join("\n")
    message = "a column that's left out is still needed. This would\n{lines}"
    if @fault is none { @fault = refuse_at(statement.start, message) }
    @lost.extend(needs.map(link => link.reader))
  }

  @replacements.add(before, columns)
  :replaced
}

// Whether a view's old text still means what it did, which a `*` over new columns doesn't.
fn Creator.means_the_same(self, view: Relation) -> Bool {
  if @old_links.any(
    link => link.reader.relation == view.id() and @replacements.gone.has(link.input)
  ) {
    return false
  }

  (@replacements.followed_by(@was, view) == view.definition) catch _ { false }
}

// Restores a view that's outside the run, with the columns that it had. After a fault, it may
// have lost some, or not come back at all.
fn Creator.bring_back(edit self, edit database: Database, name: Str) {
  from constants

  view = @was.named(name)
  if @fault is not none {
    kept = kept_columns(view, @lost)
    has_inputs = view.reads.all(input => database.schema.relations.has(input))
    if kept.is_empty() or @lost.has(rows_of(view.id())) or not has_inputs { return }
    if kept != view.columns { @replacements.add(view, kept) }
  }

  {
    definition = @replacements.followed_by(@was, view)
    database.restore(definition) catch Refusal(problem) {
      fail refuse("{view.label()} would break: {problem.message}")
    }
  } catch Refusal(problem) {
    if @fault is not none { return }
    @fault = refuse_at(@statement(@culprit(database.schema, view)).start, problem.message)
  }
}

// A view's own replacement, or else the one beneath it that's likeliest to have broken it.
fn Creator.culprit(self, now: Schema, view: Relation) -> Text {
  if @replacements.names.has(view.id()) { return view.definition.name }
  beneath = @replacements.names.keys().filter(id => @was.downstream(id).has(view.id()))
  id = beneath.max_by(each => {
    (before, after) = (@was.get(each).columns, now.get(each).columns)
    is_retyped = before.any(a => after.any(b => a.name == b.name and a.kind != b.kind))
    (is_retyped, before != after)
  })

  @was.get(id else panic("only a replacement withdraws a view")).definition.name
}

// Blames a replacement that's on a cycle, if there is one.
fn Creator.cycle(self, reads: Reads, stuck: [Text]) -> Refusal {
  for name in stuck.filter(name => @was.headings.has(name)) {
    beneath = graph.reachable(reads_of(@was, reads, name), input => reads_of(@was, reads, input))
    if beneath.has(name) {
      return refuse_at(@statement(name).start, "{spell(name)} would depend on itself")
    }
  }

  input = names_read(@statement(stuck[0])).first_where(name => stuck.has(name.text))
  refuse_at(
    input?.span.start else @statement(stuck[0]).start,
    "{spell(stuck[0])} is built on views that depend on each other",
  )
}
