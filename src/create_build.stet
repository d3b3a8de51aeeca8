// Builds a run that replaces views. A view that's replaced is first withdrawn, with all that's
// built on it, and those come back in their turn. So nothing is resolved against a definition that
// the run goes on to replace.
part of create

type Outcome = created | kept | replaced

// What can go wrong in one name's turn.
type Fault =
  | bad_statement(Refusal)      // The statement defined nothing.
  | needed_columns(List<Link>)  // The view is replaced, but these links lead from columns it had.
  | broken_reader(Refusal)      // A view outside the run couldn't come back.

type Builder {
  run: read Run,
  was: read Schema,
  old_links: List<Link>,
  replacements: Replacements,
  outcomes: Map<Text, Outcome> = Map(),  // In the order that they're reported.
}

fn Builder.new(run: Run, was: Schema) -> Builder {
  Builder { run, was, old_links: links(was), replacements: Replacements(was) }
}

// Defines a name of the run, or brings back a view outside it. All that it reads has had its turn.
fn Builder.take_turn(edit self, edit database: Database, name: Str) {
  from constants

  if @run.get(name) is some(statement) {
    @outcomes[name] = @define(edit database, statement) catch Refusal(problem) {
      fail Fault.bad_statement(problem)
    }
  } else if @is_waiting(database.schema, name) {
    @bring_back(edit database, @was.named(name)) catch Refusal(problem) {
      fail Fault.broken_reader(problem)
    }
  }
}

// Whether this is a view outside the run that's been withdrawn.
fn Builder.is_waiting(self, now: Schema, name: Str) -> Bool {
  not @run.has(name) and not now.headings.has(name)
}

fn Builder.define(edit self, edit database: Database, statement: Statement) -> Outcome {
  from constants

  if statement.action is :create_view(view) and @was.headings.has(view.name) {
    return @replace(edit database, view, statement.note) catch Refusal(problem) {
      fail placed_in(statement, problem)
    }
  }

  define_new(edit database, statement)
  :created
}

fn Builder.replace(edit self, edit database: Database, view: NewView, note: Str) -> Outcome {
  from constants

  before = @was.named(view.name)
  definition = Definition {
    ..before.definition,
    note: if note.is_empty() { before.definition.note } else { note },
    form: form_of(database.schema, view),
  }

  if database.schema.headings.has(view.name) {
    if definition == before.definition { return :kept }
    database.withdraw(definition.id)
  }

  database.restore(definition)
  columns = database.schema.get(definition.id).columns
  if definition == before.definition and @means_the_same(before) { return :kept }
  @replacements.add(before, columns)

  // A view in the run answers for itself, when its turn comes.
  outside = @old_links.filter(link => not @run.has(@was.get(link.reader.relation).definition.name))
  needs = dependents(outside, split_by_names(before, columns).gone_parts())
  if not needs.is_empty() { fail Fault.needed_columns(needs) }
  :replaced
}

// Whether a view's old text still means what it did, which a `*` over new columns doesn't.
fn Builder.means_the_same(self, view: Relation) -> Bool {
  if @old_links.any(
    link => link.reader.relation == view.id() and @replacements.gone.has(link.input)
  ) {
    return false
  }

  (@replacements.followed_by(@was, view) == view.definition) catch _ { false }
}

// Restores a view that's outside the run, rewritten to follow the replacements beneath it.
fn Builder.bring_back(self, edit database: Database, view: Relation) {
  from constants

  definition = @replacements.followed_by(@was, view)
  database.restore(definition) catch Refusal(problem) {
    fail refuse("{view.label()} would break: {problem.message}")
  }
}
