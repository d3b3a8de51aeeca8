// Picks the place in the script that a run's refusal points to.
part of create

// A place in a view's query becomes one in the script. Any other refusal is put at the start of the
// statement.
fn placed_in(statement: Statement, problem: Refusal) -> Refusal {
  if statement.action is :create_view(view) and problem.at is some(at) {
    return refuse_at(view.sql_start + at, problem.message)
  }

  refuse_at(statement.start, problem.message)
}

// The refusal for a fault in this name's turn, which left the schema as `now`.
fn Builder.blame(self, now: Schema, name: Str, fault: Fault) -> Refusal {
  match fault {
    :bad_statement(refusal) => refusal
    :needed_columns(needs) => {
      lines = effect_lines(@was, needs, _ => "break").join("\n")
      message = "a column that's left out is still needed. This would\n{lines}"
      refuse_at(statement_of(@run, name).start, message)
    }
    :broken_reader(problem) => refuse_at(@culprit(now, @was.named(name)).start, problem.message)
  }
}

// A view's own replacement, or else the one beneath it that's likeliest to have broken it.
fn Builder.culprit(self, now: Schema, view: Relation) -> read Statement {
  from self

  if @replacements.names.has(view.id()) { return statement_of(@run, view.definition.name) }
  beneath = @replacements.names.keys().filter(id => @was.downstream(id).has(view.id()))
  id = beneath.max_by(each => {
    (before, after) = (@was.get(each).columns, now.get(each).columns)
    is_retyped = before.any(a => after.any(b => a.name == b.name and a.kind != b.kind))
    (is_retyped, before != after)
  })

  statement_of(@run, @was.get(id else panic("only a replacement withdraws a view")).definition.name)
}

// The refusal for the names that have no place in the order, since they're on or above a cycle.
// It blames a replacement that's on one, if it can. Returns none if every name has a place.
fn blame_cycle(schema: Schema, run: Run, reads: Reads, order: [Text]) -> Refusal? {
  placed = Set.of(order)
  stuck = run.keys().filter(name => not placed.has(name))
  first = try stuck.first()
  for name in stuck.filter(name => schema.headings.has(name)) {
    beneath =
      graph.reachable(reads_of(schema, reads, name), input => reads_of(schema, reads, input))
    if beneath.has(name) {
      return refuse_at(statement_of(run, name).start, "{spell(name)} would depend on itself")
    }
  }

  input = names_read(statement_of(run, first)).first_where(name => stuck.has(name.text))
  refuse_at(
    input?.span.start else statement_of(run, first).start,
    "{spell(first)} is built on views that depend on each other",
  )
}
