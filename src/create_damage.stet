// A run that has a fault goes on as far as it can, as if with CASCADE, so that its refusal can name
// all that's published that it would break. Nothing that's built here is kept.
part of create

type Damage {
  unjudged: Set<Text> = Set(),  // The names of the bad statements, and of all that's built on one.
  gone: Set<Part> = Set(),      // What needs a column that's left out, in views outside the run.
}

fn Damage.add(edit self, name: Str, fault: Fault) {
  match fault {
    :bad_statement(_) => _ = @unjudged.add(name)
    :needed_columns(needs) => @gone.extend(needs.map(link => link.reader))
    :broken_reader(_) => {}  // It stays out of the schema, and so counts as broken.
  }
}

// The first of `names` has had this fault. Gives the others their turns, and returns the names that
// can't be judged.
fn carry_on(
  edit builder: Builder,
  edit database: Database,
  reads: Reads,
  names: [Text],
  first_fault: Fault,
) -> Set<Text> {
  from constants

  var damage = Damage {}
  damage.add(names[0], first_fault)
  for name in names[1..] {
    if reads_of(builder.was, reads, name).any(input => damage.unjudged.has(input)) {
      damage.unjudged.add(name)
      continue
    }

    if builder.is_waiting(database.schema, name) {
      view = builder.was.named(name)
      kept = damage.columns_left(database.schema, view) else continue
      if kept != view.columns { builder.replacements.add(view, kept) }
    }

    builder.take_turn(edit database, name) catch Fault(fault) { damage.add(name, fault) }
  }

  damage.unjudged
}

// The columns that a CASCADE would leave a view, or none if it would take the whole view.
fn Damage.columns_left(self, now: Schema, view: Relation) -> List<Column>? {
  kept = split_by_parts(view, @gone).kept
  has_inputs = view.reads.all(input => now.relations.has(input))
  if kept.is_empty() or @gone.has(rows_of(view.id())) or not has_inputs { none } else { kept }
}

// Adds to a refusal the names of the published views that are broken, among those that are judged.
fn with_damage(refusal: Refusal, was: Schema, now: Schema, judged: Set<Text>) -> Refusal {
  broken = broken_by(was, now).filter(id => judged.has(was.get(id).definition.name))
  protect(was, broken) catch harm {
    return Refusal { ..refusal, message: "{refusal.message}\nAlso, {harm.message}" }
  }

  refusal
}
