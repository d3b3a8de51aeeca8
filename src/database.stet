// A catalog as one command sees it: a saved version, and the changes that have been made since.
// Nothing here writes a file.
import ./evaluate { Inputs, evaluate }
import ./plan { Id, Plan }
import ./lean_plan { Demand, all_columns, leave_out_unread }
import ./refusal { Refusal, refuse }
import ./schema { Definition, Form, Relation, Schema, same_plans }
import ./store { Draft, Home, Manifest, Packed, RowFile }
import ./values { Rows }

// A table's rows are in `files` or in `edited`. A stored view's are in `files`, or else it's out
// of date, and is computed like any other view until it's rebuilt.
pub type Database {
  home: read Home?,  // A catalog that has never been saved has none.
  pub readonly schema: Schema,
  next_id: Id,
  files: Map<Id, RowFile>,
  edited: Map<Id, Frozen<Rows>> = Map(),
  touched: Set<Id> = Set(),  // Those whose stored views, in this schema, have been given up.
}
  claim every id, _ in @files { @schema.relations.has(id) and not @edited.has(id) }
  claim every table in @touched { is_given_up(@schema, @files, table) }
  // Saved rows that have been given up never come back.
  claim every method {
    every id, file in @files { (old self).files.get(id) == file }
  }
  // A change to a table's rows gives up all that's stored above it.
  claim every method except [create, edit_rows] {
    every table, rows in @edited {
      (old self).edited.get(table) == rows or is_given_up(@schema, @files, table)
    }
  }

// Whether no saved rows are left of this relation, or of any view that's built on it.
spec fn is_given_up(schema: Schema, files: Map<Id, RowFile>, changed: Id) -> Bool {
  every view: Id, layers: Int {
    if schema.is_built_on(view, changed, layers) { not files.has(view) }
  }
}

pub fn Database.new(home: read Home?, manifest: Manifest) -> Database {
  from home

  Database {
    home,
    schema: Schema(manifest.definitions),
    next_id: manifest.next_id,
    files: Map.of(manifest.files, file => (file.id, file)),
  }
}

pub fn Database.create(edit self, name: Str, note: Str, form: Form) -> Id {
  id = @next_id
  @touched.clear()
  @schema.add(Definition { id, name, note, form })
  @next_id += 1
  if form is :table(_) { @edited[id] = Frozen.of(Rows()) }
  id
}

// Rows are kept by id and position, so a rename rebuilds nothing.
pub fn Database.rename(edit self, take schema: Schema) {
  require same_plans(@schema, schema)
  claim every id, was in (old self).schema.relations {
    @schema.relations.get(id) is some(now)
      and now.plan == was.plan
      and now.columns.map(column => column.kind) == was.columns.map(column => column.kind)
      and (now.definition.form is :view(_, true)) == (was.definition.form is :view(_, true))
  }

  claim identical(self, Database { ..old self, schema: old schema, touched: @touched })

  @schema = schema
  @touched.clear()
}

pub fn Database.set_published(edit self, id: Id, is_published: Bool) {
  @touched.clear()
  @schema.set_published(id, is_published)
}

// Takes out a view that's being replaced, and all that's built on it, until each is restored.
pub fn Database.withdraw(edit self, view: Id) {
  claim is_given_up((old self).schema, @files, view)

  @touched.clear()
  @schema.remove_downstream(view)
  @files.retain((id, _) => @schema.relations.has(id))
}

// Gives a view that was withdrawn its definition, under which it may have other rows.
pub fn Database.restore(edit self, view: Definition) {
  require not @schema.relations.has(view.id)
  claim if succeeds { @schema.relations.get(view.id)?.definition == view }
  claim if succeeds { is_given_up(@schema, @files, view.id) }

  @touched.clear()
  @schema.add(view)
}

pub fn Database.run(self, plan: Plan) -> Rows {
  lean = leave_out_unread(plan, all_columns(plan.blocks[plan.root()].width))
  evaluate(lean.plan, @results_of(lean.demand, rows => rows))
}

pub fn Database.set_rows(edit self, table: Id, take rows: Rows) {
  claim is_given_up(@schema, @files, table)

  @outdate(table)
  @edited[table] = Frozen.of(rows)
}

pub fn Database.add_rows(edit self, table: Id, take rows: Rows) {
  claim if succeeds { is_given_up(@schema, @files, table) }

  @edit_rows(table, all => all.append(replace(edit rows, [])))
  @outdate(table)
}

// On its own, this is for changes that no view can see, such as removing a column that's unused.
pub fn Database.edit_rows(edit self, table: Id, change: fn(edit Rows)) {
  if not @edited.has(table) {
    saved = @held_rows(table)
    @edited[table] = saved
    _ = @files.swap_remove(table)
  }

  edit held = @edited.get(table) else panic("it has just been stored")
  held.edit_value(change)
}

// Takes a schema in which each view that's left has the rows that it had, but for its columns.
// A stored view whose columns differ is rebuilt. The caller sees to a table's rows.
pub fn Database.reshape(edit self, take schema: Schema) {
  claim every id, _ in @files {
    @schema.relations.get(id) is some(now)
      and (now.is_table() or (old self).schema.relations.get(id)?.columns == now.columns)
  }

  @edited.retain((id, _) => schema.relations.has(id))
  @files.retain((id, _) => {
    schema.relations.get(id) is some(now)
      and (now.is_table() or now.columns == @schema.get(id).columns)
  })

  @schema = schema
  @touched.clear()
}

// Gives up the saved rows of this relation, and of every stored view that's built on it.
fn Database.outdate(edit self, id: Id) {
  if @touched.has(id) { return }
  stale = @schema.downstream(id)
  @files.retain((each, _) => not stale.has(each))
  @touched.add(id)
}

// Rebuilds the stored views that are out of date, each after those that it reads.
pub fn Database.draft(self) -> Draft {
  // It keeps no rows that were given up, and has new ones for each table or stored view without.
  claim if succeeds {
    every id: Id {
      result.kept.has(id) == @files.has(id) and result.fresh.has(id) == @is_unsaved(id)
    }
  }

  claim if succeeds { result.is_whole() }

  unsaved = @schema.relations.keys()
    .filter(id => @schema.get(id).definition.holds_rows() and not @files.has(id))
  wanted = Map.of(unsaved, id => (id, all_columns(@schema.get(id).columns.size)))
  Draft {
    next_id: @next_id,
    definitions: @schema.definitions(),
    kept: Set.of(@files.keys()),
    fresh: @results_of(wanted, store.pack),
  }
}

spec fn Database.is_unsaved(self, id: Id) -> Bool {
  relation = @schema.relations.get(id) else return false
  relation.definition.form is :table(_) | :view(_, true) and not @files.has(id)
}

fn Database.is_held(self, id: Id) -> Bool { @files.has(id) or @edited.has(id) }

fn Database.held_rows(self, id: Id) -> Frozen<Rows> {
  if @edited.get(id) is some(rows) { return rows }
  home = @home else panic("a catalog with row files has a home")
  store.load_rows(home, @files.get(id) else panic("a table's rows are saved or edited"))
}

// Converts the rows of each of these relations, in dependency order. Each view beneath them is
// computed once, and let go after its last reader, so that many layers don't add up in memory.
fn Database.results_of<T: Owned>(
  self,
  wanted: Demand,
  convert: fn(Frozen<Rows>) -> T,
) -> Map<Id, T> {
  claim if succeeds {
    every id: Id {
      result.has(id) == (wanted.has(id) and @schema.relations.has(id))
    }
  }

  var needed = copy wanted, plans = Map<Id, Plan>(), last_reader = Map<Id, Id>()
  order = @schema.relations.keys()
  for _, id in reverse order {
    invariant every asked, _ in wanted { needed.has(asked) }

    columns = needed.get(id) else continue
    if @is_held(id) { continue }
    plan = @schema.get(id).plan else panic("a table's rows are saved or edited")
    lean = leave_out_unread(plan, columns)
    for input, read_columns in lean.demand {
      needed.get_or_insert(input, Set()).add_all(read_columns)
      if not last_reader.has(input) { last_reader[input] = id }
    }

    plans[id] = lean.plan
  }

  var results = Inputs(), converted = Map<Id, T>()
  for at, id in order {
    invariant every done: Id {
      converted.has(done) == (wanted.has(done) and order[..at].has(done))
    }

    if not needed.has(id) { continue }
    relation = @schema.get(id)
    rows = if plans.get(id) is some(plan) {
      Frozen.of(compute(relation, plan, results))
    } else {
      @held_rows(id)
    }

    if wanted.has(id) { converted[id] = convert(rows) }
    if last_reader.has(id) { results[id] = rows }
    for input in relation.reads {
      if last_reader.get(input) == id { _ = results.swap_remove(input) }
    }
  }

  converted
}

fn compute(view: Relation, plan: Plan, inputs: Inputs) -> Rows {
  evaluate(plan, inputs) catch Refusal(problem) {
    fail refuse("in {view.label()}: {problem.message}")
  }
}
