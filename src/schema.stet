// The tables and views of a catalog, with every view resolved.
import ./plan { Id, Plan }
import ./refusal { refuse }
import ./resolve { Heading, Headings, check_unique, resolve_text }
import ./tokens { spell }
import ./values { Column }

// What's saved about a table or a view. `note` is the comment that stood above it.
pub data Definition { id: Id, name: Text, note: Text = "", form: Form, is_published: Bool = false }

// A view is kept as it was written, with its layout and its comments.
pub type Form = table(List<Column>) | view(sql: Text, is_stored: Bool)

pub fn Definition.holds_rows(self) -> Bool { @form is :table(_) | :view(_, true) }

// Only a view has a plan.
pub data Relation { definition: Definition, columns: List<Column>, plan: Plan?, reads: List<Id> }

pub fn Relation.id(self) -> Id { @definition.id }

pub fn Relation.label(self) -> Text { spell(@definition.name) }

pub fn Relation.sql(self) -> Str? {
  if @definition.form is :view(sql, _) { sql } else { none }
}

pub fn Relation.is_table(self) -> Bool { @definition.form is :table(_) }

pub fn Relation.is_stored_view(self) -> Bool { @definition.form is :view(_, true) }

pub fn Relation.kind(self) -> Text {
  match @definition.form {
    :table(_) => "table"
    :view(_, false) => "view"
    :view(_, true) => "materialized view"
  }
}

pub fn Relation.position(self, column: Str) -> Int {
  @columns.find_where(each => each.name == column)
    else fail refuse("{@label()} has no column called {spell(column)}")
}

pub fn Relation.check_free(self, column: Str) {
  if @columns.any(each => each.name == column) {
    fail refuse("{@label()} already has a column called {spell(column)}")
  }
}

pub fn Relation.with_sql(self, take sql: Text) -> Definition {
  Definition { ..@definition, form: :view(sql, @is_stored_view()) }
}

// Each relation comes after all that it reads, since a view can only resolve against earlier ones.
pub type Schema {
  pub readonly relations: Map<Id, Relation> = Map(),
  pub readonly headings: Headings = Map(),
}
  claim every id, relation in @relations {
    relation.definition.id == id and lists_its_reads(relation)
  }
  claim every _, heading in @headings { @relations.has(heading.id) }
  claim every _, relation in @relations {
    every input in relation.reads { @relations.has(input) }
  }
  claim every later, input in @relations.entry_list() {
    every earlier in 0..=later {
      not @relations.entry_list()[earlier].value.reads.has(input.key)
    }
  }

spec fn lists_its_reads(relation: Relation) -> Bool {
  every input: Id { relation.reads.has(input) == plan_reads(relation, input) }
}

spec fn plan_reads(relation: Relation, input: Id) -> Bool {
  relation.plan is some(plan) and plan.sources.has(:relation(input))
}

// Whether `upper` is `lower`, or is a view that's at most this many layers above it.
pub spec fn Schema.is_built_on(self, upper: Id, lower: Id, layers: Int) -> Bool {
  decreases max(layers, 0)

  if upper == lower { return true }
  view = @relations.get(upper) else return false
  layers > 0 and any middle: Id {
    plan_reads(view, middle) and @is_built_on(middle, lower, layers - 1)
  }
}

pub fn Schema.new(definitions: [Definition]) -> Schema {
  claim if succeeds {
    every definition in definitions { result.relations.has(definition.id) }
  }

  claim if succeeds and definitions.is_empty() { result.headings.is_empty() }

  var schema = Schema {}
  for at, definition in definitions {
    invariant every added in definitions[..at] { schema.relations.has(added.id) }

    schema.add(definition) catch e {
      reason: Text = match e {
        refusal.Refusal(problem) => problem.message
        TooDeep(_) => "it's nested too deeply"
      }

      fail refuse("{spell(definition.name)} would break: {reason}")
    }
  }

  schema
}

pub fn Schema.add(edit self, take definition: Definition) {
  require not @relations.has(definition.id)

  claim every id, relation in old @relations { @relations.get(id) == relation }

  // Nothing reads it yet, and so nothing else is built on it.
  claim every _, relation in @relations { not relation.reads.has(definition.id) }
  claim every view: Id, layers: Int {
    if @is_built_on(view, definition.id, layers) { view == definition.id }
  } by {
    unread_has_no_layers(self, definition.id, layers)
  }

  @check_free(definition.name)
  relation = match definition.form {
    :table(columns) => Relation { definition, columns, plan: none, reads: [] }
    :view(sql, _) => {
      resolved = resolve_text(sql, @headings)
      Relation {
        definition,
        columns: resolved.columns,
        plan: resolved.plan,
        reads: resolved.plan.reads(),
      }
    }
  }

  check_unique(relation.columns, 0)
  @headings[definition.name] = Heading { id: definition.id, columns: relation.columns }
  @relations[definition.id] = relation
}

proof fn unread_has_no_layers(schema: Schema, id: Id, layers: Int) {
  require every _, relation in schema.relations { not relation.reads.has(id) }

  claim every view: Id {
    if schema.is_built_on(view, id, layers) { view == id }
  }

  if layers > 0 { unread_has_no_layers(schema, id, layers - 1) }
}

// Removes this relation, and every view that's built on it.
pub fn Schema.remove_downstream(edit self, id: Id) {
  claim every view: Id, layers: Int {
    if (old self).is_built_on(view, id, layers) { not @relations.has(view) }
  }

  gone = @downstream(id)
  @relations.retain((each, _) => not gone.has(each))
  @headings.retain((_, heading) => not gone.has(heading.id))
}

pub fn Schema.set_published(edit self, id: Id, is_published: Bool) {
  edit relation = @relations.get(id) else panic("ids come from this schema")
  relation.definition.is_published = is_published
}

pub fn Schema.check_free(self, name: Str) {
  if @headings.has(name) {
    fail refuse("there's already a table or view called {spell(name)}")
  }
}

pub fn Schema.get(self, id: Id) -> read Relation {
  @relations.get(id) else panic("ids come from this schema")
}

pub fn Schema.named(self, name: Str) -> read Relation {
  from self

  heading = @headings.get(name) else fail refuse("there's no table or view called {spell(name)}")
  @get(heading.id)
}

// Sorts tables and views by the bytes of their names.
pub fn Schema.by_name(self, ids: [Id]) -> List<Id> {
  claim every id: Id { result.has(id) == ids.has(id) }

  ids.sorted_by(id => @get(id).definition.name[..])
}

pub fn Schema.definitions(self) -> List<Definition> {
  @relations.map((_, relation) => relation.definition)
}

// This relation, and every view that's built on it, directly or not.
pub fn Schema.downstream(self, id: Id) -> Set<Id> {
  claim every view: Id, layers: Int {
    if @is_built_on(view, id, layers) { result.has(view) }
  } by {
    reaches_every_layer(self, result, id, layers)
  }

  claim every view, relation in @relations {
    every input in relation.reads {
      if result.has(input) { result.has(view) }
    }
  }

  // One pass is enough, since a view comes after all that it reads.
  var reached = Set.of([id])
  for each, relation in @relations {
    invariant reached.has(id)
    invariant every view, passed in @relations {
      if not _rest.has(view) {
        every input in passed.reads {
          not _rest.has(input) and (reached.has(view) or not reached.has(input))
        }
      }
    }

    if relation.reads.any(input => reached.has(input)) { reached.add(each) }
  }

  reached
}

proof fn reaches_every_layer(schema: Schema, reached: Set<Id>, id: Id, layers: Int) {
  require reached.has(id)
  require every view, relation in schema.relations {
    every input in relation.reads {
      if reached.has(input) { reached.has(view) }
    }
  }

  claim every view: Id {
    if schema.is_built_on(view, id, layers) { reached.has(view) }
  }

  if layers > 0 { reaches_every_layer(schema, reached, id, layers - 1) }
}

// Whether two schemas differ in nothing but names and spelling.
pub fn same_plans(a: Schema, b: Schema) -> Bool {
  a.relations.size == b.relations.size and a.relations.all((id, was) => {
    b.relations.get(id) is some(now)
      and now.plan == was.plan
      and now.columns.map(column => column.kind) == was.columns.map(column => column.kind)
      and now.is_stored_view() == was.is_stored_view()
  })
}
