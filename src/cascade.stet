// Finds the columns that follow one that's renamed with CASCADE.
import ./plan { Id, Plan, Slot }
import ./resolve { Resolved, resolve_text }
import ./schema { Schema }

// An output of one of a query's selects.
pub data Output { block: Int, position: Int }

// The output that names this column of a block, which in a set operation is on the first side.
pub fn naming_output(plan: Plan, block: Int, position: Int) -> Output {
  Output { block: plan.naming_select(block), position }
}

// `columns` has the position of the one that's renamed, in each table or view that has one.
pub type Cascade {
  pub readonly old_name: Text,
  pub readonly new_name: Text,
  pub readonly columns: Map<Id, Int>,
}

pub fn Cascade.new(schema: Schema, id: Id, position: Int, new_name: Str) -> Cascade {
  claim if succeeds { result.columns.has(id) and result.new_name == new_name }

  // It renames no column that has another name, and gives nothing the new name twice.
  claim if succeeds {
    every each, at in result.columns {
      can_take(schema, each, at, schema.get(id).columns[position].name, new_name)
    }
  }

  // It only spreads from a table or a view to those that read it.
  claim if succeeds {
    every each, _ in result.columns {
      each == id or any input in schema.get(each).reads { result.columns.has(input) }
    }
  }

  schema.get(id).check_free(new_name)
  old_name = schema.get(id).columns[position].name
  var cascade = Cascade { old_name, new_name, columns: Map.of_pairs([(id, position)]) }

  // One pass is enough, since a view comes after all that it reads.
  for reader, view in schema.relations {
    if not view.reads.any(input => cascade.columns.has(input)) { continue }
    if view.columns.any(column => column.name == new_name) { continue }
    at = view.columns.find_where(column => column.name == old_name) else continue
    query = resolve_text(view.sql() else panic("only a view reads anything"), schema.headings)
    if cascade.path_to(query, at) is not none { cascade.columns[reader] = at }
  }

  cascade
}

spec fn can_take(schema: Schema, id: Id, at: Int, old_name: Str, new_name: Str) -> Bool {
  schema.relations.get(id) is some(relation)
    and relation.columns.get(at)?.name == old_name
    and every column in relation.columns { column.name != new_name }
}

// The outputs of a view's selects that take the new name, if the view's columns are to have these
// `names`. A select that already has it can't, so then the next one on the way to the view does.
pub fn Cascade.outputs_in(self, query: Resolved, names: [Text]) -> Set<Output> {
  path = if names.find(@new_name) is some(at) { @path_to(query, at) } else { none }
  var renamed = Set<Output>()
  for block, site in query.outline.blocks {
    fields = site.items.flat_map(item => copy item.fields)
    if fields.any(field => field.name == @new_name) { continue }
    for position in 0..fields.size {
      output = Output { block, position }
      slot = @passed_on(query, output) else continue
      has_renamed_input = match query.plan.sources[slot.source] {
        :relation(id) => @columns.get(id) == slot.column
        :block(input) => renamed.has(naming_output(query.plan, input, slot.column))
      }

      if has_renamed_input or path?.has(output) == true { renamed.add(output) }
    }
  }

  renamed
}

// The outputs that hand a renamed column up to this column of the query, each under the old name.
// Returns none if that isn't where it comes from.
fn Cascade.path_to(self, query: Resolved, position: Int) -> List<Output>? {
  var path = List<Output>()
  var output = naming_output(query.plan, query.plan.root(), position)
  loop {
    path.push(output)
    slot = try @passed_on(query, output)
    match query.plan.sources[slot.source] {
      :relation(id) => return if @columns.get(id) == slot.column { path } else { none }
      :block(block) => output = naming_output(query.plan, block, slot.column)
    }
  }
}

// The column that this output just passes on, if the output has the old name. For one that a join
// merges, the resolver has already picked a side, or computed it in a FULL join.
fn Cascade.passed_on(self, query: Resolved, output: Output) -> Slot? {
  if query.outline.blocks[output.block].columns[output.position].name != @old_name { return none }
  :select(select) = query.plan.blocks[output.block].form else panic("it's a select's output")
  if select.outputs[output.position] is :slot(slot) { slot } else { none }
}
