// Finds the columns that follow one that's renamed with CASCADE.
import ./plan { Id, Slot }
import ./resolve { Resolved, resolve_text }
import ./schema { Schema }

// An output of one of a query's selects.
pub data Output { block: Int, position: Int }

// `columns` has the position of the one that's renamed, in each table or view that has one.
pub type Cascade {
  pub readonly old_name: Text,
  pub readonly new_name: Text,
  pub readonly columns: Map<Id, Int>,
}

pub fn Cascade.new(schema: Schema, id: Id, position: Int, new_name: Str) -> Cascade {
  schema.get(id).check_free(new_name)
  old_name = schema.get(id).columns[position].name
  var cascade = Cascade { old_name, new_name, columns: Map.of_pairs([(id, position)]) }

  // One pass is enough, since a view comes after all that it reads.
  for reader, view in schema.relations {
    if not view.reads.any(input => cascade.columns.has(input)) { continue }
    if view.columns.any(column => column.name == new_name) { continue }
    at = view.columns.find_where(column => column.name == old_name) else continue
    query = resolve_text(view.sql() else panic("only a view reads anything"), schema.headings)
    if cascade.path_to(query, at) is not none { cascade.columns[reader] = at }
  }

  cascade
}

// The outputs that hand a renamed column up to this column of the query, each under the old name.
// Returns none if that isn't where it comes from.
fn Cascade.path_to(self, query: Resolved, position: Int) -> List<Output>? {
  var path = List<Output>()
  var output = Output { block: query.plan.naming_select(query.plan.root()), position }
  loop {
    path.push(output)
    slot = try @passed_on(query, output)
    match query.plan.sources[slot.source] {
      :relation(id) => return if @columns.get(id) == slot.column { path } else { none }
      :block(block) => {
        output = Output { block: query.plan.naming_select(block), position: slot.column }
      }
    }
  }
}

// The column that this output just passes on, if the output has the old name. For one that a join
// merges, the resolver has already picked a side, or computed it in a FULL join.
fn Cascade.passed_on(self, query: Resolved, output: Output) -> Slot? {
  if query.outline.blocks[output.block].columns[output.position].name != @old_name { return none }
  :select(select) = query.plan.blocks[output.block].form else panic("it's a select's output")
  if select.outputs[output.position] is :slot(slot) { slot } else { none }
}
