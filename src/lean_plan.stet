// Leaves out of a plan each value that nothing reads. The columns in such a value aren't listed as
// needed, so they mustn't be able to make the query fail, as by a division by zero.
import ./plan { BlockForm, Id, Plan, Select, Term }

// The tables and views that have to be at hand, each with the columns that are read from it.
pub type Demand = Map<Id, Set<Int>>

pub data LeanPlan { plan: Plan, demand: Demand }

type Thinner {
  plan: read Plan,
  outputs: Map<Int, Set<Int>> = Map(),  // Those that are read, of each block that may run.
  demand: Demand = Map(),
}

pub fn all_columns(width: Size) -> Set<Int> { Set.of(List.filled_by(width, at => at)) }

// The new plan gives the same rows, except that an output which isn't `wanted` may be NULL.
pub fn leave_out_unread(plan: Plan, wanted: Set<Int>) -> LeanPlan {
  var thinner = Thinner { plan }, forms = plan.blocks.map(block => block.form)
  thinner.read_block(plan.root(), wanted.keys())
  for number in reverse 0..forms.size {
    columns = thinner.outputs.get(number)?.keys() else continue
    thinner.thin_block(edit forms[number], columns)
  }

  // A block may now read less of the query around it, which decides when its condition is tested.
  var lean = Plan { sources: plan.sources }
  for number, form in take forms { lean.add_block(form, plan.blocks[number].width) }
  LeanPlan { plan: lean, demand: take thinner.demand }
}

fn Thinner.thin_block(edit self, edit form: BlockForm, wanted: [Int]) {
  match edit form {
    :select(select) => @thin_select(edit select, wanted)
    :arrange(how) => @read_block(how.input, wanted + how.keys.map(key => key.column))
    :combine(operation, left, right) => for side in [left, right] {
      @read_block(side, wanted)
      if operation != :union_all {
        @read_block(side, all_columns(@plan.blocks[side].width).keys())
      }
    }
  }
}

fn Thinner.thin_select(edit self, edit select: Select, wanted: [Int]) {
  for at, edit output in select.outputs {
    if not select.is_distinct and not wanted.has(at) { output = :constant(:null) }
  }

  for join in select.joins {
    @read_source(join.source, [])
    @read_terms(join.conditions)
  }

  @read_terms(select.filters)
  @read_terms(select.group_keys else [])
  @read_terms(select.having)
  @read_terms(select.outputs)
}

fn Thinner.read_terms(edit self, terms: [Term]) {
  for term in terms {
    @read_terms(term.operands())
    match term {
      :slot(slot) => @read_source(slot.source, [slot.column])
      :subquery(:exists, block, _) => @read_block(block, [])
      :subquery(_, block, _) => @read_block(block, [0])
      :constant(_) | :apply(_, _) | :aggregate(_, _, _) => {}
    }
  }
}

fn Thinner.read_source(edit self, source: Int, columns: [Int]) {
  match @plan.sources[source] {
    :relation(id) => @demand.get_or_insert(id, Set()).extend(columns)
    :block(block) => @read_block(block, columns)
  }
}

fn Thinner.read_block(edit self, block: Int, columns: [Int]) {
  @outputs.get_or_insert(block, Set()).extend(columns)
}
