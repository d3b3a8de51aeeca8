// Traces what one query needs: the columns that supply each output's values, and those that decide
// which rows appear.
import ./plan { Arrange, Id, Plan, Select, Slot, Term }
import ./syntax { SetOperation }

// A column of a table or a view. With no column, it's which rows that has, and in what order.
pub data Part { relation: Id, column: Int? }

// Every role but `value` decides rows. `source` is a FROM, which takes its rows from another
// relation's, and `distinct` covers the set operations that compare whole rows.
pub type Role = value | source | filter | join | group | distinct | order

pub data Need { part: Part, role: Role }

pub data Lineage { outputs: List<List<Part>> = [], rows: List<Need> = [] }

// Returns a lineage for each block, in terms of the relations that the plan reads.
pub fn trace(plan: Plan) -> List<Lineage> {
  var traced = List<Lineage>()
  for block in plan.blocks {
    lineage = match block.form {
      :select(select) => trace_select(plan, traced, select)
      :combine(operation, left, right) => trace_combine(operation, traced[left], traced[right])
      :arrange(how) => trace_arrange(how, traced[how.input], block.width)
    }

    // Without this, layers of WITH that each read the last one twice would double the lists.
    outputs = lineage.outputs.map(parts => Set.of(parts).keys())
    traced.push(Lineage { outputs, rows: Set.of(lineage.rows).keys() })
  }

  traced
}

// Whether a column is written in a term, outside any subquery.
spec fn mentions(term: Term, slot: Slot) -> Bool {
  match term {
    :constant(_) => false
    :slot(used) => used == slot
    :apply(_, operands)
      | :aggregate(_, _, operands)
      | :subquery(_, _, operands) => any operand in operands { mentions(operand, slot) }
  }
}

// Whether each column of a table or a view that these terms mention is listed in this role.
spec fn covers(plan: Plan, rows: [Need], terms: [Term], role: Role) -> Bool {
  every term in terms {
    every slot: Slot {
      if mentions(term, slot) and plan.sources.get(slot.source) is some(:relation(id)) {
        rows.has(Need { part: Part { relation: id, column: slot.column }, role })
      }
    }
  }
}

fn trace_select(plan: Plan, traced: [Lineage], select: Select) -> Lineage {
  // A column that's only in a filter or a join is still needed.
  claim covers(plan, result.rows, select.filters, :filter)
  claim covers(plan, result.rows, select.having, :filter)
  claim covers(plan, result.rows, select.group_keys else [], :group)
  claim every join in select.joins { covers(plan, result.rows, join.conditions, :join) }

  var rows = List<Need>()
  for at, join in select.joins {
    invariant every done in select.joins[..at] { covers(plan, rows, done.conditions, :join) }

    match plan.sources[join.source] {
      :relation(id) => rows.push(Need { part: Part { relation: id, column: none }, role: :source })
      :block(block) => rows.extend(traced[block].rows)
    }

    rows.append(needs(plan, traced, join.conditions, :join))
  }

  rows.append(needs(plan, traced, select.filters, :filter))
  rows.append(needs(plan, traced, select.group_keys else [], :group))
  rows.append(needs(plan, traced, select.having, :filter))
  if select.is_distinct { rows.append(needs(plan, traced, select.outputs, :distinct)) }
  Lineage { outputs: select.outputs.map(term => parts_in(plan, traced, term)), rows }
}

// The right side of an INTERSECT or an EXCEPT only picks among the left side's rows.
fn trace_combine(operation: SetOperation, left: Lineage, right: Lineage) -> Lineage {
  var lineage = Lineage { outputs: left.outputs, rows: left.rows + right.rows }
  for at, parts in right.outputs {
    if operation != :union_all {
      lineage.rows.append(in_role(left.outputs[at] + parts, :distinct))
    }

    if operation is :union_all | :union { lineage.outputs[at].extend(parts) }
  }

  lineage
}

fn trace_arrange(how: Arrange, input: Lineage, width: Int) -> Lineage {
  keys = how.keys.flat_map(key => in_role(input.outputs[key.column], :order))
  Lineage { outputs: input.outputs[..width], rows: input.rows + keys }
}

fn in_role(parts: [Part], role: Role) -> List<Need> { parts.map(part => Need { part, role }) }

fn needs(plan: Plan, traced: [Lineage], terms: [Term], role: Role) -> List<Need> {
  claim covers(plan, result, terms, role)

  in_role(terms.flat_map(term => parts_in(plan, traced, term)), role)
}

// All that can change a term's value. What decides a subquery's rows decides its answer too, but
// EXISTS never looks at its outputs.
fn parts_in(plan: Plan, traced: [Lineage], term: Term) -> List<Part> {
  claim every slot: Slot {
    if mentions(term, slot) and plan.sources.get(slot.source) is some(:relation(id)) {
      result.has(Part { relation: id, column: slot.column })
    }
  }

  var parts = term.operands().flat_map(operand => parts_in(plan, traced, operand))
  if term is :slot(slot) { parts.append(parts_of(plan, traced, slot)) }
  if term is :subquery(test, block, _) {
    parts.append(traced[block].rows.map(need => need.part))
    if test != :exists { parts.extend(traced[block].outputs[0]) }
  }

  parts
}

fn parts_of(plan: Plan, traced: [Lineage], slot: Slot) -> List<Part> {
  match plan.sources[slot.source] {
    :relation(id) => [Part { relation: id, column: slot.column }]
    :block(block) => copy traced[block].outputs[slot.column]
  }
}
