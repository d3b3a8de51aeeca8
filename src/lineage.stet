// Traces what one query needs: the columns that supply each output's values, and those that decide
// which rows appear.
part lineage_rules

import ./plan { Arrange, Block, BlockForm, Id, Join, Plan, Select, Slot, Term }
import ./syntax { SetOperation }

// A column of a table or a view. With no column, it's which rows that has, and in what order.
pub data Part { relation: Id, column: Int? }

// Every role but `value` decides rows. `source` is a FROM, which takes its rows from another
// relation's, and `distinct` covers the set operations that compare whole rows.
pub type Role = value | source | filter | join | group | distinct | order

pub data Need { part: Part, role: Role }

pub data Lineage { outputs: List<List<Part>> = [], rows: List<Need> = [] }

// Returns a lineage for each block, in terms of the relations that the plan reads.
pub fn trace(plan: Plan) -> List<Lineage> {
  // Nothing that an output or a block's rows depend on is left out.
  claim result.size == plan.blocks.size
  claim is_complete(plan, result)

  var traced = List<Lineage>()
  for at, block in plan.blocks {
    // A block only reads earlier ones, whose lineages are complete by now.
    invariant traced.size == at and is_complete(plan, traced)

    traced.push(without_repeats(trace_block(plan, traced, block)))
  }

  traced
}

pub spec fn is_complete(plan: Plan, traced: [Lineage]) -> Bool {
  every place: Place, part: Part {
    if 0 <= place.block < traced.size and depends(plan, place, part) {
      lists(traced[place.block], place.column, part)
    }
  }
}

fn trace_block(plan: Plan, traced: [Lineage], block: Block) -> Lineage {
  claim every column: Int?, input: Input, part: Part {
    if block_reads(plan, block, column, input) and leads_to(traced, input, part) {
      lists(result, column, part)
    }
  }

  match block.form {
    :select(select) => trace_select(plan, traced, select)
    :combine(operation, left, right) => trace_combine(operation, traced[left], traced[right])
    :arrange(how) => trace_arrange(how, traced[how.input], block.width)
  }
}

// Without this, layers of WITH that each read the last one twice would double the lists.
fn without_repeats(lineage: Lineage) -> Lineage {
  claim every column: Int?, part: Part {
    if lists(lineage, column, part) { lists(result, column, part) }
  }

  outputs = lineage.outputs.map(parts => Set.of(parts).keys())
  Lineage { outputs, rows: Set.of(lineage.rows).keys() }
}

// Whether a column is written in a term, outside any subquery.
spec fn mentions(term: Term, slot: Slot) -> Bool {
  match term {
    :constant(_) => false
    :slot(used) => used == slot
    :apply(_, operands)
      | :aggregate(_, _, operands)
      | :subquery(_, _, operands) => any operand in operands { mentions(operand, slot) }
  }
}

// Whether each column of a table or a view that these terms mention is listed in this role.
spec fn covers(plan: Plan, rows: [Need], terms: [Term], role: Role) -> Bool {
  every term in terms {
    every slot: Slot {
      if mentions(term, slot) and plan.sources.get(slot.source) is some(:relation(id)) {
        rows.has(Need { part: Part { relation: id, column: slot.column }, role })
      }
    }
  }
}

fn trace_select(plan: Plan, traced: [Lineage], select: Select) -> Lineage {
  // A column that's only in a filter or a join is still needed.
  claim covers(plan, result.rows, select.filters, :filter)
  claim covers(plan, result.rows, select.having, :filter)
  claim covers(plan, result.rows, select.group_keys else [], :group)
  claim every join in select.joins { covers(plan, result.rows, join.conditions, :join) }

  claim every input: Input, part: Part {
    if select_reads(plan, select, input) and leads_to(traced, input, part) {
      has_part(result.rows, part)
    }
  }

  claim result.outputs.size == select.outputs.size
  claim every at, term in select.outputs { is_traced(plan, traced, term, result.outputs[at]) }

  var rows = List<Need>()
  for at, join in select.joins {
    invariant every done in select.joins[..at] {
      every input: Input, part: Part {
        if join_reads(plan, done, input) and leads_to(traced, input, part) { has_part(rows, part) }
      }
    }

    match plan.sources[join.source] {
      :relation(id) => rows.push(Need { part: Part { relation: id, column: none }, role: :source })
      :block(block) => rows.extend(traced[block].rows)
    }

    rows.append(terms_in_role(plan, traced, join.conditions, :join))
  }

  rows.append(terms_in_role(plan, traced, select.filters, :filter))
  rows.append(terms_in_role(plan, traced, select.group_keys else [], :group))
  rows.append(terms_in_role(plan, traced, select.having, :filter))
  if select.is_distinct {
    rows.append(terms_in_role(plan, traced, select.outputs, :distinct))
  }

  Lineage { outputs: select.outputs.map(term => parts_in(plan, traced, term)), rows }
}

// The right side of an INTERSECT or an EXCEPT only picks among the left side's rows.
fn trace_combine(operation: SetOperation, left: Lineage, right: Lineage) -> Lineage {
  claim every column: Int?, part: Part {
    if lists(left, column, part)
        or (lists(right, column, part) and (column is none or operation is :union | :union_all)) {
      lists(result, column, part)
    }
  }

  claim every column: Int?, part: Part {
    if operation != :union_all and (lists(left, column, part) or lists(right, column, part)) {
      has_part(result.rows, part)
    }
  }

  if left.outputs.size != right.outputs.size { panic("the resolver checked the sides' widths") }
  var lineage = Lineage { outputs: left.outputs, rows: left.rows + right.rows }
  for at, parts in right.outputs {
    invariant operation == :union_all or every i in 0..at {
      every part: Part {
        if left.outputs[i].has(part) or right.outputs[i].has(part) {
          lineage.rows.has(Need { part, role: :distinct })
        }
      }
    }

    if operation != :union_all {
      lineage.rows.append(in_role(left.outputs[at] + parts, :distinct))
    }

    if operation is :union_all | :union { lineage.outputs[at].extend(parts) }
  }

  lineage
}

fn trace_arrange(how: Arrange, input: Lineage, width: Int) -> Lineage {
  claim every column: Int?, part: Part {
    if lists(input, column, part) and not (column is some(at) and at >= width) {
      lists(result, column, part)
    }
  }

  claim every key in how.keys {
    every part: Part {
      if lists(input, key.column, part) { has_part(result.rows, part) }
    }
  }

  keys = how.keys.flat_map(key => in_role(input.outputs[key.column], :order))
  Lineage { outputs: input.outputs[..width], rows: input.rows + keys }
}

fn in_role(parts: [Part], role: Role) -> List<Need> {
  claim every part in parts { result.has(Need { part, role }) }

  parts.map(part => Need { part, role })
}

// All that can change these terms, which decide rows in this role.
fn terms_in_role(plan: Plan, traced: [Lineage], terms: [Term], role: Role) -> List<Need> {
  claim covers(plan, result, terms, role)
  claim every input: Input, part: Part {
    if terms_read(plan, terms, input) and leads_to(traced, input, part) { has_part(result, part) }
  }

  in_role(terms.flat_map(term => parts_in(plan, traced, term)), role)
}

spec fn is_traced(plan: Plan, traced: [Lineage], term: Term, parts: [Part]) -> Bool {
  every input: Input, part: Part {
    if term_reads(plan, term, input) and leads_to(traced, input, part) { parts.has(part) }
  }
}

// All that can change a term's value. What decides a subquery's rows decides its answer too, but
// EXISTS never looks at its outputs.
fn parts_in(plan: Plan, traced: [Lineage], term: Term) -> List<Part> {
  claim is_traced(plan, traced, term, result)
  claim every slot: Slot {
    if mentions(term, slot) and plan.sources.get(slot.source) is some(:relation(id)) {
      result.has(Part { relation: id, column: slot.column })
    }
  }

  var parts = term.operands().flat_map(operand => parts_in(plan, traced, operand))
  prove every operand in term.operands() { is_traced(plan, traced, operand, parts) }
  if term is :slot(slot) { parts.append(parts_behind(plan, traced, slot)) }
  if term is :subquery(test, block, _) {
    parts.append(traced[block].rows.map(need => need.part))
    if test != :exists { parts.extend(traced[block].outputs[0]) }
  }

  parts
}

fn parts_behind(plan: Plan, traced: [Lineage], slot: Slot) -> List<Part> {
  match plan.sources[slot.source] {
    :relation(id) => [Part { relation: id, column: slot.column }]
    :block(block) => copy traced[block].outputs[slot.column]
  }
}
