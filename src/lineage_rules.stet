// What it means for a query to depend on a column. This is written from the plan alone, and shares
// nothing with the tracing that's proved against it.
part of lineage

// An output of a block. With no column, it's which rows the block has, and in what order.
pub data Place { block: Int, column: Int? }

// Something that a block reads: a part of a table or a view, or of another block.
type Input = outside(Part) | inside(Place)

// Whether a chain of reads leads from the place to the part, through any number of blocks.
pub spec fn depends(plan: Plan, place: Place, part: Part) -> Bool {
  decreases max(place.block, 0)

  block = plan.blocks.get(place.block) else return false
  block_reads(plan, block, place.column, :outside(part)) or any inner: Place {
    0 <= inner.block < place.block
      and block_reads(plan, block, place.column, :inside(inner))
      and depends(plan, inner, part)
  }
}

spec fn block_reads(plan: Plan, block: Block, column: Int?, input: Input) -> Bool {
  at = column else return rows_read(plan, block.form, input)
  match block.form {
    :select(select) => select.outputs.get(at) is some(term) and term_reads(plan, term, input)
    :combine(:union | :union_all, left, right) => is_at(input, left, at) or is_at(input, right, at)
    :combine(:intersect | :difference, left, _) => is_at(input, left, at)
    :arrange(how) => at < block.width and is_at(input, how.input, at)
  }
}

spec fn rows_read(plan: Plan, form: BlockForm, input: Input) -> Bool {
  match form {
    :select(select) => select_reads(plan, select, input)
    :combine(:union_all, left, right) => is_at(input, left, none) or is_at(input, right, none)
    :combine(_, left, right) =>
      input is :inside(side) and (side.block == left or side.block == right)
    :arrange(how) => is_at(input, how.input, none)
      or any key in how.keys { is_at(input, how.input, key.column) }
  }
}

spec fn select_reads(plan: Plan, select: Select, input: Input) -> Bool {
  (any join in select.joins { join_reads(plan, join, input) })
    or terms_read(plan, select.filters, input)
    or terms_read(plan, select.group_keys else [], input)
    or terms_read(plan, select.having, input)
    or (select.is_distinct and terms_read(plan, select.outputs, input))
}

spec fn join_reads(plan: Plan, join: Join, input: Input) -> Bool {
  is_of_source(plan, input, join.source, none) or terms_read(plan, join.conditions, input)
}

spec fn terms_read(plan: Plan, terms: [Term], input: Input) -> Bool {
  any term in terms { term_reads(plan, term, input) }
}

spec fn term_reads(plan: Plan, term: Term, input: Input) -> Bool {
  match term {
    :constant(_) => false
    :slot(slot) => is_of_source(plan, input, slot.source, slot.column)
    :apply(_, operands) | :aggregate(_, _, operands) => any operand in operands {
      term_reads(plan, operand, input)
    }
    :subquery(test, block, operands) => is_at(input, block, none)
      or (test != :exists and is_at(input, block, 0))
      or any operand in operands { term_reads(plan, operand, input) }
  }
}

spec fn is_of_source(plan: Plan, input: Input, source: Int, column: Int?) -> Bool {
  origin = plan.sources.get(source) else return false
  match origin {
    :relation(id) => input is :outside(part) and part.relation == id and part.column == column
    :block(block) => is_at(input, block, column)
  }
}

spec fn is_at(input: Input, block: Int, column: Int?) -> Bool {
  input is :inside(place) and place.block == block and place.column == column
}

// Whether a lineage has the part for this output, or with no column, for its rows.
pub spec fn lists(lineage: Lineage, column: Int?, part: Part) -> Bool {
  at = column else return has_part(lineage.rows, part)
  0 <= at < lineage.outputs.size and lineage.outputs[at].has(part)
}

spec fn has_part(rows: [Need], part: Part) -> Bool {
  any need in rows { need.part == part }
}

// Whether the input is the part, or has been traced to it.
spec fn leads_to(traced: [Lineage], input: Input, part: Part) -> Bool {
  match input {
    :outside(same) => same == part
    :inside(place) =>
      0 <= place.block < traced.size and lists(traced[place.block], place.column, part)
  }
}
