// A query with its names resolved. A plan holds no name at all, only ids and positions, so two
// definitions with equal plans give the same rows, whatever anything is called.
import ./operators { Aggregate, Operator }
import ./syntax { Direction, JoinKind, SetOperation, Test }
import ./values { Value }

// A table or a view keeps its id for life.
pub type Id = Int

// A block only refers to earlier blocks, and the last one gives the query's rows. There's a source
// for each table in each FROM.
pub data Plan { sources: List<Source> = [], blocks: List<Block> = [] }

pub type Source = relation(Id) | block(Int)

// A column of a source.
pub data Slot { source: Int, column: Int }

pub type Term =
  | constant(Value)
  | slot(Slot)
  | apply(Operator, List<Term>)
  | aggregate(Aggregate, is_distinct: Bool, List<Term>)
  | subquery(Test, block: Int, List<Term>)

// `outer` lists the columns of the queries around it that the block reads.
pub data Block { form: BlockForm, width: Int, outer: List<Slot> }

pub type BlockForm =
  | select(Select)
  | combine(SetOperation, left: Int, right: Int)
  | arrange(Arrange)

// ORDER BY, LIMIT and OFFSET. The input may have more columns than the block, just to sort by.
pub data Arrange { input: Int, keys: List<SortKey>, limit: Int?, offset: Int }
pub data SortKey { column: Int, direction: Direction }

// Lists of conditions have been split at AND. A select that aggregates without a GROUP BY has an
// empty list of `group_keys`.
pub data Select {
  joins: List<Join>,
  filters: List<Term>,
  group_keys: List<Term>?,
  having: List<Term>,
  outputs: List<Term>,
  is_distinct: Bool,
}

pub data Join { source: Int, kind: JoinKind, conditions: List<Term> }

pub fn Plan.root(self) -> Int { @blocks.size - 1 }

// The tables and views that the plan reads directly.
pub fn Plan.reads(self) -> List<Id> {
  Set.of(@sources.filter_map(source => if source is :relation(id) { id } else { none })).keys()
}

// The block, and those that its outputs get their names from.
pub fn Plan.naming_chain(self, block: Int) -> List<Int> {
  var chain: List<Int> = [block]
  loop {
    match @blocks[chain[chain.size - 1]].form {
      :select(_) => return chain
      :combine(_, left, _) => chain.push(left)
      :arrange(how) => chain.push(how.input)
    }
  }
}

// The select that names the block's outputs.
pub fn Plan.naming_select(self, block: Int) -> Int {
  @naming_chain(block).last() else panic("a chain starts with its block")
}

pub fn Term.operands(self) -> [Term] {
  match self {
    :constant(_) | :slot(_) => []
    :apply(_, operands) | :aggregate(_, _, operands) | :subquery(_, _, operands) => operands
  }
}

pub fn Term.has_aggregate(self) -> Bool {
  self is :aggregate(_, _, _) or @operands().any(operand => operand.has_aggregate())
}

pub fn Select.owns(self, slot: Slot) -> Bool { @joins.any(join => join.source == slot.source) }

// The columns that a term reads, including those that its subqueries read from outside themselves.
pub fn Plan.slots_in(self, term: Term) -> List<Slot> {
  var slots = term.operands().flat_map(operand => @slots_in(operand))
  if term is :slot(slot) { slots.push(slot) }
  if term is :subquery(_, block, _) { slots.extend(@blocks[block].outer) }
  slots
}

pub fn Plan.add_block(edit self, take form: BlockForm, width: Int) {
  outer = match form {
    :select(select) => {
      terms = select.outputs
        + select.filters
        + (select.group_keys else [])
        + select.having
        + select.joins.flat_map(join => copy join.conditions)
      var slots = terms.flat_map(term => @slots_in(term))
      for join in select.joins {
        if @sources[join.source] is :block(block) { slots.extend(@blocks[block].outer) }
      }

      slots.filter(slot => not select.owns(slot))
    }
    :combine(_, left, right) => @blocks[left].outer + @blocks[right].outer
    :arrange(how) => copy @blocks[how.input].outer
  }

  @blocks.push(Block { form, width, outer: Set.of(outer).keys() })
}
