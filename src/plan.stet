// A query with its names resolved. A plan holds no name at all, only ids and positions, so two
// definitions with equal plans give the same rows, whatever anything is called.
import ./operators { Aggregate, Operator }
import ./syntax { Direction, JoinKind, SetOperation }
import ./values { Value }

// A table or a view keeps its id for life.
pub type Id = Int

// A block only refers to earlier blocks, and the last one gives the query's rows. There's a source
// for each table in each FROM.
pub data Plan { sources: List<Source> = [], blocks: List<Block> = [] }

pub type Source = relation(Id) | block(Int)

// A column of a source.
pub data Slot { source: Int, column: Int }

pub type Term =
  | constant(Value)
  | slot(Slot)
  | apply(Operator, List<Term>)
  | aggregate(Aggregate, is_distinct: Bool, List<Term>)

pub data Block { form: BlockForm, width: Int }

pub type BlockForm =
  | select(Select)
  | combine(SetOperation, left: Int, right: Int)
  | arrange(Arrange)

// ORDER BY, LIMIT and OFFSET. The input may have more columns than the block, just to sort by.
pub data Arrange { input: Int, keys: List<SortKey>, limit: Int?, offset: Int }
pub data SortKey { column: Int, direction: Direction }

// Lists of conditions have been split at AND. A select that aggregates without a GROUP BY has an
// empty list of `group_keys`.
pub data Select {
  joins: List<Join>,
  filters: List<Term>,
  group_keys: List<Term>?,
  having: List<Term>,
  outputs: List<Term>,
  is_distinct: Bool,
}

pub data Join { source: Int, kind: JoinKind, conditions: List<Term> }

pub fn Plan.root(self) -> Int { @blocks.size - 1 }

// The tables and views that the plan reads directly.
pub fn Plan.reads(self) -> List<Id> {
  Set.of(@sources.filter_map(source => if source is :relation(id) { id } else { none })).keys()
}

pub fn Term.operands(self) -> [Term] {
  match self {
    :constant(_) | :slot(_) => []
    :apply(_, operands) | :aggregate(_, _, operands) => operands
  }
}

pub fn Term.has_aggregate(self) -> Bool {
  self is :aggregate(_, _, _) or @operands().any(operand => operand.has_aggregate())
}

pub fn Select.owns(self, slot: Slot) -> Bool { @joins.any(join => join.source == slot.source) }
