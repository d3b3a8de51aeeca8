// A query with its names resolved. A plan holds no name at all, only ids and positions, so two
// definitions with equal plans give the same rows, whatever anything is called.
import ./operators { Operator }
import ./syntax { JoinKind }
import ./values { Value }

// A table or a view keeps its id for life.
pub type Id = Int

// A block only refers to earlier blocks, and the last one gives the query's rows. There's a source
// for each table in each FROM.
pub data Plan { sources: List<Source> = [], blocks: List<Block> = [] }

pub type Source = relation(Id) | block(Int)

// A column of a source.
pub data Slot { source: Int, column: Int }

pub type Term = constant(Value) | slot(Slot) | apply(Operator, List<Term>)

pub data Block { form: BlockForm, width: Int }

pub type BlockForm = select(Select)

// Lists of conditions have been split at AND.
pub data Select { joins: List<Join>, filters: List<Term>, outputs: List<Term>, is_distinct: Bool }

pub data Join { source: Int, kind: JoinKind, conditions: List<Term> }

pub fn Plan.root(self) -> Int { @blocks.size - 1 }

// The tables and views that the plan reads directly.
pub fn Plan.reads(self) -> List<Id> {
  Set.of(@sources.filter_map(source => if source is :relation(id) { id } else { none })).keys()
}
