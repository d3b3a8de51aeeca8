// Where each name in a query was written, and what it was found to mean. The resolver notes this
// as it goes, so that code which edits a definition never has to resolve a name itself.
import ./edits { Edit, insertion }
import ./plan { Term }
import ./scope { Field }
import ./syntax { Entry, Name }
import ./tokens { Span, spell }
import ./values { Column }

// `tables` has an entry for each of the plan's sources, and `blocks` for each of its blocks.
pub data Outline {
  tables: List<TableSite> = [],
  blocks: List<BlockSite> = [],
  references: List<Reference> = [],
  with_clauses: List<WithSite> = [],
}

// A table in a FROM. A subquery has no `name`. `shared` are the names that it's joined on.
pub data TableSite {
  name: Name?,
  alias: Name?,
  known_as: Text,
  end: Size,
  columns: List<Column>,
  shared: List<Text>,
  implicit_join: ImplicitJoin?,
}

pub type ImplicitJoin = using(List<Name>, Span) | natural(Span)

// Only a select has `items`. If it has no GROUP BY or HAVING, `group_at` is where one would go.
pub data BlockSite {
  span: Span,
  columns: List<Column>,
  keys: List<OutputKey> = [],
  items: List<ItemSite> = [],
  group_at: Size? = none,
}

// A key of a GROUP BY or an ORDER BY that stands for an output, by its name or else its number.
pub data OutputKey { span: Span, position: Int, is_name: Bool }

// The item gives the block's outputs from `first` on.
pub data ItemSite { form: ItemForm, entry: Entry, first: Int, fields: List<Field> }

pub type ItemForm = wildcard(qualifier: Name?) | value(ValueSite)

// `column` is set if the whole value is a column's name. If it `is_nameless`, a script can't have
// it name the column of a view, a WITH or a subquery in FROM.
pub data ValueSite { end: Size, alias: Name?, column: Name?, is_nameless: Bool }

// The edit that lets a nameless item name a column, and keeps what that's called.
pub fn ItemSite.missing_alias(self) -> Edit? {
  if not (@form is :value(value) and value.is_nameless) { return none }
  insertion(@entry.span.end, " AS {spell(@fields[0].name)}")
}

pub data Reference { qualifier: Name?, name: Name, term: Term }

pub data WithSite { span: Span, tables: List<CommonSite>, removal: WithRemoval }

// What it takes to remove a whole WITH. In an expression, the word may be all that marks the
// parentheses around it as a subquery's. Then some pairs after it go too, or a stub has to stay.
pub type WithRemoval = with_parentheses(List<Span>) | leaves_stub

pub data CommonSite { name: Name, entry: Entry, block: Int }
