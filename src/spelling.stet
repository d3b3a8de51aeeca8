// Writes out what a bare name, a `*` or an implicit join stood for.
import ./plan { Slot, Term }
import ./tokens { spell }

// What a query's tables and their columns are called in the text that's being written.
pub trait Naming {
  table_alias(self, source: Int) -> Text
  column_name(self, slot: Slot) -> Text
}

// Each column gets its table's alias, so that it can't be misread.
pub fn spelled<T: Naming>(naming: T, term: Term) -> Text {
  match term {
    :slot(slot) => "{spell(naming.table_alias(slot.source))}.{spell(naming.column_name(slot))}"
    :apply(:coalesce, [left, right]) =>
      "COALESCE({spelled(naming, left)}, {spelled(naming, right)})"
    :apply(:equal, [left, right]) => "{spelled(naming, left)} = {spelled(naming, right)}"
    else => panic("no name stands for such a term")
  }
}

// One output of a `*`, with an alias if it needs one to have this name. If it `is_bare`, a column
// goes without its table's alias.
pub fn spelled_item<T: Naming>(naming: T, term: Term, name: Str, is_bare: Bool) -> Text {
  :slot(slot) = term else return "{spelled(naming, term)} AS {spell(name)}"
  column = naming.column_name(slot)
  written = if is_bare { spell(column) } else { spelled(naming, term) }
  if column == name { written } else { "{written} AS {spell(name)}" }
}
