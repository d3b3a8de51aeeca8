// Sorts the columns of a table or a view into those that a change keeps and those that are gone.
import ./lineage { Part }
import ./plan { Id }
import ./schema { Relation }
import ./values { Column }

// Both lists are in the relation's order. `gone` has positions.
pub data ColumnSplit { relation: Id, kept: List<Column> = [], gone: List<Int> = [] }

// For a removal, which takes these parts.
pub fn split_by_parts(relation: Relation, gone: Set<Part>) -> ColumnSplit {
  split(relation, column => gone.has(Part { relation: relation.id(), column }))
}

// For a replacement, which gives a view these columns instead. They're matched by name.
pub fn split_by_names(view: Relation, columns: [Column]) -> ColumnSplit {
  split(view, at => not columns.any(column => column.name == view.columns[at].name))
}

fn split(relation: Relation, is_gone: fn(Int) -> Bool) -> ColumnSplit {
  var sorted = ColumnSplit { relation: relation.id() }
  for at, column in relation.columns {
    if is_gone(at) { sorted.gone.push(at) } else { sorted.kept.push(column) }
  }

  sorted
}

pub fn ColumnSplit.gone_parts(self) -> List<Part> {
  @gone.map(column => Part { relation: @relation, column })
}
