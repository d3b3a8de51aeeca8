// Operations on whole lists of rows. Unlike in `=`, NULL here equals NULL.
import ./plan { Arrange, SortKey }
import ./syntax { SetOperation }
import ./values { Row, Rows, is_less }

// Keeps the first of each row, in order.
pub fn distinct(take rows: Rows) -> Rows {
  var seen = Set<Row>()
  rows.retain(row => seen.add(row))
  rows
}

pub fn combine(operation: SetOperation, take left: Rows, take right: Rows) -> Rows {
  match operation {
    :union_all | :union => left.append(right)
    :intersect | :difference => {
      others = Set.of(right)
      left.retain(row => others.has(row) == (operation == :intersect))
    }
  }

  if operation == :union_all { left } else { distinct(left) }
}

// The sort is stable, so ties are broken the same way each time, and so is a LIMIT among them.
pub fn arrange(take rows: Rows, how: Arrange, width: Int) -> Rows {
  rows.sort_with((a, b) => comes_before(a, b, how.keys))
  rows.remove_range(0, min(how.offset, rows.size))
  if how.limit is some(limit) and limit < rows.size { rows.truncate(limit) }
  for edit row in rows { row.truncate(width) }
  rows
}

fn comes_before(a: Row, b: Row, keys: [SortKey]) -> Bool {
  for key in keys {
    first = a[key.column]
    second = b[key.column]
    if first == second { continue }
    if first == :null { return key.direction.nulls_first }
    if second == :null { return not key.direction.nulls_first }
    return is_less(first, second) != key.direction.is_descending
  }

  false
}
