// INSERT, UPDATE and DELETE. Each returns the number of rows that it touched.
import ./database { Database }
import ./refusal { refuse, refuse_at }
import ./resolve { Resolved, resolve }
import ./schema { Relation }
import ./statements { NewRows }
import ./syntax { Body, Entry, Expression, Item, ItemForm, Join, Name, Query, Select }
import ./tokens { Span, spell }
import ./values { Rows, Value, common_type }

pub fn table_named(database: Database, name: Str) -> Relation {
  table = database.schema.named(name)
  if not table.is_table() {
    fail refuse("{table.label()} is a view, and only tables hold rows")
  }

  table
}

pub fn positions_of(table: Relation, names: [Text]) -> List<Int> {
  var positions = List<Int>()
  for name in names {
    position = table.position(name)
    if positions.has(position) { fail refuse("{spell(name)} is listed twice") }
    positions.push(position)
  }

  positions
}

// Columns that aren't listed are NULL.
pub fn insert(edit database: Database, name: Str, columns: List<Name>?, source: NewRows) -> Int {
  table = table_named(database, name)
  names = columns.map(listed => listed.map(column => column.text))
    else table.columns.map(column => column.name)
  positions = positions_of(table, names)
  var rows = Rows()
  match source {
    :query(query) => rows = fitted_rows(database, query, table, positions)
    :values(lists) => for list in lists {
      rows.append(
        fitted_rows(
          database,
          select_of(list.map(value => ItemForm.value(value, none)), [], list[0].span),
          table,
          positions,
        )
      )
    }
  }

  count = rows.size
  database.add_rows(table.id(), rows)
  count
}

fn fitted_rows(database: Database, query: Query, table: Relation, positions: [Int]) -> Rows {
  resolved = resolve(query, database.schema.headings)
  check_fit(resolved.columns, table, positions, query.span.start)
  database.run(resolved.plan).map(given => {
    var row = List.filled(table.columns.size, Value.null)
    for at, position in positions { row[position] = given[at] }
    row
  })
}

fn check_fit(given: [values.Column], table: Relation, positions: [Int], at: Int) {
  if given.size != positions.size {
    fail refuse_at(at, "expected {positions.size.with_noun("value", "values")}, not {given.size}")
  }

  for index, position in positions {
    column = table.columns[position]
    if common_type(column.kind, given[index].kind) is none {
      fail refuse_at(at, "{spell(column.name)} is {column.kind.name}, not {given[index].kind.name}")
    }
  }
}

// Every new value is computed from the table as it was before the statement.
pub fn update(
  edit database: Database,
  name: Str,
  assignments: [(Name, Expression)],
  filter: Expression?,
  span: Span,
) -> Int {
  table = table_named(database, name)
  positions = positions_of(table, assignments.map(((column, _)) => column.text))
  width = table.columns.size
  resolved = marked_rows(database, table, filter, assignments.map(((_, value)) => value), span)
  check_fit(resolved.columns[width + 1..], table, positions, span.start)
  var rows = database.run(resolved.plan), count = 0
  for edit row in rows {
    if row[width] == :boolean(true) {
      count += 1
      for at, position in positions { row.swap(position, width + 1 + at) }
    }

    row.truncate(width)
  }

  database.set_rows(table.id(), rows)
  count
}

pub fn delete(edit database: Database, name: Str, filter: Expression?, span: Span) -> Int {
  table = table_named(database, name)
  var rows = database.run(marked_rows(database, table, filter, [], span).plan)
  count_before = rows.size
  rows.retain(row => row[table.columns.size] != :boolean(true))
  for edit row in rows { row.truncate(table.columns.size) }
  count = count_before - rows.size
  database.set_rows(table.id(), rows)
  count
}

// Resolves `SELECT *, CASE WHEN filter THEN TRUE END, CASE WHEN filter THEN value END, ... FROM t`.
fn marked_rows(
  database: Database,
  table: Relation,
  filter: Expression?,
  new_values: [Expression],
  span: Span,
) -> Resolved {
  origin = syntax.Origin.named(Name { text: table.definition.name, span })
  join = Join { kind: :inner, origin, alias: none, table_span: span, condition: :always }
  var items: List<ItemForm> = [:wildcard(none)]

  // A mistake in the filter is reported as one in a WHERE, since nobody wrote the CASE.
  _ = resolve(select_of(items, [join], span, filter), database.schema.headings)

  yes = Expression { form: :literal(:boolean(true)), span }
  null = Expression { form: :literal(:null), span }
  for value in List.filled(1, yes) + new_values {
    choice = Expression { form: :apply(:case_when, [filter else yes, value, null]), span }
    items.push(:value(choice, none))
  }

  resolve(select_of(items, [join], span), database.schema.headings)
}

fn select_of(
  forms: [ItemForm],
  take joins: List<Join>,
  span: Span,
  filter: Expression? = none,
) -> Query {
  items = forms.map(form => Item { form, entry: Entry { span, comma: none } })
  select = Select { items, joins, filter, group_at: span.end }
  Query { common: none, body: Body { form: :select(Box.of(select)), span }, span }
}
