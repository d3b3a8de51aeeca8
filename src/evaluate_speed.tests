// These queries have too many rows to try every pair, so a test only ends in time if its query is
// answered by an index or a shortcut.
import ./evaluate { Inputs, evaluate, heading }
import ./resolve { Headings, resolve_text }
import ./values { Row, Value }

data Table { name: Text, columns: Text, rows: List<Row> }

// Runs `SELECT count(*) FROM` the rest. Each column has the type of its first value.
fn count(tables: [Table], rest: Str) -> Value {
  var headings = Headings(), inputs = Inputs()
  for id, table in tables {
    var typed = heading(id, table.columns)
    for at, value in table.rows[0] { typed.columns[at].kind = value.kind() }
    headings[table.name] = typed
    inputs[id] = Frozen.of(table.rows)
  }

  evaluate(resolve_text("SELECT count(*) FROM {rest}", headings).plan, inputs)[0][0]
}

// A table of two columns, whose rows are (i, i % period).
fn cyclic(name: Str, columns: Str, size: Size, period: Int) -> Table {
  Table {
    name,
    columns,
    rows: List.filled_by(size, at => [Value.integer(at), :integer(at % period)]),
  }
}

fn halves(size: Size) -> List<Table> { [cyclic("t", "k half", size, 2)] }

fn amounts_and_caps(size: Size) -> List<Table> {
  [cyclic("o", "id amt", size, 7), cyclic("c", "id cap", size / 4, 5)]
}

// An even id has the kind 'num' and itself as its ref, and an odd one has a ref that can't be cast.
fn orders() -> List<Table> {
  rows: List<Row> = List.filled_by(40_000, id => {
    (kind, ref) = if id % 2 == 0 { ("num", "{id}") } else { ("note", "n/a") }
    [Value.integer(id), :text(kind), :text(ref), :integer(id / 4)]
  })

  [Table { name: "o", columns: "id kind ref c", rows }]
}

test "joins and subqueries on equal keys don't try every pair" {
  from =
    each("t, t u WHERE t.k = u.k + 1", "t WHERE EXISTS (SELECT 1 FROM t u WHERE u.k = t.k + 1)")
  expect count(halves(20_000), from) == :integer(19_999)
}

test "an IN that depends on the row around it doesn't try every pair" {
  expect count(halves(40_000), "t WHERE k + 2 IN (SELECT k FROM t u WHERE u.half = t.half)")
    == :integer(39_998)
}

test "no kind of subquery tries every pair, whether its key has few values or many" {
  key = each("half", "k")
  rest = "FROM t u WHERE u.{key} = t.{key}"
  condition = each(
    "EXISTS (SELECT k {rest})",
    "k <= (SELECT max(k) {rest})",
    "k IN (SELECT k {rest})",
    "k + 1 NOT IN (SELECT k {rest})",
  )
  expect count(halves(40_000), "t WHERE {condition}") == :integer(40_000)
}

test "a join on a guarded cast doesn't try every pair" {
  expect count(orders(), "o JOIN o t ON o.kind = 'num' AND CAST(o.ref AS INT) = t.id")
    == :integer(20_000)
}

test "no guarded key tries every pair, whichever table it's on and wherever it's written" {
  on = each(
    "o.kind = 'num' AND CAST(o.ref AS INT) = t.id",
    "o.id % 2 = t.id * 0 AND t.id = CAST(o.ref AS INT)",
    "o.id % 2 = 0 AND t.c >= 0 AND t.id = (SELECT o.id / (1 - o.id % 2))",
  )
  from = each(
    "o t JOIN o ON {on}",
    "o, o t WHERE {on}",
    "o FULL JOIN o t ON {on} WHERE o.c = t.c",
    "o t WHERE EXISTS (SELECT 1 FROM o WHERE {on})",
  )
  expect count(orders(), from) == :integer(20_000)
}

test "a subquery whose key is on its second table doesn't try every pair" {
  subquery = "SELECT 1 FROM o l JOIN o m ON l.id = m.id WHERE m.c = o.id"
  expect count(orders(), "o WHERE EXISTS ({subquery})") == :integer(10_000)
}

test "no kind of subquery tries every pair, however its key is joined to its first table" {
  rest = each(
    "FROM o l, o m WHERE o.id = m.c AND m.id = l.id",
    "FROM o l LEFT JOIN o m USING (id) WHERE m.c + 1 = o.id + 1",
    "FROM o l JOIN o m ON l.id = m.id JOIN o n ON n.id = m.id WHERE n.c = o.id",
    "FROM o l JOIN o m ON l.kind = 'num' AND CAST(l.ref AS INT) = m.id WHERE m.id / 4 = o.id",
    "FROM o l JOIN o m USING (id) JOIN o n USING (id) WHERE m.kind = o.kind AND n.c = o.id",
    "FROM o l JOIN o m USING (id) WHERE l.id % 2 = 0 AND m.id / 4 = o.id",
    "FROM o l JOIN o m USING (id) WHERE l.kind = o.kind AND m.c = o.id",
  )
  condition = each(
    "EXISTS (SELECT 1 {rest})",
    "o.id IN (SELECT l.c {rest})",
    "o.id = (SELECT max(l.c) {rest})",
  )
  expect count(orders(), "o WHERE {condition}") == :integer(10_000)
}

test "an EXISTS that soon finds a row doesn't list all the others" {
  rest =
    each("l.id = m.id WHERE m.kind = o.kind AND l.id <> o.id", "l.kind = m.kind WHERE m.id = o.id")
  expect count(orders(), "o WHERE EXISTS (SELECT 1 FROM o l JOIN o m ON {rest})")
    == :integer(40_000)
}

test "a join to one chosen row doesn't try every pair" {
  from = each("o JOIN c ON c.id = 3 WHERE", "c JOIN o ON c.id = 3 WHERE", "o, c WHERE c.id = 3 AND")
  expect count(amounts_and_caps(200_000), "{from} o.amt > c.cap") == :integer(85_713)
}

// Whether the count is that from a table of just the rows of c that meet the condition, which is
// written where the ? is. There are too many rows to try every pair.
fn counts_as_if_chosen_first(from: Str, condition: Str) -> Bool {
  chosen = "(SELECT * FROM c WHERE {condition}) c"
  tables = amounts_and_caps(40_000)
  count(tables, from.replace("?", condition).replace("#", "c"))
    == count(tables, from.replace("?", "TRUE").replace("#", chosen))
}

test "no condition on one table tries every pair, whichever table comes first" {
  condition = each(
    "c.id IN (3, 8)",
    "c.id > 1 AND c.id < 4",
    "c.id / 2 = 1",
    "CAST('3' AS INT) = c.id",
    "c.id = (SELECT max(cap) FROM c)",
    "c.id IN (SELECT 3)",
    "EXISTS (SELECT 1 WHERE c.id = 3)",
  )
  expect counts_as_if_chosen_first("{each("o JOIN #", "# JOIN o")} ON ? WHERE amt > cap", condition)
}

test "no kind of join to one chosen row tries every pair, wherever that's chosen" {
  from = each(
    "o JOIN # ON amt > cap WHERE ?",
    "# JOIN o ON amt > cap AND ?",
    "o JOIN # ON amt = cap AND ?",
    "o JOIN # ON ? AND amt / cap > 0 WHERE c.id < 9",
    "o LEFT JOIN # ON ? AND amt > cap",
    "# LEFT JOIN o ON ? WHERE amt > cap",
    "o FULL JOIN # ON ? WHERE amt > cap",
    "# JOIN o ON TRUE JOIN o p ON p.id = o.id AND ?",
    "o JOIN o p USING (id), # WHERE p.amt > cap AND ?",
    "o WHERE EXISTS (SELECT 1 FROM # WHERE c.id > o.id AND ?)",
  )
  expect counts_as_if_chosen_first(from, "c.id = 3")
}
