import random
import ./helpers { one_line }
import ./refusal { Refusal }
import ./resolve { Heading, resolve_text }
import ./values { Column, Rows, Type, Value }

fn heading(id: Int, names: Str) -> Heading {
  Heading { id, columns: names.words().map(name => Column { name, kind: :integer }) }
}

fn table_of(rows: Str) -> Frozen<Rows> {
  Frozen.of(rows.split(';').map(row => row.words().map(cell => Type.integer.read(cell) else :null)))
}

// The rows of a query on t(a, k) and u(k, b), or why it fails. A dash stands for NULL.
fn evaluated(sql: Str) -> Text {
  headings: resolve.Headings = Map.of_pairs([("t", heading(1, "a k")), ("u", heading(2, "k b"))])
  inputs = Map.of_pairs([(1, table_of("10 1;20 2;30 2;40 -")), (2, table_of("2 5;3 6;- 7"))])
  rows = evaluate(resolve_text(sql, headings).plan, inputs) catch Refusal(refusal) {
    return refusal.message
  }

  one_line(rows)
}

test "filters and expressions" {
  expect evaluated("SELECT a + k FROM t WHERE k <> 1 OR a > 30") == "22;32;-"
  expect evaluated("SELECT DISTINCT k FROM t") == "1;2;-"
  expect evaluated("SELECT NULL AND FALSE, NULL OR FALSE, coalesce(NULL, 2)") == "false - 2"
  expect evaluated("SELECT CASE k WHEN 1 THEN 'x' WHEN NULL THEN 'y' END FROM t") == "x;-;-;-"
  expect evaluated("SELECT CASE WHEN k <> 1 THEN 4 / (k - 1) ELSE 0 END FROM t") == "0;4;4;0"
  expect evaluated("SELECT 4 / (k - 1) FROM t") == "division by zero"
}

test "joins, in which NULL matches nothing" {
  expect evaluated("SELECT * FROM t NATURAL JOIN u") == "2 20 5;2 30 5"
  expect evaluated("SELECT a, b FROM t LEFT JOIN u ON t.k = u.k AND a > 20")
    == "10 -;20 -;30 5;40 -"
  expect evaluated("SELECT * FROM t RIGHT JOIN u USING (k)") == "2 20 5;2 30 5;3 - 6;- - 7"
  expect evaluated("SELECT k FROM t FULL JOIN u USING (k) WHERE a IS NULL OR b IS NULL")
    == "1;-;3;-"
  expect evaluated("SELECT x, b FROM (SELECT a AS x FROM t WHERE k = 1) s, u") == "10 5;10 6;10 7"
}

test "groupings" {
  expect evaluated("SELECT k, count(*), sum(a) FROM t GROUP BY k") == "1 1 10;2 2 50;- 1 40"
  expect evaluated("SELECT k + 1 AS n FROM t GROUP BY n HAVING min(a) > 10") == "3;-"
  expect evaluated("SELECT a / 25 * 2, max(a) FROM t GROUP BY a / 25") == "0 20;2 40"
  expect evaluated("SELECT count(k), count(DISTINCT k) FROM t") == "3 2"
  expect evaluated("SELECT count(*), sum(a) FROM t WHERE FALSE") == "0 -"
  expect evaluated("SELECT count(*) FROM t WHERE FALSE GROUP BY k") == ""
  expect evaluated("SELECT 7 FROM t GROUP BY ()") == "7"
}

test "in GROUP BY, a column of the table hides an output of the same name" {
  expect evaluated("SELECT k AS a FROM t GROUP BY 1") == "1;2;-"
  expect evaluated("SELECT k AS a FROM t GROUP BY a")
    == "t.k has to be in GROUP BY or inside an aggregate"
}

test "an aggregate needs a group" {
  sql = each(
    "SELECT 1 FROM t WHERE sum(a) > 1",
    "SELECT sum(max(a)) FROM t",
    "SELECT sum(a) FROM t GROUP BY 1",
  )
  expect evaluated(sql) == "an aggregate isn't allowed here"
}

test "set operations match columns by position" {
  expect evaluated("SELECT k FROM t UNION ALL SELECT k FROM u") == "1;2;2;-;2;3;-"
  expect evaluated("SELECT k FROM t UNION SELECT k FROM u ORDER BY k DESC") == "-;3;2;1"
  expect evaluated("SELECT k FROM t INTERSECT SELECT k FROM u") == "2;-"
  expect evaluated("SELECT k FROM t EXCEPT SELECT 1") == "2;-"
  expect evaluated("SELECT k FROM t UNION SELECT * FROM u") == "this side has 2 columns, not 1"
  expect evaluated("SELECT k FROM t UNION SELECT 'x'") == "the two sides have different types for k"
}

test "ordering and limits" {
  expect evaluated("SELECT a FROM t ORDER BY k NULLS FIRST, a DESC") == "40;10;30;20"
  expect evaluated("SELECT a FROM t ORDER BY 1 DESC LIMIT 2 OFFSET 1") == "30;20"
  expect evaluated("SELECT a FROM t LIMIT 9223372036854775807 OFFSET 9223372036854775807") == ""
  expect evaluated("SELECT k FROM t GROUP BY k ORDER BY sum(a) DESC LIMIT 1") == "2"
  expect evaluated("(SELECT a FROM t LIMIT 2) ORDER BY a DESC") == "20;10"
  expect evaluated("SELECT DISTINCT k FROM t ORDER BY a")
    == "SELECT DISTINCT can only be ordered by its own columns"
}

test "in ORDER BY, an output hides a column of the same name" {
  expect evaluated("SELECT -a AS a FROM t ORDER BY a LIMIT 1") == "-40"
  expect evaluated("SELECT -a AS a FROM t ORDER BY t.a LIMIT 1") == "-10"
}

test "a subquery sees the row around it, unless it has the name itself" {
  expect evaluated("SELECT a FROM t WHERE EXISTS (SELECT * FROM u WHERE k = t.k)") == "20;30"
  expect evaluated("SELECT (SELECT max(b) + a FROM u WHERE k = 2) FROM t") == "15;25;35;45"
  expect evaluated("SELECT k, (SELECT b FROM u WHERE u.k = t.k) FROM t GROUP BY k") == "1 -;2 5;- -"
  expect evaluated("SELECT (SELECT a) FROM t GROUP BY k")
    == "t.a has to be in GROUP BY or inside an aggregate"
  expect evaluated("SELECT (SELECT max(a) FROM u) FROM t")
    == "an aggregate has to use a column of its own query"
  expect evaluated("SELECT (SELECT b FROM u)")
    == "a subquery that stands for a value gave more than one row"
}

test "a subquery in a FROM sees the queries around it" {
  expect evaluated(
    "SELECT (SELECT max(b) FROM t x JOIN (SELECT 1 AS k, b FROM u WHERE b * 4 <= a) s USING (k)) FROM t"
  ) == "-;5;7;7"
  expect evaluated("SELECT (WITH w AS (SELECT a + 1 AS n) SELECT n FROM w) FROM t") == "11;21;31;41"
}

test "IN is unknown where a NULL might have matched" {
  expect evaluated("SELECT k IN (SELECT k FROM u) FROM t") == "-;true;true;-"
  expect evaluated("SELECT k NOT IN (SELECT k FROM u WHERE FALSE) FROM t") == "true;true;true;true"
  expect evaluated("SELECT k IN (SELECT k FROM u WHERE b = a / 4) FROM t") == "false;true;-;false"
}

test "IN is right when its sets are too many to keep" {
  expect evaluated(
    "SELECT a * 2 IN (SELECT x.a + y.a - 10 * b + 50 FROM t x, t y, u WHERE x.a < t.a) FROM t"
  ) == "false;true;true;false"
}

test "a name from WITH hides a table, but only in its own query" {
  expect evaluated(
    "WITH t AS (SELECT max(a) AS m FROM t), v AS (SELECT * FROM t) SELECT * FROM t, v"
  ) == "40 40"
  expect evaluated("SELECT count(*) FROM (WITH t AS (SELECT 1 AS a) SELECT a FROM t) s, t") == "4"
}

test "a filter doesn't turn a match into an unmatched row" {
  expect evaluated("SELECT a, b FROM t LEFT JOIN u ON TRUE WHERE t.k = u.k") == "20 5;30 5"
  expect evaluated("SELECT b FROM t RIGHT JOIN u USING (k) WHERE a IS NULL") == "6;7"
}

test "joins and subqueries on equal keys don't try every pair" {
  headings: resolve.Headings = Map.of_pairs([("t", heading(1, "k"))])
  rows: Rows = List.filled_by(20_000, k => [Value.integer(k)])
  sql = each(
    "SELECT count(*) FROM t, t u WHERE t.k = u.k + 1",
    "SELECT count(*) FROM t WHERE EXISTS (SELECT 1 FROM t u WHERE u.k = t.k + 1)",
  )
  inputs = Map.of_pairs([(1, Frozen.of(rows))])
  expect evaluate(resolve_text(sql, headings).plan, inputs)[0][0] == :integer(19_999)
}

// Counts the rows of t(k, half) that meet a condition. There are too many to try every pair.
fn count_among_many(condition: Str) -> Value {
  headings: resolve.Headings = Map.of_pairs([("t", heading(1, "k half"))])
  rows: Rows = List.filled_by(40_000, k => [Value.integer(k), Value.integer(k % 2)])
  plan = resolve_text("SELECT count(*) FROM t WHERE {condition}", headings).plan
  evaluate(plan, Map.of_pairs([(1, Frozen.of(rows))]))[0][0]
}

test "an IN that depends on the row around it doesn't try every pair" {
  expect count_among_many("k + 2 IN (SELECT k FROM t u WHERE u.half = t.half)") == :integer(39_998)
}

test "no kind of subquery tries every pair, whether its key has few values or many" {
  key = each("half", "k")
  rest = "FROM t u WHERE u.{key} = t.{key}"
  condition = each(
    "EXISTS (SELECT k {rest})",
    "k <= (SELECT max(k) {rest})",
    "k IN (SELECT k {rest})",
    "k + 1 NOT IN (SELECT k {rest})",
  )
  expect count_among_many(condition) == :integer(40_000)
}

// Counts what's selected from o(id, kind, ref, c), whose rows are too many to try every pair. An
// even id has the kind 'num' and itself as its ref, and an odd one has a ref that can't be cast.
fn count_from_orders(from: Str) -> Value {
  var orders = heading(1, "id kind ref c")
  for at in [1, 2] { orders.columns[at].kind = :text }
  rows: Rows = List.filled_by(40_000, id => {
    (kind, ref) = if id % 2 == 0 { ("num", "{id}") } else { ("note", "n/a") }
    [Value.integer(id), :text(kind), :text(ref), :integer(id / 4)]
  })

  plan = resolve_text("SELECT count(*) FROM {from}", Map.of_pairs([("o", orders)])).plan
  evaluate(plan, Map.of_pairs([(1, Frozen.of(rows))]))[0][0]
}

test "a join on a guarded cast doesn't try every pair" {
  expect count_from_orders("o JOIN o t ON o.kind = 'num' AND CAST(o.ref AS INT) = t.id")
    == :integer(20_000)
}

test "no guarded key tries every pair, whichever table it's on and wherever it's written" {
  on = each(
    "o.kind = 'num' AND CAST(o.ref AS INT) = t.id",
    "o.id % 2 = t.id * 0 AND t.id = CAST(o.ref AS INT)",
    "o.id % 2 = 0 AND t.c >= 0 AND t.id = (SELECT o.id / (1 - o.id % 2))",
  )
  from = each(
    "o t JOIN o ON {on}",
    "o, o t WHERE {on}",
    "o FULL JOIN o t ON {on} WHERE o.c = t.c",
    "o t WHERE EXISTS (SELECT 1 FROM o WHERE {on})",
  )
  expect count_from_orders(from) == :integer(20_000)
}

test "a subquery whose key is on its second table doesn't try every pair" {
  subquery = "SELECT 1 FROM o l JOIN o m ON l.id = m.id WHERE m.c = o.id"
  expect count_from_orders("o WHERE EXISTS ({subquery})") == :integer(10_000)
}

test "no kind of subquery tries every pair, however its key is joined to its first table" {
  rest = each(
    "FROM o l, o m WHERE o.id = m.c AND m.id = l.id",
    "FROM o l LEFT JOIN o m USING (id) WHERE m.c + 1 = o.id + 1",
    "FROM o l JOIN o m ON l.id = m.id JOIN o n ON n.id = m.id WHERE n.c = o.id",
    "FROM o l JOIN o m ON l.kind = 'num' AND CAST(l.ref AS INT) = m.id WHERE m.id / 4 = o.id",
    "FROM o l JOIN o m USING (id) JOIN o n USING (id) WHERE m.kind = o.kind AND n.c = o.id",
    "FROM o l JOIN o m USING (id) WHERE l.id % 2 = 0 AND m.id / 4 = o.id",
    "FROM o l JOIN o m USING (id) WHERE l.kind = o.kind AND m.c = o.id",
  )
  condition = each(
    "EXISTS (SELECT 1 {rest})",
    "o.id IN (SELECT l.c {rest})",
    "o.id = (SELECT max(l.c) {rest})",
  )
  expect count_from_orders("o WHERE {condition}") == :integer(10_000)
}

test "an EXISTS that soon finds a row doesn't list all the others" {
  rest =
    each("l.id = m.id WHERE m.kind = o.kind AND l.id <> o.id", "l.kind = m.kind WHERE m.id = o.id")
  expect count_from_orders("o WHERE EXISTS (SELECT 1 FROM o l JOIN o m ON {rest})")
    == :integer(40_000)
}

// Counts what's selected from o(id, amt), which holds (i, i % 7), and c(id, cap), which holds
// (i, i % 5) and has a quarter as many rows.
fn count_from_pairs(size: Size, from: Str) -> Value {
  headings: resolve.Headings =
    Map.of_pairs([("o", heading(1, "id amt")), ("c", heading(2, "id cap"))])
  o: Rows = List.filled_by(size, id => [Value.integer(id), :integer(id % 7)])
  c: Rows = List.filled_by(size / 4, id => [Value.integer(id), :integer(id % 5)])
  plan = resolve_text("SELECT count(*) FROM {from}", headings).plan
  evaluate(plan, Map.of_pairs([(1, Frozen.of(o)), (2, Frozen.of(c))]))[0][0]
}

test "a join to one chosen row doesn't try every pair" {
  from = each("o JOIN c ON c.id = 3 WHERE", "c JOIN o ON c.id = 3 WHERE", "o, c WHERE c.id = 3 AND")
  expect count_from_pairs(200_000, "{from} o.amt > c.cap") == :integer(85_713)
}

// Whether the count is that from a table of just the rows of c that meet the condition, which is
// written where the ? is. There are too many rows to try every pair.
fn counts_as_if_chosen_first(from: Str, condition: Str) -> Bool {
  chosen = "(SELECT * FROM c WHERE {condition}) c"
  count_from_pairs(40_000, from.replace("?", condition).replace("#", "c"))
    == count_from_pairs(40_000, from.replace("?", "TRUE").replace("#", chosen))
}

test "no condition on one table tries every pair, whichever table comes first" {
  condition = each(
    "c.id IN (3, 8)",
    "c.id > 1 AND c.id < 4",
    "c.id / 2 = 1",
    "CAST('3' AS INT) = c.id",
    "c.id = (SELECT max(cap) FROM c)",
    "c.id IN (SELECT 3)",
    "EXISTS (SELECT 1 WHERE c.id = 3)",
  )
  expect counts_as_if_chosen_first("{each("o JOIN #", "# JOIN o")} ON ? WHERE amt > cap", condition)
}

test "no kind of join to one chosen row tries every pair, wherever that's chosen" {
  from = each(
    "o JOIN # ON amt > cap WHERE ?",
    "# JOIN o ON amt > cap AND ?",
    "o JOIN # ON amt = cap AND ?",
    "o JOIN # ON ? AND amt / cap > 0 WHERE c.id < 9",
    "o LEFT JOIN # ON ? AND amt > cap",
    "# LEFT JOIN o ON ? WHERE amt > cap",
    "o FULL JOIN # ON ? WHERE amt > cap",
    "# JOIN o ON TRUE JOIN o p ON p.id = o.id AND ?",
    "o JOIN o p USING (id), # WHERE p.amt > cap AND ?",
    "o WHERE EXISTS (SELECT 1 FROM # WHERE c.id > o.id AND ?)",
  )
  expect counts_as_if_chosen_first(from, "c.id = 3")
}

fn pick(edit rng: random.Rng, choices: [Text]) -> Text { choices[rng.below(choices.size)] }

// Mostly an `=` between the two tables, or a test of one. It may divide by a column d, which has
// the odd zero.
fn random_condition(edit rng: random.Rng, left: Str, right: Str) -> Text {
  (x, y) = if rng.below(2) == 0 { (left, right) } else { (right, left) }
  key = "{y}.{pick(edit rng, ["a", "b"])}"
  risky = pick(edit rng, ["{x}.a / {x}.d", "{x}.b / {x}.d", "(SELECT count(*) * {x}.b / {x}.d)"])
  guard =
    pick(edit rng, ["{x}.d <> 0", "{x}.d <> 0", "{y}.d <> 0", "{x}.d = {y}.a", "{x}.d > {y}.d"])
  pick(edit rng, [
    "{x}.a = {key}",
    "{x}.b + 1 = {key}",
    "coalesce({x}.b, 1) = {key}",
    "{guard} AND {risky} = {key}",
    "{guard} AND {risky} = {key}",
    "{guard} AND {risky} < {pick(edit rng, [key, "9"])}",
    "({x}.a IS NULL OR {x}.a <> {key})",
    "{key} {pick(edit rng, ["= 2", "< 3", "IS NULL", "IN (SELECT 1 UNION SELECT 7)"])}",
    pick(edit rng, ["{risky} = 1", "{guard} AND {risky} > 1", "{x}.a / {y}.d = 1 AND {key} = 3"]),
  ])
}

fn random_conditions(edit rng: random.Rng, lefts: [Text], rights: [Text]) -> Text {
  List
    .filled_by(1 + rng.below(3) / 2, _ => {
      random_condition(edit rng, pick(edit rng, lefts), pick(edit rng, rights))
    })
    .join(" AND ")
}

fn random_joins(edit rng: random.Rng, tables: [Text]) -> Text {
  var sql = tables[0]
  for at in 1..tables.size {
    kind = pick(edit rng, ["", "", "", "", "", "", "LEFT", "LEFT", "RIGHT", "FULL"])
    on = random_conditions(edit rng, tables[..at], [tables[at]])
    sql += " {kind} JOIN {tables[at]} ON {pick(edit rng, [on, on, on, "TRUE"])}"
  }

  sql
}

// The rows of a query on random tables o, l, m and n, with shortcuts and then without any. They're
// none if it fails.
fn with_and_without_shortcuts(edit rng: random.Rng, sql: Str) -> (Rows?, Rows?) {
  var headings = resolve.Headings(), inputs = Inputs()
  for id, name in ["o", "l", "m", "n"] {
    headings[name] = heading(id, "id a b d")
    rows = List.filled_by(1 + rng.below(45), at => {
      cells = [rng.below(3) + 1, rng.below(20), min(rng.below(20), 1)]
      "{at} {cells.map(cell => if rng.below(12) == 0 { "-" } else { "{cell}" }).join(" ")}"
    })

    inputs[id] = table_of(rows.join(";"))
  }

  plan = resolve_text(sql, headings).plan
  schedules = schedules_of(plan)
  var usual = Evaluator(plan, inputs, schedules), plain = Evaluator(plan, inputs, schedules)
  for source in 0..plan.sources.size { plain.shortcuts[source] = Frozen.of(List<Shortcut>()) }
  (usual.rows_unless_failed(), plain.rows_unless_failed())
}

fn Evaluator.rows_unless_failed(edit self) -> Rows? {
  @rows(@plan.root()) catch Refusal(_) { return none }
}

test "with shortcuts, a join gives the same rows in the same order, or fails as before" (
  seed: u64,
) {
  var rng = random.new(seed)
  for _ in 0..10 {
    tables: List<Text> = if rng.below(2) == 0 { ["o", "l"] } else { ["o", "l", "m"] }
    filter = pick(edit rng, ["TRUE", random_conditions(edit rng, ["o"], tables[1..])])
    sql = "SELECT * FROM {random_joins(edit rng, tables)} WHERE {filter}"
    (usual, plain) = with_and_without_shortcuts(edit rng, sql)
    expect usual == plain
  }
}

test "with shortcuts, a subquery that worked gives the same answer" (seed: u64) {
  var rng = random.new(seed)
  for _ in 0..10 {
    tables: List<Text> = if rng.below(2) == 0 { ["l", "m"] } else { ["l", "m", "n"] }
    rest = "FROM {random_joins(edit rng, tables)} WHERE {random_conditions(edit rng, ["o"], tables[1..])}"
    subquery = pick(edit rng, [
      "EXISTS (SELECT 1 {rest})",
      "o.b IN (SELECT l.b {rest})",
      "(SELECT sum(l.id * 50 + coalesce(m.id, 49)) {rest})",
      "(SELECT l.id * 50 + coalesce(m.id, 49) {rest} LIMIT 1 OFFSET {rng.below(3)})",
    ])
    (usual, plain) = with_and_without_shortcuts(edit rng, "SELECT {subquery} FROM o")

    // A row that the key rules out may be skipped before it can fail, as NOTES.md says.
    expect plain is none or usual == plain
  }
}

test "a condition guards those after it" {
  expect evaluated("SELECT a FROM t, u WHERE b <> 6 AND 20 / (6 - b) = a") == "20"
  expect evaluated("SELECT a FROM t JOIN u ON b <> 6 AND 20 / (6 - b) = a") == "20"
  expect evaluated("SELECT a FROM t JOIN u USING (k) WHERE 2 / (t.k - 1) = 2") == "20;30"
}

test "a condition keeps a row just when its value is true" {
  truths = List.filled_by(3, _ => each("TRUE", "FALSE", "NULL"))
  inner = "{each("", "NOT ")}({truths[0]} {each("AND", "OR")} {truths[1]})"
  condition = "{each("", "NOT ")}({inner} {each("AND", "OR")} {truths[2]})"
  expect (evaluated("SELECT 1 WHERE {condition}") == "1")
    == (evaluated("SELECT {condition}") == "true")
}

test "EXISTS doesn't take the rows that it skipped for unmatched ones" {
  query = "SELECT x.a FROM t RIGHT JOIN t x USING (a) WHERE 40 / coalesce(t.a, 0) > 1"
  expect evaluated(query) == "10;20"
  expect evaluated("SELECT EXISTS ({query})") == "true"
}

test "EXISTS says whether its query has rows, under any joins, if that query works" {
  kinds = List.filled_by(2, _ => each("INNER", "LEFT", "RIGHT", "FULL"))
  joins = "t x {kinds[0]} JOIN t y USING ({each("a", "k")}) {kinds[1]} JOIN t z ON z.a = y.a"

  // This fails on a row that an outer join has padded.
  filter = "40 / coalesce({each("x", "y", "z")}.a, 0) = {each(0, 1, 4)}"
  count = evaluated("SELECT count(*) FROM {joins} WHERE {filter}")
  expect count == "division by zero"
    or evaluated("SELECT EXISTS (SELECT * FROM {joins} WHERE {filter})") == "{count != "0"}"
}

test "deep expressions that are stacked through WITH don't overflow the stack" {
  layers =
    List.filled_by(40, at => "c{at + 1} AS (SELECT (SELECT a FROM c{at}){" + 0".repeat(400)} AS a)")
  expect evaluated(
    "WITH c0 AS (SELECT 1 AS a), {layers.join(", ")} SELECT * FROM c40"
  ) fails TooDeep {}
}
