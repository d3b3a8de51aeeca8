import random
import ./helpers { one_line }
import ./refusal { Refusal }
import ./resolve { Heading, resolve_text }
import ./values { Column, Rows, Type, Value }

pub fn heading(id: Int, names: Str) -> Heading {
  Heading { id, columns: names.words().map(name => Column { name, kind: :integer }) }
}

fn table_of(rows: Str) -> Frozen<Rows> {
  Frozen.of(rows.split(';').map(row => row.words().map(cell => Type.integer.read(cell) else :null)))
}

// The rows of a query on t(a, k) and u(k, b), or why it fails. A dash stands for NULL.
fn evaluated(sql: Str) -> Text {
  headings: resolve.Headings = Map.of_pairs([("t", heading(1, "a k")), ("u", heading(2, "k b"))])
  inputs = Map.of_pairs([(1, table_of("10 1;20 2;30 2;40 -")), (2, table_of("2 5;3 6;- 7"))])
  rows = evaluate(resolve_text(sql, headings).plan, inputs) catch Refusal(refusal) {
    return refusal.message
  }

  one_line(rows)
}

test "filters and expressions" {
  expect evaluated("SELECT a + k FROM t WHERE k <> 1 OR a > 30") == "22;32;-"
  expect evaluated("SELECT DISTINCT k FROM t") == "1;2;-"
  expect evaluated("SELECT NULL AND FALSE, NULL OR FALSE, coalesce(NULL, 2)") == "false - 2"
  expect evaluated("SELECT CASE k WHEN 1 THEN 'x' WHEN NULL THEN 'y' END FROM t") == "x;-;-;-"
  expect evaluated("SELECT CASE WHEN k <> 1 THEN 4 / (k - 1) ELSE 0 END FROM t") == "0;4;4;0"
  expect evaluated("SELECT 4 / (k - 1) FROM t") == "division by zero"
}

test "joins, in which NULL matches nothing" {
  expect evaluated("SELECT * FROM t NATURAL JOIN u") == "2 20 5;2 30 5"
  expect evaluated("SELECT a, b FROM t LEFT JOIN u ON t.k = u.k AND a > 20")
    == "10 -;20 -;30 5;40 -"
  expect evaluated("SELECT * FROM t RIGHT JOIN u USING (k)") == "2 20 5;2 30 5;3 - 6;- - 7"
  expect evaluated("SELECT k FROM t FULL JOIN u USING (k) WHERE a IS NULL OR b IS NULL")
    == "1;-;3;-"
  expect evaluated("SELECT x, b FROM (SELECT a AS x FROM t WHERE k = 1) s, u") == "10 5;10 6;10 7"
}

test "groupings" {
  expect evaluated("SELECT k, count(*), sum(a) FROM t GROUP BY k") == "1 1 10;2 2 50;- 1 40"
  expect evaluated("SELECT k + 1 AS n FROM t GROUP BY n HAVING min(a) > 10") == "3;-"
  expect evaluated("SELECT a / 25 * 2, max(a) FROM t GROUP BY a / 25") == "0 20;2 40"
  expect evaluated("SELECT count(k), count(DISTINCT k) FROM t") == "3 2"
  expect evaluated("SELECT count(*), sum(a) FROM t WHERE FALSE") == "0 -"
  expect evaluated("SELECT count(*) FROM t WHERE FALSE GROUP BY k") == ""
  expect evaluated("SELECT 7 FROM t GROUP BY ()") == "7"
}

test "in GROUP BY, a column of the table hides an output of the same name" {
  expect evaluated("SELECT k AS a FROM t GROUP BY 1") == "1;2;-"
  expect evaluated("SELECT k AS a FROM t GROUP BY a")
    == "t.k has to be in GROUP BY or inside an aggregate"
}

test "an aggregate needs a group" {
  sql = each(
    "SELECT 1 FROM t WHERE sum(a) > 1",
    "SELECT sum(max(a)) FROM t",
    "SELECT sum(a) FROM t GROUP BY 1",
  )
  expect evaluated(sql) == "an aggregate isn't allowed here"
}

test "set operations match columns by position" {
  expect evaluated("SELECT k FROM t UNION ALL SELECT k FROM u") == "1;2;2;-;2;3;-"
  expect evaluated("SELECT k FROM t UNION SELECT k FROM u ORDER BY k DESC") == "-;3;2;1"
  expect evaluated("SELECT k FROM t INTERSECT SELECT k FROM u") == "2;-"
  expect evaluated("SELECT k FROM t EXCEPT SELECT 1") == "2;-"
  expect evaluated("SELECT k FROM t UNION SELECT * FROM u") == "this side has 2 columns, not 1"
  expect evaluated("SELECT k FROM t UNION SELECT 'x'") == "the two sides have different types for k"
}

test "ordering and limits" {
  expect evaluated("SELECT a FROM t ORDER BY k NULLS FIRST, a DESC") == "40;10;30;20"
  expect evaluated("SELECT a FROM t ORDER BY 1 DESC LIMIT 2 OFFSET 1") == "30;20"
  expect evaluated("SELECT a FROM t LIMIT 9223372036854775807 OFFSET 9223372036854775807") == ""
  expect evaluated("SELECT k FROM t GROUP BY k ORDER BY sum(a) DESC LIMIT 1") == "2"
  expect evaluated("(SELECT a FROM t LIMIT 2) ORDER BY a DESC") == "20;10"
  expect evaluated("SELECT DISTINCT k FROM t ORDER BY a")
    == "SELECT DISTINCT can only be ordered by its own columns"
}

test "in ORDER BY, an output hides a column of the same name" {
  expect evaluated("SELECT -a AS a FROM t ORDER BY a LIMIT 1") == "-40"
  expect evaluated("SELECT -a AS a FROM t ORDER BY t.a LIMIT 1") == "-10"
}

test "a subquery sees the row around it, unless it has the name itself" {
  expect evaluated("SELECT a FROM t WHERE EXISTS (SELECT * FROM u WHERE k = t.k)") == "20;30"
  expect evaluated("SELECT (SELECT max(b) + a FROM u WHERE k = 2) FROM t") == "15;25;35;45"
  expect evaluated("SELECT k, (SELECT b FROM u WHERE u.k = t.k) FROM t GROUP BY k") == "1 -;2 5;- -"
  expect evaluated("SELECT (SELECT a) FROM t GROUP BY k")
    == "t.a has to be in GROUP BY or inside an aggregate"
  expect evaluated("SELECT (SELECT max(a) FROM u) FROM t")
    == "an aggregate has to use a column of its own query"
  expect evaluated("SELECT (SELECT b FROM u)")
    == "a subquery that stands for a value gave more than one row"
}

test "a subquery in a FROM sees the queries around it" {
  expect evaluated(
    "SELECT (SELECT max(b) FROM t x JOIN (SELECT 1 AS k, b FROM u WHERE b * 4 <= a) s USING (k)) FROM t"
  ) == "-;5;7;7"
  expect evaluated("SELECT (WITH w AS (SELECT a + 1 AS n) SELECT n FROM w) FROM t") == "11;21;31;41"
}

test "IN is unknown where a NULL might have matched" {
  expect evaluated("SELECT k IN (SELECT k FROM u) FROM t") == "-;true;true;-"
  expect evaluated("SELECT k NOT IN (SELECT k FROM u WHERE FALSE) FROM t") == "true;true;true;true"
  expect evaluated("SELECT k IN (SELECT k FROM u WHERE b = a / 4) FROM t") == "false;true;-;false"
}

test "IN is right when its sets are too many to keep" {
  expect evaluated(
    "SELECT a * 2 IN (SELECT x.a + y.a - 10 * b + 50 FROM t x, t y, u WHERE x.a < t.a) FROM t"
  ) == "false;true;true;false"
}

test "a name from WITH hides a table, but only in its own query" {
  expect evaluated(
    "WITH t AS (SELECT max(a) AS m FROM t), v AS (SELECT * FROM t) SELECT * FROM t, v"
  ) == "40 40"
  expect evaluated("SELECT count(*) FROM (WITH t AS (SELECT 1 AS a) SELECT a FROM t) s, t") == "4"
}

test "a filter doesn't turn a match into an unmatched row" {
  expect evaluated("SELECT a, b FROM t LEFT JOIN u ON TRUE WHERE t.k = u.k") == "20 5;30 5"
  expect evaluated("SELECT b FROM t RIGHT JOIN u USING (k) WHERE a IS NULL") == "6;7"
}

test "a condition guards those after it" {
  expect evaluated("SELECT a FROM t, u WHERE b <> 6 AND 20 / (6 - b) = a") == "20"
  expect evaluated("SELECT a FROM t JOIN u ON b <> 6 AND 20 / (6 - b) = a") == "20"
  expect evaluated("SELECT a FROM t JOIN u USING (k) WHERE 2 / (t.k - 1) = 2") == "20;30"
}

test "a condition keeps a row just when its value is true" {
  truths = List.filled_by(3, _ => each("TRUE", "FALSE", "NULL"))
  inner = "{each("", "NOT ")}({truths[0]} {each("AND", "OR")} {truths[1]})"
  condition = "{each("", "NOT ")}({inner} {each("AND", "OR")} {truths[2]})"
  expect (evaluated("SELECT 1 WHERE {condition}") == "1")
    == (evaluated("SELECT {condition}") == "true")
}

test "EXISTS doesn't take the rows that it skipped for unmatched ones" {
  query = "SELECT x.a FROM t RIGHT JOIN t x USING (a) WHERE 40 / coalesce(t.a, 0) > 1"
  expect evaluated(query) == "10;20"
  expect evaluated("SELECT EXISTS ({query})") == "true"
}

test "EXISTS says whether its query has rows, under any joins, if that query works" {
  kinds = List.filled_by(2, _ => each("INNER", "LEFT", "RIGHT", "FULL"))
  joins = "t x {kinds[0]} JOIN t y USING ({each("a", "k")}) {kinds[1]} JOIN t z ON z.a = y.a"

  // This fails on a row that an outer join has padded.
  filter = "40 / coalesce({each("x", "y", "z")}.a, 0) = {each(0, 1, 4)}"
  count = evaluated("SELECT count(*) FROM {joins} WHERE {filter}")
  expect count == "division by zero"
    or evaluated("SELECT EXISTS (SELECT * FROM {joins} WHERE {filter})") == "{count != "0"}"
}

test "deep expressions that are stacked through WITH don't overflow the stack" {
  layers =
    List.filled_by(40, at => "c{at + 1} AS (SELECT (SELECT a FROM c{at}){" + 0".repeat(400)} AS a)")
  expect evaluated(
    "WITH c0 AS (SELECT 1 AS a), {layers.join(", ")} SELECT * FROM c40"
  ) fails TooDeep {}
}

fn pick(edit rng: random.Rng, choices: [Text]) -> Text { choices[rng.below(choices.size)] }

// Mostly an `=` between the two tables, or a test of one. It may divide by a column d, which has
// the odd zero.
fn random_condition(edit rng: random.Rng, left: Str, right: Str) -> Text {
  (x, y) = if rng.below(2) == 0 { (left, right) } else { (right, left) }
  key = "{y}.{pick(edit rng, ["a", "b"])}"
  risky = pick(edit rng, ["{x}.a / {x}.d", "{x}.b / {x}.d", "(SELECT count(*) * {x}.b / {x}.d)"])
  guard =
    pick(edit rng, ["{x}.d <> 0", "{x}.d <> 0", "{y}.d <> 0", "{x}.d = {y}.a", "{x}.d > {y}.d"])
  pick(edit rng, [
    "{x}.a = {key}",
    "{x}.b + 1 = {key}",
    "coalesce({x}.b, 1) = {key}",
    "{guard} AND {risky} = {key}",
    "{guard} AND {risky} = {key}",
    "{guard} AND {risky} < {pick(edit rng, [key, "9"])}",
    "({x}.a IS NULL OR {x}.a <> {key})",
    "{key} {pick(edit rng, ["= 2", "< 3", "IS NULL", "IN (SELECT 1 UNION SELECT 7)"])}",
    pick(edit rng, ["{risky} = 1", "{guard} AND {risky} > 1", "{x}.a / {y}.d = 1 AND {key} = 3"]),
  ])
}

fn random_conditions(edit rng: random.Rng, lefts: [Text], rights: [Text]) -> Text {
  List
    .filled_by(1 + rng.below(3) / 2, _ => {
      random_condition(edit rng, pick(edit rng, lefts), pick(edit rng, rights))
    })
    .join(" AND ")
}

fn random_joins(edit rng: random.Rng, tables: [Text]) -> Text {
  var sql = tables[0]
  for at in 1..tables.size {
    kind = pick(edit rng, ["", "", "", "", "", "", "LEFT", "LEFT", "RIGHT", "FULL"])
    on = random_conditions(edit rng, tables[..at], [tables[at]])
    sql += " {kind} JOIN {tables[at]} ON {pick(edit rng, [on, on, on, "TRUE"])}"
  }

  sql
}

// The rows of a query on random tables o, l, m and n, with shortcuts and then without any. They're
// none if it fails.
fn with_and_without_shortcuts(edit rng: random.Rng, sql: Str) -> (Rows?, Rows?) {
  var headings = resolve.Headings(), inputs = Inputs()
  for id, name in ["o", "l", "m", "n"] {
    headings[name] = heading(id, "id a b d")
    rows = List.filled_by(1 + rng.below(45), at => {
      cells = [rng.below(3) + 1, rng.below(20), min(rng.below(20), 1)]
      "{at} {cells.map(cell => if rng.below(12) == 0 { "-" } else { "{cell}" }).join(" ")}"
    })

    inputs[id] = table_of(rows.join(";"))
  }

  plan = resolve_text(sql, headings).plan
  schedules = schedules_of(plan)
  var usual = Evaluator(plan, inputs, schedules), plain = Evaluator(plan, inputs, schedules)
  for source in 0..plan.sources.size { plain.shortcuts[source] = Frozen.of(List<Shortcut>()) }
  (usual.rows_unless_failed(), plain.rows_unless_failed())
}

fn Evaluator.rows_unless_failed(edit self) -> Rows? {
  @rows(@plan.root()) catch Refusal(_) { return none }
}

test "with shortcuts, a join gives the same rows in the same order, or fails as before" (
  seed: u64,
) {
  var rng = random.new(seed)
  for _ in 0..10 {
    tables: List<Text> = if rng.below(2) == 0 { ["o", "l"] } else { ["o", "l", "m"] }
    filter = pick(edit rng, ["TRUE", random_conditions(edit rng, ["o"], tables[1..])])
    sql = "SELECT * FROM {random_joins(edit rng, tables)} WHERE {filter}"
    (usual, plain) = with_and_without_shortcuts(edit rng, sql)
    expect usual == plain
  }
}

test "with shortcuts, a subquery that worked gives the same answer" (seed: u64) {
  var rng = random.new(seed)
  for _ in 0..10 {
    tables: List<Text> = if rng.below(2) == 0 { ["l", "m"] } else { ["l", "m", "n"] }
    rest = "FROM {random_joins(edit rng, tables)} WHERE {random_conditions(edit rng, ["o"], tables[1..])}"
    subquery = pick(edit rng, [
      "EXISTS (SELECT 1 {rest})",
      "o.b IN (SELECT l.b {rest})",
      "(SELECT sum(l.id * 50 + coalesce(m.id, 49)) {rest})",
      "(SELECT l.id * 50 + coalesce(m.id, 49) {rest} LIMIT 1 OFFSET {rng.below(3)})",
    ])
    (usual, plain) = with_and_without_shortcuts(edit rng, "SELECT {subquery} FROM o")

    // A row that the key rules out may be skipped before it can fail, as NOTES.md says.
    expect plain is none or usual == plain
  }
}
