// SQL has to mean here what it does in PostgreSQL, or be refused. Chosen cases come first, then
// random ones whose meaning there is known from how they're built, and then the commands' messages.
import server/scenarios { run_command }
import ./helpers { answer, catalog, place_of_refusal, refusal_of, table_t }
import ./main { numbers, printed, refused, result_of, shop, with_catalog }
import ./parse_query { parse }
import ./refusal { Refusal }
import ./resolve { resolve }
import ./tangles { Tangler }
import ./values { Rows }

// Queries that PostgreSQL reads another way, with a ^ at the fault, and the way to write each.
const misleading: List<(Text, Text)> = [
  ("SELECT 1 FROM t, t u ^RIGHT JOIN t v ON TRUE", "CROSS JOIN"),
  ("SELECT 1 FROM t, t u LEFT JOIN t v ON TRUE ^FULL OUTER JOIN t w ON TRUE", "CROSS JOIN"),
  ("SELECT 1 FROM t, t u CROSS JOIN t v ^NATURAL RIGHT JOIN (SELECT 1 AS z) w", "CROSS JOIN"),
  ("SELECT a ^ISNULL FROM t", "IS NULL"),
  ("SELECT a + 1 ^notNull FROM t", "IS NOT NULL"),
  ("SELECT a FROM t ^isnull", "AS isnull"),
  ("SELECT CAST(a AS INT) FROM t ORDER BY b, ^A DESC", "alias"),
  ("SELECT (CAST(CAST(t.a AS TEXT) AS INT)) FROM t ORDER BY ^(a)", "alias"),
  ("(SELECT a, CAST(a AS BOOL) FROM t) UNION SELECT 1, TRUE ORDER BY ^a", "alias"),
  ("SELECT CASE WHEN b > 2 THEN 0 ELSE a END FROM t ORDER BY ^a", "Give the CASE an alias"),
  ("SELECT CASE b WHEN 2 THEN 0 ELSE CAST(t.a AS INT) END FROM t ORDER BY ^a", "alias"),
  ("SELECT (SELECT a FROM t u LIMIT 1) FROM t ORDER BY ^a", "Give the subquery an alias"),
  ("SELECT (SELECT -b AS a UNION SELECT 1 LIMIT 1) FROM t ORDER BY ^a", "alias"),
  (
    "SELECT CAST((SELECT CASE b WHEN 2 THEN 0 ELSE (SELECT a) END) AS INT) FROM t ORDER BY ^a",
    "CAST",
  ),
  ("SELECT CAST(count(*) AS TEXT) FROM t ORDER BY ^count", "Give the CAST an alias"),
  ("SELECT 1 FROM (SELECT a, ^(CAST(b AS TEXT)) FROM t) s", "this CAST"),
  ("WITH p AS (SELECT a, ^CASE a WHEN 1 THEN b END FROM t) SELECT 1", "this CASE"),
  ("SELECT 1 FROM t JOIN ((SELECT ^(SELECT 1 AS a)) UNION SELECT 2) s ON TRUE", "this subquery"),
  ("SELECT a FROM t WHERE a IN (^(SELECT b FROM t))", "or = (SELECT ...)"),
  ("SELECT a NOT IN ( ^(((SELECT 1)))) AS n FROM t", "Write NOT IN (SELECT ...)"),
  ("SELECT a FROM t ^-- big ones\rWHERE a > 1\n", "line feed"),
  ("SELECT a FROM t ^--\r\r WHERE (a > 1\r\n)", "line feed"),
]

test "what PostgreSQL reads another way is refused wherever a query can go" {
  (query, advice) = misleading[each(0..misleading.size)]
  nested = each(
    query,
    "SELECT 1 WHERE EXISTS ({query})",
    "SELECT 1 FROM ({query}) s",
    "WITH unread AS ({query}) SELECT 1",
  )
  sql = table_t + each(
    "CREATE VIEW x AS {nested}",
    "CREATE VIEW x AS SELECT 1; CREATE OR REPLACE MATERIALIZED VIEW x (n) AS {nested}",
    "INSERT INTO t (a) {nested}",
    "UPDATE t SET a = (SELECT 1 FROM ({nested}) s)",
    "DELETE FROM t WHERE EXISTS ({nested})",
  )
  script = sql.replace("^", "")
  expect refusal_of(script).contains(advice) and place_of_refusal(script) == sql.find('^')
}

fn strict_answer(query: Str) -> Text {
  _ = parse(query, :strict)
  answer(catalog(table_t), query)
}

test "what only looks like that is accepted" {
  count = "SELECT count(*) FROM t"
  expect strict_answer("{count} CROSS JOIN t u RIGHT JOIN t v ON FALSE") == "3"
  expect strict_answer("{count}, (SELECT 1 FROM t u RIGHT JOIN t v ON FALSE) s") == "9"
  expect strict_answer("{count} FULL JOIN t u ON FALSE, t v LEFT JOIN t w ON FALSE") == "18"
  expect strict_answer(`SELECT a AS isnull, b "notnull" FROM t AS notnull WHERE notnull.a = 1`)
    == "1 2"
  expect strict_answer("SELECT CAST(a AS BOOL) FROM t ORDER BY {each("t.a", "1", "a + 0")}")
    == "false;true;true"
  expect strict_answer("SELECT CAST(a AS TEXT) s, CAST(b AS TEXT) FROM t ORDER BY a")
    == "0 6;1 2;3 -"
  expect strict_answer("SELECT a FROM t UNION SELECT CAST(a AS INT) FROM t ORDER BY a") == "0;1;3"
  expect strict_answer(
    "{count} {each("-- x\r\n", "-- x\r\r\n", "/* x\ry */", "\r")}WHERE a > 1 -- y\r"
  ) == "1"
  expect strict_answer("SELECT length('--\rx')") == "4"
}

test "ORDER BY a is accepted beside a CASE or a subquery that PostgreSQL wouldn't call a" {
  (output, rows) = each(
    ("CASE WHEN b > 0 THEN a END", "0;1;-"),
    ("CASE a WHEN 0 THEN a ELSE b END", "0;2;-"),
    ("CASE WHEN b > 2 THEN 9 ELSE -a END", "9;-1;-3"),
    ("CASE WHEN b > 2 THEN 9 ELSE a END AS c", "9;1;3"),
    ("(SELECT a AS c)", "0;1;3"),
    ("(SELECT b UNION ALL SELECT a LIMIT 1)", "6;2;-"),
    ("1 IN (SELECT a)", "false;true;false"),
    ("EXISTS (SELECT a WHERE b > 2)", "true;false;false"),
  )
  expect strict_answer("SELECT {output} FROM t ORDER BY a") == rows
}

test "ORDER BY a sorts by the column beside a subquery whose * is called a" {
  expect strict_answer("SELECT (SELECT * FROM (SELECT -t.a AS a) s) FROM t ORDER BY a") == "0;-1;-3"
}

// Each column sorts the rows in another order than the function that it's named after.
const table_w = """
  CREATE TABLE w (name TEXT, length INT, abs INT, max INT);
  INSERT INTO w VALUES ('aaa', 1, -2, 3), ('b', 2, -3, 1), ('cc', 3, -1, 2);
  """

// `name` is that of a column, a call or an alias inside it, if PostgreSQL would pass one out.
// Otherwise that calls it `fallback`.
data Output { sql: Text, name: Text? = none, fallback: Text = "?column?", is_wrapped: Bool = false }

fn Tangler.output(edit self, depth: Int) -> Output {
  if depth == 0 {
    return match @rng.below(6) {
      0 => Output { sql: @pick(["length", "w.length"]), name: "length" }
      1 => Output { sql: "length(name)", name: "length" }
      2 => Output { sql: "abs(CAST(abs AS INT))", name: "abs" }
      3 => Output { sql: "(SELECT max(x.max - w.max) FROM w x)", name: "max", is_wrapped: true }
      else => Output { sql: @pick(["-max", "CAST(max AS INT) + 0", "(SELECT abs) * 1"]) }
    }
  }

  inner = @output(depth - 1)
  wrapped = Output { ..inner, is_wrapped: true }
  test = @pick(["WHEN max < 0", "max WHEN 0"])
  match @rng.below(6) {
    0 => Output { ..inner, sql: "({inner.sql})" }
    1 => Output { ..wrapped, sql: "CAST({inner.sql} AS INT)", fallback: "int4" }
    2 => Output { ..wrapped, sql: "CASE {test} THEN abs ELSE {inner.sql} END", fallback: "case" }
    3 => Output { sql: "CASE WHEN TRUE THEN {inner.sql} END", fallback: "case", is_wrapped: true }
    4 => Output {
      ..wrapped,
      sql: "(SELECT {inner.sql}{@pick(["", " UNION SELECT 0 WHERE FALSE"])})",
    }
    else => Output { ..wrapped, sql: "(SELECT {inner.sql} AS abs)", name: "abs" }
  }
}

// The name of the first column of the view v, or where the script is refused.
type Naming = named(Text) | refused(at: Int?)

fn naming(script: Str) -> Naming {
  database = catalog(script) catch Refusal(problem) { return :refused(problem.at) }
  :named(database.schema.named("v").columns[0].name)
}

test "a column that a query can read has PostgreSQL's name, or has to be given one" (seed: u64) {
  var tangler = Tangler(seed)
  output = tangler.output(tangler.rng.below(4))
  var select = "SELECT ^ FROM w"
  for _ in 0..tangler.rng.below(3) {
    select = tangler.pick(["({select}) LIMIT 2", "({select}) UNION SELECT CAST('1' AS INT)"])
  }

  for place in ["?", "SELECT * FROM (?) s", "WITH p AS (?) SELECT * FROM p"] {
    script = "{table_w} CREATE VIEW v AS {place.replace("?", select)}"
    expected: Naming = if output.is_wrapped {
      :refused(script.find('^'))
    } else {
      :named(output.name else "?column?")
    }

    expect naming(script.replace("^", output.sql)) == expected
    expect naming(script.replace("^", "{output.sql} AS n")) == :named("n")
  }

  listed = "{table_w} CREATE VIEW v (n) AS {select.replace("^", output.sql)}"
  expect naming(listed) == :named("n")
}

// What becomes of a query from the command line.
type QueryResult = rows(Rows) | refused | failed

fn run_query(sql: Str) -> QueryResult {
  database = catalog(table_w)
  query = parse(sql, :strict) catch Refusal(_) { return :refused }
  plan = resolve(query, database.schema.headings).plan
  QueryResult.rows(database.run(plan)) catch Refusal(_) { :failed }
}

test "ORDER BY a name sorts as in PostgreSQL, or is refused" (seed: u64) {
  var tangler = Tangler(seed)
  output = tangler.output(tangler.rng.below(4))
  for key in ["length", "abs", "max"] {
    rest = "FROM w ORDER BY {key}"
    named = run_query("SELECT {output.sql} AS \"{output.name else output.fallback}\" {rest}")
    expect named is :rows(_)
    is_misleading = output.is_wrapped and output.name == key
    expect run_query("SELECT {output.sql} {rest}") == if is_misleading { :refused } else { named }
  }
}

// Puts what's between each < and > in this many pairs of parentheses.
fn with_pairs(sql: Str, count: Int) -> Text {
  sql.replace("<", "(".repeat(count)).replace(">", ")".repeat(count))
}

test "more parentheses change no answer, or else they're refused" {
  rows = each("FROM w WHERE FALSE", "FROM w WHERE max = 1", "FROM w")
  select = each("SELECT max {rows}", "WITH p AS (SELECT max {rows}) SELECT * FROM p")
  member = "length {each("IN", "NOT IN")}"
  (form, is_refused) = each(
    ("SELECT {member} <(?)> FROM w", true),
    ("SELECT {member} (<(?)>, <2>) FROM w", false),
    ("SELECT {member} (<<(?)> + 1>) FROM w", false),
    ("SELECT {member} (<2>) FROM w", false),
    ("SELECT <EXISTS (?)> IN (<EXISTS <(?)>>) FROM w", false),
    ("SELECT <<length> = <(?)>> FROM w", false),
    ("WITH q AS <(?)> SELECT * FROM q, <(?)> s", false),
    ("<<(?)> UNION <(?)>> ORDER BY <1>", false),
  )
  sql = form.replace("?", select)
  plain = run_query(with_pairs(sql, 0))
  expect plain != :refused
  expect run_query(with_pairs(sql, each(1, 2, 3))) == if is_refused { :refused } else { plain }
}

test "SQL that would lose rows or a WHERE is refused, with its place" with scenarios {
  with_catalog(shop, () => {
    query =
      run_command("db query 'SELECT count(*) FROM best, paid RIGHT JOIN totals ON id = total'")
    expect query.exit_code == 1 and query.stderr.starts_with("lineage: line 1, column 33: ")

    sql = "\nCREATE VIEW big AS SELECT id FROM paid -- only the big ones\rWHERE amount > 9\n;\n"
    change = run_command("db {each("plan", "apply")}", input: sql)
    expect change.exit_code == 1 and change.stderr.starts_with("lineage: line 2, column 40: ")
  })
}

test "a CAST with no alias can't make a DELETE take every row" with scenarios {
  with_catalog(numbers, () => {
    cast = "SELECT CAST(id AS INTEGER) FROM raw"
    delete = "DELETE FROM t WHERE id IN (SELECT id FROM bad);"
    expect run_command("db apply", input: "CREATE VIEW bad AS {cast};\n{delete}") == refused(
      "line 1, column 27: this CAST would name a column differently than in PostgreSQL. "
        + "Give it an alias with AS"
    )

    _ = printed("db apply", "CREATE VIEW bad (id) AS {cast};\n{delete}")
    expect result_of("SELECT * FROM t") == "id 1 3"
  })
}

test "a CAST needs no alias in a query's own result, or on a later side" with scenarios {
  with_catalog(numbers, () => {
    cast = "SELECT CAST(id AS INTEGER) FROM raw"
    _ = printed("db apply", "CREATE VIEW sides AS SELECT id FROM u UNION ALL {cast}")
    expect result_of("SELECT * FROM sides") == "id 2"
    expect result_of(cast) == "?column? 2"
  })
}

test "ORDER BY x is refused beside a CAST of a call to x" with scenarios {
  with_catalog(numbers, () => {
    result =
      run_command("db query 'SELECT CAST(length(name) AS INTEGER) FROM w ORDER BY length LIMIT 1'")
    expect result.exit_code == 1 and result.stdout == ""
    expect result.stderr.starts_with("lineage: line 1, column 54: ORDER BY length could mean")
  })
}

test "IN is refused if its list is one subquery, and says how to write each meaning"
    with scenarios {
  with_catalog(numbers, () => {
    expect run_command("db query 'SELECT id FROM t WHERE id NOT IN ((SELECT id FROM u))'")
      == refused(
        "line 1, column 35: this would be a list of one value, unlike in PostgreSQL. "
          + "Write NOT IN (SELECT ...) for the subquery's rows, or <> (SELECT ...) for its one value"
      )

    expect result_of("SELECT id FROM t WHERE id NOT IN (SELECT id FROM u)") == "id 1 2 3"
    expect result_of("SELECT id FROM t WHERE id <> (SELECT id FROM u)") == "id"
    expect result_of("SELECT id FROM t WHERE id IN ((SELECT 1), 2)") == "id 1 2"
  })
}
