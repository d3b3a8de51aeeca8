// Draws SQL whose meaning in PostgreSQL is known from how it's built. Each has to mean the same
// here, or be refused.
import ./helpers { catalog }
import ./parse_query { parse }
import ./refusal { Refusal }
import ./resolve { resolve }
import ./tangles { Tangler }
import ./values { Rows }

// Each column sorts the rows in another order than the function that it's named after.
const start = """
  CREATE TABLE w (name TEXT, length INT, abs INT, max INT);
  INSERT INTO w VALUES ('aaa', 1, -2, 3), ('b', 2, -3, 1), ('cc', 3, -1, 2);
  """

// `name` is that of a column, a call or an alias inside it, if PostgreSQL would pass one out.
// Otherwise that calls it `fallback`.
data Output { sql: Text, name: Text? = none, fallback: Text = "?column?", is_wrapped: Bool = false }

fn Tangler.output(edit self, depth: Int) -> Output {
  if depth == 0 {
    return match @rng.below(6) {
      0 => Output { sql: @pick(["length", "w.length"]), name: "length" }
      1 => Output { sql: "length(name)", name: "length" }
      2 => Output { sql: "abs(CAST(abs AS INT))", name: "abs" }
      3 => Output { sql: "(SELECT max(x.max - w.max) FROM w x)", name: "max", is_wrapped: true }
      else => Output { sql: @pick(["-max", "CAST(max AS INT) + 0", "(SELECT abs) * 1"]) }
    }
  }

  inner = @output(depth - 1)
  wrapped = Output { ..inner, is_wrapped: true }
  test = @pick(["WHEN max < 0", "max WHEN 0"])
  match @rng.below(6) {
    0 => Output { ..inner, sql: "({inner.sql})" }
    1 => Output { ..wrapped, sql: "CAST({inner.sql} AS INT)", fallback: "int4" }
    2 => Output { ..wrapped, sql: "CASE {test} THEN abs ELSE {inner.sql} END", fallback: "case" }
    3 => Output { sql: "CASE WHEN TRUE THEN {inner.sql} END", fallback: "case", is_wrapped: true }
    4 => Output {
      ..wrapped,
      sql: "(SELECT {inner.sql}{@pick(["", " UNION SELECT 0 WHERE FALSE"])})",
    }
    else => Output { ..wrapped, sql: "(SELECT {inner.sql} AS abs)", name: "abs" }
  }
}

// The name of the first column of the view v, or where the script is refused.
type Naming = named(Text) | refused(at: Int?)

fn naming(script: Str) -> Naming {
  database = catalog(script) catch Refusal(problem) { return :refused(problem.at) }
  :named(database.schema.named("v").columns[0].name)
}

test "a column that a query can read has PostgreSQL's name, or has to be given one" (seed: u64) {
  var tangler = Tangler(seed)
  output = tangler.output(tangler.rng.below(4))
  var select = "SELECT ^ FROM w"
  for _ in 0..tangler.rng.below(3) {
    select = tangler.pick(["({select}) LIMIT 2", "({select}) UNION SELECT CAST('1' AS INT)"])
  }

  for place in ["?", "SELECT * FROM (?) s", "WITH p AS (?) SELECT * FROM p"] {
    script = "{start} CREATE VIEW v AS {place.replace("?", select)}"
    expected: Naming = if output.is_wrapped {
      :refused(script.find('^'))
    } else {
      :named(output.name else "?column?")
    }

    expect naming(script.replace("^", output.sql)) == expected
    expect naming(script.replace("^", "{output.sql} AS n")) == :named("n")
  }

  listed = "{start} CREATE VIEW v (n) AS {select.replace("^", output.sql)}"
  expect naming(listed) == :named("n")
}

// What becomes of a query from the command line.
type Outcome = rows(Rows) | refused | failed

fn outcome(sql: Str) -> Outcome {
  database = catalog(start)
  query = parse(sql, is_strict: true) catch Refusal(_) { return :refused }
  plan = resolve(query, database.schema.headings).plan
  Outcome.rows(database.run(plan)) catch Refusal(_) { :failed }
}

test "ORDER BY a name sorts as in PostgreSQL, or is refused" (seed: u64) {
  var tangler = Tangler(seed)
  output = tangler.output(tangler.rng.below(4))
  for key in ["length", "abs", "max"] {
    rest = "FROM w ORDER BY {key}"
    named = outcome("SELECT {output.sql} AS \"{output.name else output.fallback}\" {rest}")
    expect named is :rows(_)
    is_misleading = output.is_wrapped and output.name == key
    expect outcome("SELECT {output.sql} {rest}") == if is_misleading { :refused } else { named }
  }
}

// Puts what's between each < and > in this many pairs of parentheses.
fn with_pairs(sql: Str, count: Int) -> Text {
  sql.replace("<", "(".repeat(count)).replace(">", ")".repeat(count))
}

test "more parentheses change no answer, or else they're refused" {
  rows = each("FROM w WHERE FALSE", "FROM w WHERE max = 1", "FROM w")
  select = each("SELECT max {rows}", "WITH p AS (SELECT max {rows}) SELECT * FROM p")
  member = "length {each("IN", "NOT IN")}"
  (form, is_refused) = each(
    ("SELECT {member} <(?)> FROM w", true),
    ("SELECT {member} (<(?)>, <2>) FROM w", false),
    ("SELECT {member} (<<(?)> + 1>) FROM w", false),
    ("SELECT {member} (<2>) FROM w", false),
    ("SELECT <EXISTS (?)> IN (<EXISTS <(?)>>) FROM w", false),
    ("SELECT <<length> = <(?)>> FROM w", false),
    ("WITH q AS <(?)> SELECT * FROM q, <(?)> s", false),
    ("<<(?)> UNION <(?)>> ORDER BY <1>", false),
  )
  sql = form.replace("?", select)
  plain = outcome(with_pairs(sql, 0))
  expect plain != :refused
  expect outcome(with_pairs(sql, each(1, 2, 3))) == if is_refused { :refused } else { plain }
}
