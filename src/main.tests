// These tests run the real main on a simulated machine. This file has the everyday commands, and
// the helpers that the files main_*.tests share.
import server/scenarios { CommandResult, run_command }

pub const shop = """
  CREATE TABLE orders (id INTEGER, region TEXT, amount INTEGER, status TEXT);
  INSERT INTO orders VALUES (1, 'north', 30, 'paid'), (2, NULL, 5, 'paid'), (3, '', 9, 'void');
  -- Finance reads this.
  CREATE VIEW paid AS SELECT id, region, amount FROM orders WHERE status = 'paid';
  CREATE MATERIALIZED VIEW totals AS SELECT region, sum(amount) AS total FROM paid GROUP BY region;
  CREATE MATERIALIZED VIEW best AS SELECT max(total) AS top FROM totals;
  """

pub const numbers = """
  CREATE TABLE t (id INTEGER); INSERT INTO t VALUES (1), (2), (3);
  CREATE TABLE u (id INTEGER);
  CREATE TABLE old (x INTEGER);
  CREATE TABLE raw (id TEXT); INSERT INTO raw VALUES ('2');
  CREATE TABLE w (name TEXT, length INTEGER); INSERT INTO w VALUES ('aaa', 1), ('b', 2);
  """

const scripts: List<(Str, [u8])> = [
  ("shop.sql", shop),
  ("pay.sql", "UPDATE orders SET status = 'paid', amount = amount * 2"),
  ("rename.sql", "ALTER TABLE orders RENAME COLUMN amount TO cents"),
  ("drop.sql", "ALTER TABLE orders DROP COLUMN id CASCADE; UPDATE orders SET amount = 7"),
  ("add.sql", "INSERT INTO orders VALUES (4, 'north', 1, 'paid')"),
  ("replace.sql", "CREATE OR REPLACE MATERIALIZED VIEW paid AS SELECT * FROM orders WHERE id > 1"),
  ("prune.sql", "PUBLISH totals; PRUNE ALL"),
  ("more.csv", "region,amount,status\nsouth,100,paid\nnorth,2,paid\n"),
]

// Commands that print all of the catalog's state.
pub const reads: List<Text> = [
  "db show",
  "db query 'SELECT * FROM orders'",
  "db query 'SELECT * FROM totals, best'",
]

// Plays a scene on a machine that has those files, and no catalog yet.
pub fn with_machine(scene: fn()) { scenarios.run(main, autostart: false, files: scripts, scene) }

// Plays a scene once this script has been applied to a new catalog, which is called db.
pub fn with_catalog(sql: Str, scene: fn()) {
  with_machine(() => {
    expect printed("db init") == ""
    _ = printed("db apply", sql)
    scene()
  })
}

pub fn printed(arguments: Str, input: Str = "") -> Text {
  result = run_command(arguments, input: input)
  expect result.exit_code == 0 and result.stderr == ""
  result.stdout
}

pub fn refused(message: Str) -> CommandResult {
  CommandResult { exit_code: 1, stderr: "lineage: {message}\n" }
}

// The lines of a query's result, with spaces between them.
pub fn result_of(sql: Str) -> Text { printed("db query --csv \"{sql}\"").lines().join(" ") }

pub fn state() -> List<Text> { reads.map(command => printed(command)) }

test "rows are printed as a table or as CSV" with scenarios {
  with_catalog(shop, () => {
    expect printed("db query 'SELECT * FROM totals'")
      == "region  total\nnorth      30\nNULL        5\n"
    expect printed("db query --csv 'SELECT id, region FROM orders'")
      == "id,region\n1,north\n2,\n3,\"\"\n"
  })
}

test "loading a CSV file rebuilds what's built on the table" with scenarios {
  with_catalog(shop, () => {
    expect printed("db load Orders", "amount,status\n100,paid\n")
      == "insert 1 row into orders\nrebuild totals: 2 rows\nrebuild best: 1 row\nswitch to version 2\n"
    expect printed("db query 'SELECT * FROM best'") == "top\n105\n"
  })
}

test "a column that's only in a filter is needed by every layer above it" with scenarios {
  with_catalog(shop, () => {
    expect printed("db dependents orders.status") == """
      OUTPUT          DEPENDS ON      AS
      rows of paid    orders.status   filter
      rows of totals  rows of paid    source
      rows of best    rows of totals  source

      """
    expect printed("db unused") == ""
    expect printed("db unused paid") == "paid.id\n"
    expect printed("db dependents best") == "no view depends on best\n"
    expect run_command("db dependents orders.nope") == refused("orders has no column called nope")
  })
}

test "an output is traced back to the tables" with scenarios {
  with_catalog(shop, () => {
    expect printed("db sources totals.total") == """
      OUTPUT          DEPENDS ON      AS
      rows of totals  paid.region     group
      rows of totals  rows of paid    source
      totals.total    paid.amount     value
      rows of paid    orders.status   filter
      rows of paid    rows of orders  source
      paid.amount     orders.amount   value
      paid.region     orders.region   value

      values come from: orders.amount
      rows are decided by: orders.region, orders.status

      """
  })
}

test "a plan lists the steps and the rebuilds, and changes nothing" with scenarios {
  with_catalog(shop, () => {
    steps = "update 3 rows of orders\nrebuild totals: 3 rows\nrebuild best: 1 row\n"
    before = state()
    expect printed("db plan pay.sql")
      == steps + "nothing is changed: this is a plan for version 1\n"
    expect state() == before
    expect printed("db apply pay.sql --if-version 1") == steps + "switch to version 2\n"
    expect printed("db query 'SELECT * FROM best'") == "top\n 60\n"
    expect run_command("db apply pay.sql --if-version 1")
      == refused("the catalog is at version 2, not 1")
  })
}

test "a script that's refused partway changes nothing" with scenarios {
  with_catalog(shop, () => {
    before = state()
    expect run_command("db apply", input: "DELETE FROM orders;\nDELETE FROM orders WHERE nope")
      == refused("line 2, column 26: there's no column called nope")
    expect run_command(
      "db apply",
      input: "UPDATE orders SET amount = 9223372036854775807, region = ''",
    ) == refused("in totals: an integer doesn't fit in 64 bits")
    expect state() == before
  })
}

test "what show prints makes the same catalog again" with scenarios {
  with_catalog(shop, () => {
    _ = printed("db apply", `CREATE VIEW "Odd" AS SELECT 1 AS one -- last word`)
    expect printed("db show paid")
      .starts_with("-- Finance reads this.\nCREATE VIEW paid AS\nSELECT")
    _ = printed("copy init")
    _ = printed("copy apply", printed("db show"))
    expect printed("copy show") == printed("db show")
  })
}

test "a missing catalog or script is an error, and isn't created" with scenarios {
  with_catalog(shop, () => {
    expect run_command("typo apply add.sql").exit_code == 3
    expect run_command("typo show").stderr.contains("there's no catalog here")
    expect run_command("db apply typo.sql").exit_code == 3
    expect run_command("db init").exit_code == 3
    expect run_command("db frobnicate").exit_code == 2
  })
}
