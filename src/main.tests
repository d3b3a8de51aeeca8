// These tests run the real main on a simulated machine.
import server/scenarios { CommandResult, read_file_bytes, run_command }

pub const shop = """
  CREATE TABLE orders (id INTEGER, region TEXT, amount INTEGER, status TEXT);
  INSERT INTO orders VALUES (1, 'north', 30, 'paid'), (2, NULL, 5, 'paid'), (3, '', 9, 'void');
  -- Finance reads this.
  CREATE VIEW paid AS SELECT id, region, amount FROM orders WHERE status = 'paid';
  CREATE MATERIALIZED VIEW totals AS SELECT region, sum(amount) AS total FROM paid GROUP BY region;
  CREATE MATERIALIZED VIEW best AS SELECT max(total) AS top FROM totals;
  """

const scripts: List<(Str, [u8])> = [
  ("shop.sql", shop),
  ("pay.sql", "UPDATE orders SET status = 'paid', amount = amount * 2"),
  ("rename.sql", "ALTER TABLE orders RENAME COLUMN amount TO cents"),
  ("drop.sql", "ALTER TABLE orders DROP COLUMN id CASCADE; UPDATE orders SET amount = 7"),
  ("add.sql", "INSERT INTO orders VALUES (4, 'north', 1, 'paid')"),
  ("replace.sql", "CREATE OR REPLACE MATERIALIZED VIEW paid AS SELECT * FROM orders WHERE id > 1"),
  ("prune.sql", "PUBLISH totals; PRUNE ALL"),
  ("more.csv", "region,amount,status\nsouth,100,paid\nnorth,2,paid\n"),
]

// Commands that print all of the catalog's state.
pub const reads: List<Text> = [
  "db show",
  "db query 'SELECT * FROM orders'",
  "db query 'SELECT * FROM totals, best'",
]

// Plays a scene on a machine that has those files, and no catalog yet.
pub fn with_machine(scene: fn()) { scenarios.run(main, autostart: false, files: scripts, scene) }

// Plays a scene once this script has been applied to a new catalog, which is called db.
pub fn with_catalog(sql: Str, scene: fn()) {
  with_machine(() => {
    expect printed("db init") == ""
    _ = printed("db apply", sql)
    scene()
  })
}

pub fn printed(arguments: Str, input: Str = "") -> Text {
  result = run_command(arguments, input: input)
  expect result.exit_code == 0 and result.stderr == ""
  result.stdout
}

fn refused(message: Str) -> CommandResult {
  CommandResult { exit_code: 1, stderr: "lineage: {message}\n" }
}

pub fn state() -> List<Text> { reads.map(command => printed(command)) }

test "rows are printed as a table or as CSV" with scenarios {
  with_catalog(shop, () => {
    expect printed("db query 'SELECT * FROM totals'")
      == "region  total\nnorth      30\nNULL        5\n"
    expect printed("db query --csv 'SELECT id, region FROM orders'")
      == "id,region\n1,north\n2,\n3,\"\"\n"
  })
}

test "loading a CSV file rebuilds what's built on the table" with scenarios {
  with_catalog(shop, () => {
    expect printed("db load Orders", "amount,status\n100,paid\n")
      == "insert 1 row into orders\nrebuild totals: 2 rows\nrebuild best: 1 row\nswitch to version 2\n"
    expect printed("db query 'SELECT * FROM best'") == "top\n105\n"
  })
}

test "a column that's only in a filter is needed by every layer above it" with scenarios {
  with_catalog(shop, () => {
    expect printed("db dependents orders.status") == """
      OUTPUT          DEPENDS ON      AS
      rows of paid    orders.status   filter
      rows of totals  rows of paid    source
      rows of best    rows of totals  source

      """
    expect printed("db unused") == ""
    expect printed("db unused paid") == "paid.id\n"
    expect printed("db dependents best") == "no view depends on best\n"
    expect run_command("db dependents orders.nope") == refused("orders has no column called nope")
  })
}

test "an output is traced back to the tables" with scenarios {
  with_catalog(shop, () => {
    expect printed("db sources totals.total") == """
      OUTPUT          DEPENDS ON      AS
      rows of totals  paid.region     group
      rows of totals  rows of paid    source
      totals.total    paid.amount     value
      rows of paid    orders.status   filter
      rows of paid    rows of orders  source
      paid.amount     orders.amount   value
      paid.region     orders.region   value

      values come from: orders.amount
      rows are decided by: orders.region, orders.status

      """
  })
}

test "a rename lists what it affects and rewrites, and rebuilds nothing" with scenarios {
  with_catalog(shop, () => {
    before = printed("db query 'SELECT * FROM paid, totals'")
    expect printed("db apply rename.sql") == """
      rename column orders.amount to cents
        keep paid.amount (value: orders.amount)
        keep totals.total (value: paid.amount)
        keep best.top (value: totals.total)
        rewrite paid
          - SELECT id, region, amount FROM orders WHERE status = 'paid'
          + SELECT id, region, cents AS amount FROM orders WHERE status = 'paid'
      switch to version 2

      """
    expect printed("db query 'SELECT * FROM paid, totals'") == before
  })
}

test "a column that's only in a filter can't be removed without CASCADE" with scenarios {
  with_catalog(shop, () => {
    expect run_command("db apply", input: "ALTER TABLE orders DROP status") == refused("""
      line 1, column 1: orders.status is still needed. With CASCADE, this would
        drop view paid (filter: orders.status)
        drop materialized view totals (source: rows of paid)
        drop materialized view best (source: rows of totals)
      """)
  })
}

test "a removal rebuilds just the stored views whose columns change" with scenarios {
  with_catalog(shop, () => {
    _ = printed("db apply", "CREATE MATERIALIZED VIEW copy AS SELECT * FROM paid")
    expect printed("db apply", "ALTER TABLE orders DROP id CASCADE") == """
      drop column orders.id
        drop column paid.id (value: orders.id)
        drop column copy.id (value: paid.id)
        rewrite paid
          - SELECT id, region, amount FROM orders WHERE status = 'paid'
          + SELECT region, amount FROM orders WHERE status = 'paid'
      rebuild copy: 2 rows
      switch to version 3

      """
    expect printed("db query --csv 'SELECT * FROM copy'") == "region,amount\nnorth,30\n,5\n"
  })
}

test "replacing a view rebuilds the stored views above it, lowest first" with scenarios {
  with_catalog(shop, () => {
    output = printed("db apply", "CREATE OR REPLACE VIEW paid AS SELECT * FROM orders WHERE id > 1")
    expect output.contains("  may change best.top (value: totals.total)\n")
    expect output.ends_with("rebuild totals: 2 rows\nrebuild best: 1 row\nswitch to version 2\n")
    expect printed("db query 'SELECT * FROM best'") == "top\n  9\n"
    expect printed("db show paid").starts_with("-- Finance reads this.")
  })
}

test "a replacement says first whether its view stops or starts being stored" with scenarios {
  with_catalog(shop, () => {
    sql = """
      CREATE OR REPLACE VIEW best AS SELECT max(total) AS top FROM totals;
      CREATE OR REPLACE MATERIALIZED VIEW totals AS SELECT amount AS total FROM paid;
      CREATE OR REPLACE MATERIALIZED VIEW paid AS SELECT amount FROM orders
      """
    for command in ["plan", "apply"] {
      output = printed("db {command}", sql)
      expect output.starts_with("replace view paid\n  start storing paid\n  may change ")
      expect output.contains("replace materialized view totals\n  may change ")
      expect output.contains("replace materialized view best\n  stop storing best\nrebuild paid: ")
    }

    expect read_file_bytes("db/rows/4-1") is none and read_file_bytes("db/rows/2-2") is not none
    expect printed("db query 'SELECT * FROM best'") == "top\n 30\n"
  })
}

test "a plan lists the steps and the rebuilds, and changes nothing" with scenarios {
  with_catalog(shop, () => {
    steps = "update 3 rows of orders\nrebuild totals: 3 rows\nrebuild best: 1 row\n"
    before = state()
    expect printed("db plan pay.sql")
      == steps + "nothing is changed: this is a plan for version 1\n"
    expect state() == before
    expect printed("db apply pay.sql --if-version 1") == steps + "switch to version 2\n"
    expect printed("db query 'SELECT * FROM best'") == "top\n 60\n"
    expect run_command("db apply pay.sql --if-version 1")
      == refused("the catalog is at version 2, not 1")
  })
}

test "a script that's refused partway changes nothing" with scenarios {
  with_catalog(shop, () => {
    before = state()
    expect run_command("db apply", input: "DELETE FROM orders;\nDELETE FROM orders WHERE nope")
      == refused("line 2, column 26: there's no column called nope")
    expect run_command(
      "db apply",
      input: "UPDATE orders SET amount = 9223372036854775807, region = ''",
    ) == refused("in totals: an integer doesn't fit in 64 bits")
    expect state() == before
  })
}

test "SQL that would lose rows or a WHERE is refused, with its place" with scenarios {
  with_catalog(shop, () => {
    query =
      run_command("db query 'SELECT count(*) FROM best, paid RIGHT JOIN totals ON id = total'")
    expect query.exit_code == 1 and query.stderr.starts_with("lineage: line 1, column 33: ")

    sql = "\nCREATE VIEW big AS SELECT id FROM paid -- only the big ones\rWHERE amount > 9\n;\n"
    change = run_command("db {each("plan", "apply")}", input: sql)
    expect change.exit_code == 1 and change.stderr.starts_with("lineage: line 2, column 40: ")
  })
}

test "what show prints makes the same catalog again" with scenarios {
  with_catalog(shop, () => {
    _ = printed("db apply", `CREATE VIEW "Odd" AS SELECT 1 AS one -- last word`)
    expect printed("db show paid")
      .starts_with("-- Finance reads this.\nCREATE VIEW paid AS\nSELECT")
    _ = printed("copy init")
    _ = printed("copy apply", printed("db show"))
    expect printed("copy show") == printed("db show")
  })
}

test "PUBLISH and UNPUBLISH are saved and shown, and rebuild nothing" with scenarios {
  with_catalog(shop, () => {
    sql = "PUBLISH Orders; PUBLISH best; PUBLISH best; UNPUBLISH paid"
    expect printed("db apply", sql) == """
      publish table orders
      publish materialized view best
      publish materialized view best
      unpublish view paid
      switch to version 2

      """
    expect printed("db show").contains("status TEXT);\nPUBLISH orders;\n\n-- Finance reads this.")
    _ = printed("copy init")
    _ = printed("copy apply", printed("db show"))
    expect printed("copy show") == printed("db show")

    _ = printed("db apply", "UNPUBLISH orders; CREATE OR REPLACE VIEW best AS SELECT 1 top -- x")
    expect printed("db show best") == "CREATE VIEW best AS\nSELECT 1 top -- x\n;\nPUBLISH best;\n"
    expect printed("db show").count("PUBLISH") == 1
  })
}

test "a missing catalog or script is an error, and isn't created" with scenarios {
  with_catalog(shop, () => {
    expect run_command("typo apply add.sql").exit_code == 3
    expect run_command("typo show").stderr.contains("there's no catalog here")
    expect run_command("db apply typo.sql").exit_code == 3
    expect run_command("db init").exit_code == 3
    expect run_command("db frobnicate").exit_code == 2
  })
}

const reports = """
  CREATE TABLE orders (id INTEGER, region TEXT, amount INTEGER, status TEXT, fax TEXT);
  CREATE TABLE visits (day INTEGER, page TEXT);
  CREATE TABLE legacy (k INTEGER);
  CREATE VIEW stg AS SELECT * FROM orders;
  CREATE VIEW paid AS SELECT region, amount, fax FROM stg WHERE status = 'paid';
  CREATE MATERIALIZED VIEW revenue AS
    SELECT region, sum(amount) AS total FROM paid GROUP BY region;
  CREATE MATERIALIZED VIEW faxed AS SELECT region FROM paid WHERE fax IS NOT NULL;
  CREATE MATERIALIZED VIEW pages AS SELECT page, day FROM visits;
  CREATE VIEW traffic AS SELECT count(*) AS n FROM pages;
  INSERT INTO orders VALUES (1, 'north', 10, 'paid', '555'), (2, 'north', 20, 'paid', NULL),
    (3, 'south', 5, 'paid', NULL), (4, 'west', 7, 'open', NULL);
  INSERT INTO visits VALUES (1, 'home'), (2, 'home'), (2, 'cart');
  PUBLISH revenue;
  PUBLISH traffic;
  """

test "a first script lists each step, and then each rebuild" with scenarios {
  with_machine(() => {
    expect printed("db init") == ""
    expect printed("db apply", reports) == """
      create table orders
      create table visits
      create table legacy
      create view stg
      create view paid
      create materialized view revenue
      create materialized view faxed
      create materialized view pages
      create view traffic
      insert 4 rows into orders
      insert 3 rows into visits
      publish materialized view revenue
      publish view traffic
      rebuild revenue: 2 rows
      rebuild faxed: 1 row
      rebuild pages: 3 rows
      switch to version 1

      """
  })
}

test "dead lists what nothing published needs" with scenarios {
  with_catalog(reports, () => {
    expect printed("db dead") == """
      materialized view faxed
      table legacy
      column orders.id
      column orders.fax
      column pages.day
      column paid.fax
      column stg.id
      column stg.fax
      column visits.day

      """
    expect printed("db unused") == "legacy.k\n"
  })
}

test "dependents --published lists each published output that's named or reached" with scenarios {
  with_catalog(reports, () => {
    expect printed("db dependents orders.region --published") == "rows of revenue\nrevenue.region\n"
    expect printed("db dependents revenue.total --published") == "revenue.total\n"
    expect printed("db dependents traffic --published") == "rows of traffic\ntraffic.n\n"
    expect printed("db dependents orders.fax --published") == ""
    expect printed("db dependents visits.page --published") == ""

    _ = printed(
      "db apply",
      """
        CREATE VIEW "when" AS SELECT page, day FROM visits UNION SELECT * FROM pages;
        PUBLISH "when"; PUBLISH visits
        """,
    )
    expect printed("db dependents visits --published") == """
      rows of traffic
      rows of visits
      visits.day
      visits.page
      rows of "when"
      "when".page
      "when".day

      """
  })
}

test "CASCADE doesn't take what's published" with scenarios {
  with_catalog(reports, () => {
    expect run_command("db apply", input: "ALTER TABLE orders DROP status CASCADE;") == refused(
      "line 1, column 1: what's published has to keep its name and its columns, "
        + "and this would break materialized view revenue"
    )
  })
}

test "with nothing published, what starts from there is refused" with scenarios {
  with_catalog(shop, () => {
    command = each("dead", "dependents orders --published", "plan", "apply")
    sql = "PUBLISH best; UNPUBLISH best; PRUNE {each("ALL", "VIEWS")}"
    result = run_command("db {command}", input: sql)
    expect result.exit_code == 1 and result.stdout == ""
    expect result.stderr.contains("nothing is published")
  })
}

test "PRUNE VIEWS goes by what's published at that point, and leaves the tables" with scenarios {
  with_catalog(reports, () => {
    expect printed("db plan", "UNPUBLISH traffic;\nPRUNE VIEWS;\n") == """
      unpublish view traffic
      prune views
        drop materialized view faxed
        drop materialized view pages
        drop column paid.fax
        drop column stg.id
        drop column stg.fax
        drop view traffic
        rewrite stg
          - SELECT * FROM orders
          + SELECT orders.region, orders.amount, orders.status FROM orders
        rewrite paid
          - SELECT region, amount, fax FROM stg WHERE status = 'paid'
          + SELECT region, amount FROM stg WHERE status = 'paid'
      nothing is changed: this is a plan for version 1

      """
  })
}

test "PRUNE ALL removes what's dead, and rebuilds just what loses a column" with scenarios {
  with_catalog(reports, () => {
    expect printed("db apply", "PRUNE ALL;\n") == """
      prune all
        drop materialized view faxed
        drop table legacy
        drop column orders.id
        drop column orders.fax
        drop column pages.day
        drop column paid.fax
        drop column stg.id
        drop column stg.fax
        drop column visits.day
        rewrite paid
          - SELECT region, amount, fax FROM stg WHERE status = 'paid'
          + SELECT region, amount FROM stg WHERE status = 'paid'
        rewrite pages
          - SELECT page, day FROM visits
          + SELECT page FROM visits
      rebuild pages: 3 rows
      switch to version 2

      """
    expect printed("db show") == """
      CREATE TABLE orders (region TEXT, amount INTEGER, status TEXT);

      CREATE TABLE visits (page TEXT);

      CREATE VIEW stg AS
      SELECT * FROM orders;

      CREATE VIEW paid AS
      SELECT region, amount FROM stg WHERE status = 'paid';

      CREATE MATERIALIZED VIEW revenue AS
      SELECT region, sum(amount) AS total FROM paid GROUP BY region;
      PUBLISH revenue;

      CREATE MATERIALIZED VIEW pages AS
      SELECT page FROM visits;

      CREATE VIEW traffic AS
      SELECT count(*) AS n FROM pages;
      PUBLISH traffic;

      """
    expect printed("db query --csv 'SELECT * FROM stg, traffic WHERE amount < 9'")
      == "region,amount,status,n\nsouth,5,paid,3\nwest,7,open,3\n"
    expect printed("db dead") == ""
    expect printed("db apply", "PRUNE ALL") == "prune all\nswitch to version 3\n"
  })
}

const layers = """
  CREATE TABLE orders (id INTEGER, amt INTEGER, status TEXT);
  CREATE TABLE archive (id INTEGER, amt INTEGER);
  CREATE VIEW stg AS SELECT * FROM orders;
  CREATE VIEW paid AS SELECT s.id, s.amt FROM stg s WHERE status = 'paid';
  CREATE MATERIALIZED VIEW big AS WITH p AS (SELECT * FROM paid) SELECT * FROM p WHERE amt >= 10;
  CREATE VIEW totals AS SELECT sum(amt) AS amt FROM paid;
  CREATE VIEW board AS SELECT amt FROM totals;
  CREATE VIEW doubled AS SELECT amt, amt * 2 AS amount FROM paid;
  CREATE VIEW history AS SELECT id, amt FROM orders UNION ALL SELECT id, amt FROM archive;
  INSERT INTO orders VALUES (1, 10, 'paid'), (2, 20, 'paid'), (3, 5, 'paid'), (4, 70, 'open');
  """

test "a stored view is built in the change that creates it" with scenarios {
  with_machine(() => {
    expect printed("db init") == ""
    expect printed("db apply", layers).ends_with("rebuild big: 2 rows\nswitch to version 1\n")
  })
}

test "a plan says which columns would follow a rename with CASCADE" with scenarios {
  with_catalog(layers, () => {
    expect printed("db plan", "ALTER VIEW paid RENAME COLUMN amt TO \"Net Amount\" CASCADE;") == """
      rename column paid.amt to "Net Amount"
        rename big.amt (value: paid.amt)
        keep rows of big (filter: paid.amt)
        keep totals.amt (value: paid.amt)
        keep board.amt (value: totals.amt)
        rename doubled.amt (value: paid.amt)
        keep doubled.amount (value: paid.amt)
        rewrite paid
          - SELECT s.id, s.amt FROM stg s WHERE status = 'paid'
          + SELECT s.id, s.amt AS "Net Amount" FROM stg s WHERE status = 'paid'
        rewrite big
          - WITH p AS (SELECT * FROM paid) SELECT * FROM p WHERE amt >= 10
          + WITH p AS (SELECT * FROM paid) SELECT * FROM p WHERE "Net Amount" >= 10
        rewrite totals
          - SELECT sum(amt) AS amt FROM paid
          + SELECT sum("Net Amount") AS amt FROM paid
        rewrite doubled
          - SELECT amt, amt * 2 AS amount FROM paid
          + SELECT "Net Amount", "Net Amount" * 2 AS amount FROM paid
      nothing is changed: this is a plan for version 1

      """
    expect printed("db plan", "ALTER TABLE archive RENAME amt TO amount CASCADE;") == """
      rename column archive.amt to amount
        keep history.amt (value: archive.amt)
        rewrite history
          - SELECT id, amt FROM orders UNION ALL SELECT id, amt FROM archive
          + SELECT id, amt FROM orders UNION ALL SELECT id, amount FROM archive
      nothing is changed: this is a plan for version 1

      """
  })
}

test "CASCADE carries a new name up through the views, and rebuilds nothing" with scenarios {
  with_catalog(layers, () => {
    expect run_command("db apply", input: "ALTER TABLE orders RENAME amt TO status CASCADE;")
      == refused("line 1, column 1: orders already has a column called status")
    expect printed("db apply", "ALTER TABLE orders RENAME amt TO amount CASCADE;") == """
      rename column orders.amt to amount
        rename stg.amt (value: orders.amt)
        rename paid.amt (value: stg.amt)
        rename big.amt (value: paid.amt)
        keep rows of big (filter: paid.amt)
        keep totals.amt (value: paid.amt)
        keep board.amt (value: totals.amt)
        keep doubled.amt (value: paid.amt)
        keep doubled.amount (value: paid.amt)
        rename history.amt (value: orders.amt)
        rewrite paid
          - SELECT s.id, s.amt FROM stg s WHERE status = 'paid'
          + SELECT s.id, s.amount FROM stg s WHERE status = 'paid'
        rewrite big
          - WITH p AS (SELECT * FROM paid) SELECT * FROM p WHERE amt >= 10
          + WITH p AS (SELECT * FROM paid) SELECT * FROM p WHERE amount >= 10
        rewrite totals
          - SELECT sum(amt) AS amt FROM paid
          + SELECT sum(amount) AS amt FROM paid
        rewrite doubled
          - SELECT amt, amt * 2 AS amount FROM paid
          + SELECT amount AS amt, amount * 2 AS amount FROM paid
        rewrite history
          - SELECT id, amt FROM orders UNION ALL SELECT id, amt FROM archive
          + SELECT id, amount FROM orders UNION ALL SELECT id, amt FROM archive
      switch to version 2

      """
    expect printed("db query 'SELECT * FROM big' --csv") == "id,amount\n1,10\n2,20\n"
    expect printed("db show") == """
      CREATE TABLE orders (id INTEGER, amount INTEGER, status TEXT);

      CREATE TABLE archive (id INTEGER, amt INTEGER);

      CREATE VIEW stg AS
      SELECT * FROM orders;

      CREATE VIEW paid AS
      SELECT s.id, s.amount FROM stg s WHERE status = 'paid';

      CREATE MATERIALIZED VIEW big AS
      WITH p AS (SELECT * FROM paid) SELECT * FROM p WHERE amount >= 10;

      CREATE VIEW totals AS
      SELECT sum(amount) AS amt FROM paid;

      CREATE VIEW board AS
      SELECT amt FROM totals;

      CREATE VIEW doubled AS
      SELECT amount AS amt, amount * 2 AS amount FROM paid;

      CREATE VIEW history AS
      SELECT id, amount FROM orders UNION ALL SELECT id, amt FROM archive;

      """
  })
}

const numbers = """
  CREATE TABLE t (id INTEGER); INSERT INTO t VALUES (1), (2), (3);
  CREATE TABLE u (id INTEGER);
  CREATE TABLE old (x INTEGER);
  CREATE TABLE raw (id TEXT); INSERT INTO raw VALUES ('2');
  CREATE TABLE w (name TEXT, length INTEGER); INSERT INTO w VALUES ('aaa', 1), ('b', 2);
  """

// The lines of a query's result, with spaces between them.
fn result_of(sql: Str) -> Text { printed("db query --csv \"{sql}\"").lines().join(" ") }

test "a CAST with no alias can't make a DELETE take every row" with scenarios {
  with_catalog(numbers, () => {
    cast = "SELECT CAST(id AS INTEGER) FROM raw"
    delete = "DELETE FROM t WHERE id IN (SELECT id FROM bad);"
    expect run_command("db apply", input: "CREATE VIEW bad AS {cast};\n{delete}") == refused(
      "line 1, column 27: this CAST would name a column differently than in PostgreSQL. "
        + "Give it an alias with AS"
    )

    _ = printed("db apply", "CREATE VIEW bad (id) AS {cast};\n{delete}")
    expect result_of("SELECT * FROM t") == "id 1 3"
  })
}

test "a CAST needs no alias in a query's own result, or on a later side" with scenarios {
  with_catalog(numbers, () => {
    cast = "SELECT CAST(id AS INTEGER) FROM raw"
    _ = printed("db apply", "CREATE VIEW sides AS SELECT id FROM u UNION ALL {cast}")
    expect result_of("SELECT * FROM sides") == "id 2"
    expect result_of(cast) == "?column? 2"
  })
}

test "ORDER BY x is refused beside a CAST of a call to x" with scenarios {
  with_catalog(numbers, () => {
    result =
      run_command("db query 'SELECT CAST(length(name) AS INTEGER) FROM w ORDER BY length LIMIT 1'")
    expect result.exit_code == 1 and result.stdout == ""
    expect result.stderr.starts_with("lineage: line 1, column 54: ORDER BY length could mean")
  })
}

test "dropping a table that only an unread WITH names leaves the view its rows" with scenarios {
  with_catalog(numbers, () => {
    before = "SELECT id FROM t WHERE id NOT IN (WITH p AS (SELECT x FROM old) (SELECT id FROM u))"
    _ = printed(
      "db apply",
      "CREATE VIEW v AS {before}; CREATE MATERIALIZED VIEW m AS SELECT * FROM v; PUBLISH m",
    )

    expect printed("db apply", each("DROP TABLE old", "PRUNE ALL")).ends_with("""
        rewrite v
          - {before}
          + SELECT id FROM t WHERE id NOT IN (SELECT id FROM u)
      switch to version 3

      """)
    expect result_of("SELECT * FROM v") == "id 1 2 3" and result_of("SELECT * FROM m") == "id 1 2 3"
  })
}

test "IN is refused if its list is one subquery, and says how to write each meaning"
    with scenarios {
  with_catalog(numbers, () => {
    expect run_command("db query 'SELECT id FROM t WHERE id NOT IN ((SELECT id FROM u))'")
      == refused(
        "line 1, column 35: this would be a list of one value, unlike in PostgreSQL. "
          + "Write NOT IN (SELECT ...) for the subquery's rows, or <> (SELECT ...) for its one value"
      )

    expect result_of("SELECT id FROM t WHERE id NOT IN (SELECT id FROM u)") == "id 1 2 3"
    expect result_of("SELECT id FROM t WHERE id <> (SELECT id FROM u)") == "id"
    expect result_of("SELECT id FROM t WHERE id IN ((SELECT 1), 2)") == "id 1 2"
  })
}
