// What `plan` and `apply` print for a rename, a removal or a replacement.
import server/scenarios { read_file_bytes, run_command }
import ./main { numbers, printed, refused, result_of, shop, with_catalog, with_machine }

const layers = """
  CREATE TABLE orders (id INTEGER, amt INTEGER, status TEXT);
  CREATE TABLE archive (id INTEGER, amt INTEGER);
  CREATE VIEW stg AS SELECT * FROM orders;
  CREATE VIEW paid AS SELECT s.id, s.amt FROM stg s WHERE status = 'paid';
  CREATE MATERIALIZED VIEW big AS WITH p AS (SELECT * FROM paid) SELECT * FROM p WHERE amt >= 10;
  CREATE VIEW totals AS SELECT sum(amt) AS amt FROM paid;
  CREATE VIEW board AS SELECT amt FROM totals;
  CREATE VIEW doubled AS SELECT amt, amt * 2 AS amount FROM paid;
  CREATE VIEW history AS SELECT id, amt FROM orders UNION ALL SELECT id, amt FROM archive;
  INSERT INTO orders VALUES (1, 10, 'paid'), (2, 20, 'paid'), (3, 5, 'paid'), (4, 70, 'open');
  """

test "a stored view is built in the change that creates it" with scenarios {
  with_machine(() => {
    expect printed("db init") == ""
    expect printed("db apply", layers).ends_with("rebuild big: 2 rows\nswitch to version 1\n")
  })
}

test "a rename lists what it affects and rewrites, and rebuilds nothing" with scenarios {
  with_catalog(shop, () => {
    before = printed("db query 'SELECT * FROM paid, totals'")
    expect printed("db apply rename.sql") == """
      rename column orders.amount to cents
        keep paid.amount (value: orders.amount)
        keep totals.total (value: paid.amount)
        keep best.top (value: totals.total)
        rewrite paid
          - SELECT id, region, amount FROM orders WHERE status = 'paid'
          + SELECT id, region, cents AS amount FROM orders WHERE status = 'paid'
      switch to version 2

      """
    expect printed("db query 'SELECT * FROM paid, totals'") == before
  })
}

test "a plan says which columns would follow a rename with CASCADE" with scenarios {
  with_catalog(layers, () => {
    expect printed("db plan", "ALTER VIEW paid RENAME COLUMN amt TO \"Net Amount\" CASCADE;") == """
      rename column paid.amt to "Net Amount"
        rename big.amt (value: paid.amt)
        keep rows of big (filter: paid.amt)
        keep totals.amt (value: paid.amt)
        keep board.amt (value: totals.amt)
        rename doubled.amt (value: paid.amt)
        keep doubled.amount (value: paid.amt)
        rewrite paid
          - SELECT s.id, s.amt FROM stg s WHERE status = 'paid'
          + SELECT s.id, s.amt AS "Net Amount" FROM stg s WHERE status = 'paid'
        rewrite big
          - WITH p AS (SELECT * FROM paid) SELECT * FROM p WHERE amt >= 10
          + WITH p AS (SELECT * FROM paid) SELECT * FROM p WHERE "Net Amount" >= 10
        rewrite totals
          - SELECT sum(amt) AS amt FROM paid
          + SELECT sum("Net Amount") AS amt FROM paid
        rewrite doubled
          - SELECT amt, amt * 2 AS amount FROM paid
          + SELECT "Net Amount", "Net Amount" * 2 AS amount FROM paid
      nothing is changed: this is a plan for version 1

      """
    expect printed("db plan", "ALTER TABLE archive RENAME amt TO amount CASCADE;") == """
      rename column archive.amt to amount
        keep history.amt (value: archive.amt)
        rewrite history
          - SELECT id, amt FROM orders UNION ALL SELECT id, amt FROM archive
          + SELECT id, amt FROM orders UNION ALL SELECT id, amount FROM archive
      nothing is changed: this is a plan for version 1

      """
  })
}

test "CASCADE carries a new name up through the views, and rebuilds nothing" with scenarios {
  with_catalog(layers, () => {
    expect run_command("db apply", input: "ALTER TABLE orders RENAME amt TO status CASCADE;")
      == refused("line 1, column 1: orders already has a column called status")
    expect printed("db apply", "ALTER TABLE orders RENAME amt TO amount CASCADE;") == """
      rename column orders.amt to amount
        rename stg.amt (value: orders.amt)
        rename paid.amt (value: stg.amt)
        rename big.amt (value: paid.amt)
        keep rows of big (filter: paid.amt)
        keep totals.amt (value: paid.amt)
        keep board.amt (value: totals.amt)
        keep doubled.amt (value: paid.amt)
        keep doubled.amount (value: paid.amt)
        rename history.amt (value: orders.amt)
        rewrite paid
          - SELECT s.id, s.amt FROM stg s WHERE status = 'paid'
          + SELECT s.id, s.amount FROM stg s WHERE status = 'paid'
        rewrite big
          - WITH p AS (SELECT * FROM paid) SELECT * FROM p WHERE amt >= 10
          + WITH p AS (SELECT * FROM paid) SELECT * FROM p WHERE amount >= 10
        rewrite totals
          - SELECT sum(amt) AS amt FROM paid
          + SELECT sum(amount) AS amt FROM paid
        rewrite doubled
          - SELECT amt, amt * 2 AS amount FROM paid
          + SELECT amount AS amt, amount * 2 AS amount FROM paid
        rewrite history
          - SELECT id, amt FROM orders UNION ALL SELECT id, amt FROM archive
          + SELECT id, amount FROM orders UNION ALL SELECT id, amt FROM archive
      switch to version 2

      """
    expect printed("db query 'SELECT * FROM big' --csv") == "id,amount\n1,10\n2,20\n"
    expect printed("db show") == """
      CREATE TABLE orders (id INTEGER, amount INTEGER, status TEXT);

      CREATE TABLE archive (id INTEGER, amt INTEGER);

      CREATE VIEW stg AS
      SELECT * FROM orders;

      CREATE VIEW paid AS
      SELECT s.id, s.amount FROM stg s WHERE status = 'paid';

      CREATE MATERIALIZED VIEW big AS
      WITH p AS (SELECT * FROM paid) SELECT * FROM p WHERE amount >= 10;

      CREATE VIEW totals AS
      SELECT sum(amount) AS amt FROM paid;

      CREATE VIEW board AS
      SELECT amt FROM totals;

      CREATE VIEW doubled AS
      SELECT amount AS amt, amount * 2 AS amount FROM paid;

      CREATE VIEW history AS
      SELECT id, amount FROM orders UNION ALL SELECT id, amt FROM archive;

      """
  })
}

test "a column that's only in a filter can't be removed without CASCADE" with scenarios {
  with_catalog(shop, () => {
    expect run_command("db apply", input: "ALTER TABLE orders DROP status") == refused("""
      line 1, column 1: orders.status is still needed. With CASCADE, this would
        drop view paid (filter: orders.status)
        drop materialized view totals (source: rows of paid)
        drop materialized view best (source: rows of totals)
      """)
  })
}

test "a removal rebuilds just the stored views whose columns change" with scenarios {
  with_catalog(shop, () => {
    _ = printed("db apply", "CREATE MATERIALIZED VIEW copy AS SELECT * FROM paid")
    expect printed("db apply", "ALTER TABLE orders DROP id CASCADE") == """
      drop column orders.id
        drop column paid.id (value: orders.id)
        drop column copy.id (value: paid.id)
        rewrite paid
          - SELECT id, region, amount FROM orders WHERE status = 'paid'
          + SELECT region, amount FROM orders WHERE status = 'paid'
      rebuild copy: 2 rows
      switch to version 3

      """
    expect printed("db query --csv 'SELECT * FROM copy'") == "region,amount\nnorth,30\n,5\n"
  })
}

test "dropping a table that only an unread WITH names leaves the view its rows" with scenarios {
  with_catalog(numbers, () => {
    before = "SELECT id FROM t WHERE id NOT IN (WITH p AS (SELECT x FROM old) (SELECT id FROM u))"
    _ = printed(
      "db apply",
      "CREATE VIEW v AS {before}; CREATE MATERIALIZED VIEW m AS SELECT * FROM v; PUBLISH m",
    )

    expect printed("db apply", each("DROP TABLE old", "PRUNE ALL")).ends_with("""
        rewrite v
          - {before}
          + SELECT id FROM t WHERE id NOT IN (SELECT id FROM u)
      switch to version 3

      """)
    expect result_of("SELECT * FROM v") == "id 1 2 3" and result_of("SELECT * FROM m") == "id 1 2 3"
  })
}

test "replacing a view rebuilds the stored views above it, lowest first" with scenarios {
  with_catalog(shop, () => {
    output = printed("db apply", "CREATE OR REPLACE VIEW paid AS SELECT * FROM orders WHERE id > 1")
    expect output.contains("  may change best.top (value: totals.total)\n")
    expect output.ends_with("rebuild totals: 2 rows\nrebuild best: 1 row\nswitch to version 2\n")
    expect printed("db query 'SELECT * FROM best'") == "top\n  9\n"
    expect printed("db show paid").starts_with("-- Finance reads this.")
  })
}

test "a replacement says first whether its view stops or starts being stored" with scenarios {
  with_catalog(shop, () => {
    sql = """
      CREATE OR REPLACE VIEW best AS SELECT max(total) AS top FROM totals;
      CREATE OR REPLACE MATERIALIZED VIEW totals AS SELECT amount AS total FROM paid;
      CREATE OR REPLACE MATERIALIZED VIEW paid AS SELECT amount FROM orders
      """
    for command in ["plan", "apply"] {
      output = printed("db {command}", sql)
      expect output.starts_with("replace view paid\n  start storing paid\n  may change ")
      expect output.contains("replace materialized view totals\n  may change ")
      expect output.contains("replace materialized view best\n  stop storing best\nrebuild paid: ")
    }

    expect read_file_bytes("db/rows/4-1") is none and read_file_bytes("db/rows/2-2") is not none
    expect printed("db query 'SELECT * FROM best'") == "top\n 30\n"
  })
}
