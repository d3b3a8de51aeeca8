// What PUBLISH, `dead` and PRUNE print.
import server/scenarios { run_command }
import ./main { printed, refused, shop, with_catalog, with_machine }

const reports = """
  CREATE TABLE orders (id INTEGER, region TEXT, amount INTEGER, status TEXT, fax TEXT);
  CREATE TABLE visits (day INTEGER, page TEXT);
  CREATE TABLE legacy (k INTEGER);
  CREATE VIEW stg AS SELECT * FROM orders;
  CREATE VIEW paid AS SELECT region, amount, fax FROM stg WHERE status = 'paid';
  CREATE MATERIALIZED VIEW revenue AS
    SELECT region, sum(amount) AS total FROM paid GROUP BY region;
  CREATE MATERIALIZED VIEW faxed AS SELECT region FROM paid WHERE fax IS NOT NULL;
  CREATE MATERIALIZED VIEW pages AS SELECT page, day FROM visits;
  CREATE VIEW traffic AS SELECT count(*) AS n FROM pages;
  INSERT INTO orders VALUES (1, 'north', 10, 'paid', '555'), (2, 'north', 20, 'paid', NULL),
    (3, 'south', 5, 'paid', NULL), (4, 'west', 7, 'open', NULL);
  INSERT INTO visits VALUES (1, 'home'), (2, 'home'), (2, 'cart');
  PUBLISH revenue;
  PUBLISH traffic;
  """

test "a first script lists each step, and then each rebuild" with scenarios {
  with_machine(() => {
    expect printed("db init") == ""
    expect printed("db apply", reports) == """
      create table orders
      create table visits
      create table legacy
      create view stg
      create view paid
      create materialized view revenue
      create materialized view faxed
      create materialized view pages
      create view traffic
      insert 4 rows into orders
      insert 3 rows into visits
      publish materialized view revenue
      publish view traffic
      rebuild revenue: 2 rows
      rebuild faxed: 1 row
      rebuild pages: 3 rows
      switch to version 1

      """
  })
}

test "PUBLISH and UNPUBLISH are saved and shown, and rebuild nothing" with scenarios {
  with_catalog(shop, () => {
    sql = "PUBLISH Orders; PUBLISH best; PUBLISH best; UNPUBLISH paid"
    expect printed("db apply", sql) == """
      publish table orders
      publish materialized view best
      publish materialized view best
      unpublish view paid
      switch to version 2

      """
    expect printed("db show").contains("status TEXT);\nPUBLISH orders;\n\n-- Finance reads this.")
    _ = printed("copy init")
    _ = printed("copy apply", printed("db show"))
    expect printed("copy show") == printed("db show")

    _ = printed("db apply", "UNPUBLISH orders; CREATE OR REPLACE VIEW best AS SELECT 1 top -- x")
    expect printed("db show best") == "CREATE VIEW best AS\nSELECT 1 top -- x\n;\nPUBLISH best;\n"
    expect printed("db show").count("PUBLISH") == 1
  })
}

test "CASCADE doesn't take what's published" with scenarios {
  with_catalog(reports, () => {
    expect run_command("db apply", input: "ALTER TABLE orders DROP status CASCADE;") == refused(
      "line 1, column 1: what's published has to keep its name and its columns, "
        + "and this would break materialized view revenue"
    )
  })
}

test "with nothing published, what starts from there is refused" with scenarios {
  with_catalog(shop, () => {
    command = each("dead", "dependents orders --published", "plan", "apply")
    sql = "PUBLISH best; UNPUBLISH best; PRUNE {each("ALL", "VIEWS")}"
    result = run_command("db {command}", input: sql)
    expect result.exit_code == 1 and result.stdout == ""
    expect result.stderr.contains("nothing is published")
  })
}

test "dependents --published lists each published output that's named or reached" with scenarios {
  with_catalog(reports, () => {
    expect printed("db dependents orders.region --published") == "rows of revenue\nrevenue.region\n"
    expect printed("db dependents revenue.total --published") == "revenue.total\n"
    expect printed("db dependents traffic --published") == "rows of traffic\ntraffic.n\n"
    expect printed("db dependents orders.fax --published") == ""
    expect printed("db dependents visits.page --published") == ""

    _ = printed(
      "db apply",
      """
        CREATE VIEW "when" AS SELECT page, day FROM visits UNION SELECT * FROM pages;
        PUBLISH "when"; PUBLISH visits
        """,
    )
    expect printed("db dependents visits --published") == """
      rows of traffic
      rows of visits
      visits.day
      visits.page
      rows of "when"
      "when".page
      "when".day

      """
  })
}

test "dead lists what nothing published needs" with scenarios {
  with_catalog(reports, () => {
    expect printed("db dead") == """
      materialized view faxed
      table legacy
      column orders.id
      column orders.fax
      column pages.day
      column paid.fax
      column stg.id
      column stg.fax
      column visits.day

      """
    expect printed("db unused") == "legacy.k\n"
  })
}

test "PRUNE VIEWS goes by what's published at that point, and leaves the tables" with scenarios {
  with_catalog(reports, () => {
    expect printed("db plan", "UNPUBLISH traffic;\nPRUNE VIEWS;\n") == """
      unpublish view traffic
      prune views
        drop materialized view faxed
        drop materialized view pages
        drop column paid.fax
        drop column stg.id
        drop column stg.fax
        drop view traffic
        rewrite stg
          - SELECT * FROM orders
          + SELECT orders.region, orders.amount, orders.status FROM orders
        rewrite paid
          - SELECT region, amount, fax FROM stg WHERE status = 'paid'
          + SELECT region, amount FROM stg WHERE status = 'paid'
      nothing is changed: this is a plan for version 1

      """
  })
}

test "PRUNE ALL removes what's dead, and rebuilds just what loses a column" with scenarios {
  with_catalog(reports, () => {
    expect printed("db apply", "PRUNE ALL;\n") == """
      prune all
        drop materialized view faxed
        drop table legacy
        drop column orders.id
        drop column orders.fax
        drop column pages.day
        drop column paid.fax
        drop column stg.id
        drop column stg.fax
        drop column visits.day
        rewrite paid
          - SELECT region, amount, fax FROM stg WHERE status = 'paid'
          + SELECT region, amount FROM stg WHERE status = 'paid'
        rewrite pages
          - SELECT page, day FROM visits
          + SELECT page FROM visits
      rebuild pages: 3 rows
      switch to version 2

      """
    expect printed("db show") == """
      CREATE TABLE orders (region TEXT, amount INTEGER, status TEXT);

      CREATE TABLE visits (page TEXT);

      CREATE VIEW stg AS
      SELECT * FROM orders;

      CREATE VIEW paid AS
      SELECT region, amount FROM stg WHERE status = 'paid';

      CREATE MATERIALIZED VIEW revenue AS
      SELECT region, sum(amount) AS total FROM paid GROUP BY region;
      PUBLISH revenue;

      CREATE MATERIALIZED VIEW pages AS
      SELECT page FROM visits;

      CREATE VIEW traffic AS
      SELECT count(*) AS n FROM pages;
      PUBLISH traffic;

      """
    expect printed("db query --csv 'SELECT * FROM stg, traffic WHERE amount < 9'")
      == "region,amount,status,n\nsouth,5,paid,3\nwest,7,open,3\n"
    expect printed("db dead") == ""
    expect printed("db apply", "PRUNE ALL") == "prune all\nswitch to version 3\n"
  })
}
