// One session that goes from an empty catalog through most of the commands and statements.
import server/scenarios { run_command }
import ./main { printed, with_machine }

const tables_and_views = """
  CREATE TABLE orders (id INTEGER, cust INTEGER, amount INTEGER, status TEXT, fax TEXT);
  CREATE TABLE customers (cust INTEGER, name TEXT, region TEXT);
  CREATE TABLE old (x INTEGER);
  CREATE VIEW paid AS SELECT id, region, amount FROM orders NATURAL JOIN customers WHERE status = 'paid';
  CREATE MATERIALIZED VIEW totals AS SELECT region, sum(amount) AS total FROM paid GROUP BY region;
  CREATE VIEW picked AS SELECT * FROM customers WHERE cust IN (WITH p AS (SELECT x FROM old) (SELECT 1) UNION SELECT 3);
  INSERT INTO customers VALUES (1, 'mill', 'north'), (2, 'dock', NULL), (3, 'yard', '');

  """

const orders_csv =
  "status,ID,cust,amount\npaid,1,1,30\npaid,2,2,5\nopen,3,1,9\npaid,4,3,7\npaid,5,1,\n"

const changes = """
  ALTER TABLE orders RENAME amount TO name;
  DROP TABLE old;
  ALTER TABLE customers ADD status TEXT;
  ALTER TABLE orders DROP id CASCADE;
  UPDATE orders SET status = 'paid' WHERE status = 'open';
  DELETE FROM orders WHERE cust = 2;

  """

const report_of_changes = """
  rename column orders.amount to name
    keep paid.amount (value: orders.amount)
    keep totals.total (value: paid.amount)
    rewrite paid
      - SELECT id, region, amount FROM orders NATURAL JOIN customers WHERE status = 'paid'
      + SELECT id, region, orders.name AS amount FROM orders JOIN customers ON orders.cust = customers.cust WHERE status = 'paid'
  drop table old
    rewrite picked
      - SELECT * FROM customers WHERE cust IN (WITH p AS (SELECT x FROM old) (SELECT 1) UNION SELECT 3)
      + SELECT * FROM customers WHERE cust IN (WITH p AS (SELECT NULL) (SELECT 1) UNION SELECT 3)
  add column customers.status
    rewrite paid
      - SELECT id, region, orders.name AS amount FROM orders JOIN customers ON orders.cust = customers.cust WHERE status = 'paid'
      + SELECT id, region, orders.name AS amount FROM orders JOIN customers ON orders.cust = customers.cust WHERE orders.status = 'paid'
    rewrite picked
      - SELECT * FROM customers WHERE cust IN (WITH p AS (SELECT NULL) (SELECT 1) UNION SELECT 3)
      + SELECT cust, name, region FROM customers WHERE cust IN (WITH p AS (SELECT NULL) (SELECT 1) UNION SELECT 3)
  drop column orders.id
    drop column paid.id (value: orders.id)
    rewrite paid
      - SELECT id, region, orders.name AS amount FROM orders JOIN customers ON orders.cust = customers.cust WHERE orders.status = 'paid'
      + SELECT region, orders.name AS amount FROM orders JOIN customers ON orders.cust = customers.cust WHERE orders.status = 'paid'
  update 1 row of orders
  delete 1 row from orders
  rebuild totals: 2 rows
  switch to version 3

  """

test "a catalog is made, loaded, traced, changed and read" with scenarios {
  with_machine(() => {
    expect printed("db init") == ""
    expect printed("db apply", tables_and_views) == """
      create table orders
      create table customers
      create table old
      create view paid
      create materialized view totals
      create view picked
      insert 3 rows into customers
      rebuild totals: 0 rows
      switch to version 1

      """
    expect printed("db load orders", orders_csv)
      == "insert 5 rows into orders\nrebuild totals: 3 rows\nswitch to version 2\n"
    expect printed("db sources totals.total") == """
      OUTPUT          DEPENDS ON         AS
      rows of totals  paid.region        group
      rows of totals  rows of paid       source
      totals.total    paid.amount        value
      rows of paid    orders.status      filter
      rows of paid    customers.cust     join
      rows of paid    orders.cust        join
      rows of paid    rows of customers  source
      rows of paid    rows of orders     source
      paid.amount     orders.amount      value
      paid.region     customers.region   value

      values come from: orders.amount
      rows are decided by: customers.cust, customers.region, orders.cust, orders.status

      """
    expect printed("db unused") == "orders.fax\nold.x\n"
    expect printed("db apply --if-version 2", changes) == report_of_changes

    sql = "PUBLISH totals;\nCREATE OR REPLACE VIEW paid AS SELECT name AS amount FROM orders;\n"
    result = run_command("db apply", input: sql)
    expect result.exit_code == 1 and result.stdout == "" and result.stderr.contains("published")

    query = "SELECT region, total FROM totals UNION ALL SELECT name, cust FROM picked"
    expect printed("db query --csv '{query}'") == "region,total\nnorth,39\n\"\",7\nmill,1\nyard,3\n"
  })
}
