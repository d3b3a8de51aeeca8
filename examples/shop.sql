CREATE TABLE orders (id INTEGER, customer INTEGER, amount INTEGER, status TEXT, fax TEXT);
CREATE TABLE customers (customer INTEGER, name TEXT, region TEXT);
INSERT INTO customers VALUES (1, 'Ada', 'north'), (2, 'Bo', 'south');
INSERT INTO orders VALUES (1, 1, 30, 'paid', NULL), (2, 2, 5, 'paid', NULL), (3, 2, 9, 'void', NULL);

-- Finance reads this.
CREATE MATERIALIZED VIEW totals AS
SELECT region, sum(amount) AS total FROM paid GROUP BY region;

CREATE VIEW paid AS
SELECT region, amount
FROM orders NATURAL JOIN customers
WHERE status = 'paid';
