# lineage: what depends on this column

Suppose that you've inherited hundreds of SQL views, built on tables and on each other, and need to
know what can safely change. `lineage` is a small database for that job. It keeps tables and views
in a folder, called a catalog, and traces each column through all the layers of views. It tells the
columns that supply values from those that only decide which rows appear, as in a filter or a join.

When you rename or remove something, it lists the outputs that are affected, rewrites the views,
rebuilds their stored results in order, and then switches to the new version all at once.

## A first session

In this project's folder, run `stet build -o tmp/lineage` and then `export PATH="$PWD/tmp:$PATH"`.
The commands below then print just what's shown.

Start by making a catalog called `shop`, and applying a script that has two tables and two views.

    $ lineage shop init
    $ lineage shop apply examples/shop.sql
    create table orders
    create table customers
    insert 2 rows into customers
    insert 3 rows into orders
    create view paid
    create materialized view totals
    rebuild totals: 2 rows
    switch to version 1

Now ask what can safely go. No view shows `status`, but `paid` filters on it, so it's needed all the
same, and dropping it is refused.

    $ lineage shop unused
    orders.id
    orders.fax
    customers.name
    $ lineage shop dependents orders.status
    OUTPUT          DEPENDS ON     AS
    rows of paid    orders.status  filter
    rows of totals  rows of paid   source
    $ echo 'ALTER TABLE orders DROP status' | lineage shop apply
    lineage: line 1, column 1: orders.status is still needed. With CASCADE, this would
      drop view paid (filter: orders.status)
      drop materialized view totals (source: rows of paid)

`plan` shows what a change would do, and saves nothing. The new name here is also a column of
`customers`, so the natural join would gain a key. The view is rewritten to keep its rows.

    $ echo 'ALTER TABLE orders RENAME amount TO name' | lineage shop plan
    rename column orders.amount to name
      keep paid.amount (value: orders.amount)
      keep totals.total (value: paid.amount)
      rewrite paid
        - SELECT region, amount
        - FROM orders NATURAL JOIN customers
        + SELECT region, orders.name AS amount
        + FROM orders JOIN customers ON orders.customer = customers.customer
    nothing is changed: this is a plan for version 1
    $ lineage shop query 'SELECT * FROM totals'
    region  total
    north      30
    south       5

With CASCADE, a new name goes up to each column that just passes the old one on.

    $ echo 'ALTER TABLE orders RENAME amount TO cents CASCADE' | lineage shop plan
    rename column orders.amount to cents
      rename paid.amount (value: orders.amount)
      keep totals.total (value: paid.amount)
      rewrite paid
        - SELECT region, amount
        + SELECT region, cents
      rewrite totals
        - SELECT region, sum(amount) AS total FROM paid GROUP BY region
        + SELECT region, sum(cents) AS total FROM paid GROUP BY region
    nothing is changed: this is a plan for version 1

Last, publish what people read, which protects it, and clear away the rest.

    $ echo 'PUBLISH totals' | lineage shop apply
    publish materialized view totals
    switch to version 2
    $ lineage shop dependents orders.status --published
    rows of totals
    $ lineage shop dead
    column customers.name
    column orders.id
    column orders.fax
    $ echo 'PRUNE ALL' | lineage shop apply
    prune all
      drop column customers.name
      drop column orders.id
      drop column orders.fax
    switch to version 3

## Commands

Each command is written as `lineage CATALOG COMMAND`. A script or a CSV file that isn't named is
read from standard input.

| Command | What it does |
|-|-|
| `init` | Makes an empty catalog |
| `plan [SCRIPT]` | Does all the work of a script, rebuilds included, lists it, and saves nothing |
| `apply [SCRIPT]` | Runs all of a script or none. `--if-version N` refuses if the catalog has changed since a plan |
| `load TABLE [CSV]` | Adds the rows of a CSV file, whose header names the columns |
| `query SQL` | Prints a query's rows, as a table or with `--csv` |
| `show [NAME]` | Prints definitions, as a script that would make them again |
| `dependents NAME[.COLUMN]` | Lists every output that depends on it, through all the layers. `--published` lists only the published outputs that it names or reaches |
| `sources NAME[.COLUMN]` | Traces a view or its column back to the tables |
| `unused [NAME]` | Lists the columns that no view needs, of every table or of NAME |
| `dead` | Lists the tables, views and columns that nothing published needs |

A dependency's role is `value`, or one that decides rows: `filter`, `join`, `group`, `distinct`
(also UNION, INTERSECT and EXCEPT), `order`, or `source` for a FROM.

The exit code is 1 if a request is refused, 2 for a wrong command line, and 3 if a file is missing,
damaged or can't be written.

## The SQL

The SQL is a subset of PostgreSQL's. A script has these statements, with semicolons between them.

    CREATE TABLE t (a INTEGER, b TEXT, c BOOLEAN)
    CREATE [OR REPLACE] [MATERIALIZED] VIEW v [(names)] AS query
    ALTER TABLE|VIEW x RENAME TO y
    ALTER TABLE|VIEW x RENAME [COLUMN] a TO b [CASCADE]
    ALTER TABLE|VIEW x DROP [COLUMN] a [CASCADE|RESTRICT]
    ALTER TABLE t ADD [COLUMN] d INTEGER
    DROP TABLE|VIEW x [CASCADE|RESTRICT]
    PUBLISH x
    UNPUBLISH x
    PRUNE ALL|VIEWS
    INSERT INTO t [(names)] VALUES (...), (...) | query
    UPDATE t SET a = ... [WHERE ...]
    DELETE FROM t [WHERE ...]

A materialized view is one whose result is stored. That's rebuilt in the same change that makes it
out of date.

A run of CREATE statements takes effect together, in any order, so a view and its readers can be
replaced at once. Each name in the run means the definition at its end, and only that end state is
judged. Any other statement ends the run, and defining a name a second time begins a new one. If a
replacement changes whether a view is stored, its report says `stop storing` or `start storing`.

A rename changes just the name that it's given, and rebuilds nothing. If `a` is renamed to `b`, a
view's `SELECT a` becomes `SELECT b AS a`. With CASCADE, each view's column that *follows* is
renamed too. A column follows if it passes the renamed one on under the old name all the way, as
`a`, `t.a`, `a AS a` or part of a `*`, through any views, WITHs and subqueries in FROM. The first
side of a set operation decides. A column that a join merges passes on its left side, its right side
in a RIGHT join, and neither in a FULL join. A computed column doesn't follow, and nor does one
whose view already has a `b`.

While a table or view is published, a statement or a run is refused if it would drop or rename it,
or drop, rename, move or retype one of its columns, even with CASCADE or from layers beneath. Its
rows may change, and columns may be added at the end.

What's published is live, and so is all that it depends on, in any role. If only the rows of a table
or view are live, as under `count(*)`, its first column is too. `dead` lists the rest, `PRUNE ALL`
removes it, and `PRUNE VIEWS` does so but leaves every table whole. With nothing published, these
are refused, and so is `--published`.

A query can have WITH, DISTINCT, `*` and `t.*`, aliases, subqueries in FROM, inner, left, right,
full and cross joins with ON, USING or NATURAL, WHERE, GROUP BY, HAVING, UNION [ALL], INTERSECT,
EXCEPT, ORDER BY, LIMIT and OFFSET. An expression can have arithmetic, comparisons, `||`, AND, OR,
NOT, IS NULL, IN, BETWEEN, LIKE, CASE, CAST, EXISTS, correlated subqueries, `coalesce`, `nullif`,
`abs`, `lower`, `upper`, `trim`, `length`, `substr`, `count`, `sum`, `min` and `max`. Joins are
read from left to right, and a comma is a CROSS JOIN. NOTES.md has the finer rules.

Six things would mean something else here than in PostgreSQL. A script or a query that has one is
refused, with its line and column and another way to write it:
- a RIGHT or FULL join after a comma in the same FROM
- ISNULL or NOTNULL as an alias without AS or quotes
- a CAST, a CASE or a `(SELECT ...)` with no alias, where it would name a column of a view, a WITH
  or a subquery in FROM. It needs none in a query's own result, on a later side of a set operation,
  or in a view that lists its column names
- `ORDER BY x`, where an output with no alias is a CAST of `x`, `CASE ... ELSE x END` or
  `(SELECT x ...)`, or one of those inside another. A call `x(...)` counts as `x` there
- an IN or NOT IN whose list is just one subquery, as in `IN ((SELECT ...))`
- a `--` comment with more text after a carriage return that has no line feed.

A view that an earlier release saved with one keeps its meaning, and follows renames and removals.
`show` prints it as it is, so it has to be reworded before it can be applied again.

## Limits

### SQL
- There are no fractions, dates, constraints, window functions or recursive queries.
- Unlike in PostgreSQL, a NATURAL or USING join after a comma also sees the tables before the comma,
  and comments don't nest.
- `ORDER BY x` sorts by the column `x` of the FROM even beside a `(SELECT * ...)` whose one column
  is `x`, where PostgreSQL would sort by the subquery. The same goes for an output whose name
  PostgreSQL makes up, such as `text` for `CAST(1 AS TEXT)` or `btrim` for `trim(a)`.
- A subquery after IN, or as a value, can't begin with a parenthesis if UNION or LIMIT follows that,
  as in `IN ((SELECT 1) UNION SELECT 2)`. The other set operations and ORDER BY can't follow either.
- A NULL condition doesn't guard a cast in an output. So
  `SELECT kind = 'n' AND CAST(val AS INTEGER) > 5` fails on a row whose `kind` is NULL and whose
  `val` isn't a number, though the same condition works in a WHERE.
- Comments inside a CREATE TABLE, or between a view's name and its AS, are dropped.

### Speed and memory
A command holds the rows that it works on in memory. Joins run in the order that they're written,
and only an `=` is looked up by an index. A condition on just one table, such as `c.id = 3`, picks
out that table's rows once. The following are slow.
- An IN list of thousands of values, `LIMIT 1` in a correlated EXISTS, and hundreds of one-row
  UPDATEs are each slow on 200,000 rows.
- A join tries every pair of rows if its `=` has a cast, a division or a subquery, and so does an
  earlier condition that reads both tables or a third.
- A condition on one table is tested for every pair if it comes after such an earlier condition. So
  is one with a correlated subquery, unless it comes first, and one in WHERE after an outer join.
- A row on which a key would fail is tried against every other, if all that guards it is a third
  table, or a condition on both tables that isn't an `=`.
- A correlated subquery whose key isn't on its first table goes through that table each time, if it
  has a RIGHT or FULL join, or if no chain of `=` leads there from the key.
- Correlated WITHs, where each reads the one before it twice, take exponential time: twice as long
  for each one more.
- Each ALTER or DROP resolves every view again, so a script that alters each of 600 views takes some
  12 seconds. A PRUNE does that just once.
- A rename with CASCADE resolves a view again for each place in it where the new name collides. A
  single view with 1,000 such places takes some 7 seconds.

### Files
- A new row file doesn't keep the old one's permissions, and rows/ can't be a link out of the
  catalog.
- If you put an old copy of the file `catalog` back, `apply` and `load` stop with exit code 3 and
  remove nothing, but they can't always tell. If the copy still has all of its own row files, and no
  other is more than one version later, it looks like a run that was killed. The next `apply` or
  `load`, even one that's refused, then clears those later files.
- If `catalog` or rows/ is replaced while `apply` or `load` runs, it stops with exit code 3. But it
  only looks just before it clears up, saves rows and switches, so files that arrive during one of
  those steps may be written over or removed. To restore a backup, hold the lock meanwhile, as
  `flock CATALOG` does, or move a whole folder into place. A command that's running then still
  changes the catalog that it loaded, wherever that has gone.

## What's proved, and what's only tested

`stet prove` checks the proofs, which hold for every input, and `stet test --scripts` runs the
tests.

The proofs start once a view's SQL has been read and its names looked up. That those steps are
right, that queries give the right rows, and that answers are printed correctly is only tested.
**It's also only tested that a DROP or a PRUNE leaves the other views' rows as they were,** even if
they're published.

**Tracing.** It's proved that `dependents` and `sources` miss no column that a view's outputs or
rows are worked out from, even in a filter or a join, through any number of views. It's proved that
`unused` never lists such a column, and finds each one that nothing is traced to. That they trace no
more than they should, and show the right roles, is only tested. So is that nothing else can change
a view's rows.

**Removing.** It's proved that a DROP without CASCADE is refused if a view needs what it names. With
CASCADE, it's proved to pick all that needs something that goes, and to pick nothing else unless
that's named, is traced to something that goes, or has no column left. That it then takes just what
it picked is only tested, but every removal checks, before it's saved, that the views which are left
have the expected columns and the same dependencies.

**Publishing and pruning.** Every change that could break something published checks that it keeps
its name, and each column's name, place and type. It's proved that no statement but UNPUBLISH gets
around that check. It's also proved that `dead` lists nothing that's published or that something
published needs, and that it finds all that nothing live is traced to, first columns aside. That no
harmless change is refused, which first columns stay, and that PRUNE takes just what `dead` lists
are only tested.

**Renaming.** Every rename checks, before it's saved, that each view still does the same computation
on the same columns. It's proved that putting the new names in place touches no rows, and that
CASCADE only picks a column that has the old name, in a view that doesn't have the new one and reads
something else that was picked. The report is written from a list of the renamed columns that's
proved exact. That CASCADE picks just the columns that follow, that no other name changes, and that
no more is rewritten than is needed are only tested.

**Stored results.** It's proved that once a table is given new rows or a view is replaced, every
stored result above it, at any depth, is out of date, and that the next version has a new one in its
place. That each statement reports the right table or view as changed, and that a result which an
ADD, a DROP or a PRUNE doesn't rebuild is still right, are only tested.

**Saving.** These are proved:
- A change takes the lock, loads the current version, saves its new rows durably beside the old
  ones, and only then switches, just once. A change that's refused saves no version.
- Every version has exactly one row file for each table and stored view.
- `plan` and the commands that only look write no file, apart from taking the lock.
- `init` only saves after it has looked for a catalog and for rows, and found neither.
- Clearing up never removes a row file of the current version, or one that's two or more versions
  later.
- Files are only written or removed through a folder that's held open, and never by their paths.

It's only tested that a kill or a power cut leaves the old version or the new one, that two commands
at once take turns, and that the new version has just the script's changes. So is that the right
folder and files are used, that other people's files are spared, and that a restored backup is
noticed.

**How it's tested.** Most of the rules are tried on random catalogs whose names collide and whose
expressions can fail, and are judged by the rows that the views give (src/rules.tests). Queries on
integers are compared with SQLite (test/sqlite.py), and joins with a run that takes no shortcuts
(src/evaluate.tests). The names of outputs, and what parentheses mean, are compared with a model of
PostgreSQL's rules, but PostgreSQL itself isn't run (src/dialect.tests). A simulated machine kills
`init`, `apply` and `load`, cuts the power and fails the disk at each file operation
(src/main_crashes.tests), and swaps the catalog for another (src/main_files.tests). test/large.py
runs and kills the real program on 600 views over 100,000 rows, and test/run.sh runs the session
above.

## How the code works

A view's SQL is parsed (src/parse_query.stet), with the six refusals in src/dialect.stet. It then
resolves to a plan, which holds ids and positions, and no names (src/resolve.stet). Lineage is
traced from that plan (src/lineage.stet, src/impact.stet). Rows are computed from it too
(src/evaluate.stet), less the values that nothing reads (src/lean_plan.stet).

A rename edits the text, spelling out more until it resolves to the same plan again
(src/respell.stet). With CASCADE, it first finds the columns that follow (src/cascade.stet), and
afterward takes back what it spelled out needlessly (src/respell_sparingly.stet).

A removal cuts out the outputs that depended on it (src/cut.stet), and PRUNE is one removal of all
that's dead (src/dead.stet). A run of CREATE statements takes out the views that it replaces, and
builds up again (src/create.stet). Each change writes new row files, and then replaces the one file
that names them all (src/store.stet).
