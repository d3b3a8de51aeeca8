# lineage: what depends on this column

`lineage` keeps tables and layers of views in a folder. It traces each column through them, and
tells the columns that supply values from those that decide which rows appear. For a change to the
schema, it lists the affected outputs, rewrites the definitions, rebuilds the stored results in
order, and switches over atomically. You can publish what people read, which protects it, and prune
the rest.

Build it with `stet build -o tmp/lineage`, and put `tmp` on your PATH.

## A first session

    $ lineage shop init
    $ lineage shop apply examples/shop.sql
    create table orders
    create table customers
    insert 2 rows into customers
    insert 3 rows into orders
    create view paid
    create materialized view totals
    rebuild totals: 2 rows
    switch to version 1

What can safely go? No view shows `status`, but it's needed all the same.

    $ lineage shop unused
    orders.id
    orders.fax
    customers.name
    $ lineage shop dependents orders.status
    OUTPUT          DEPENDS ON     AS
    rows of paid    orders.status  filter
    rows of totals  rows of paid   source
    $ echo 'ALTER TABLE orders DROP status' | lineage shop apply
    lineage: line 1, column 1: orders.status is still needed. With CASCADE, this would
      drop view paid (filter: orders.status)
      drop materialized view totals (source: rows of paid)

This new name is also a column of `customers`, so the natural join would gain a key.

    $ echo 'ALTER TABLE orders RENAME amount TO name' | lineage shop plan
    rename column orders.amount to name
      keep paid.amount (value: orders.amount)
      keep totals.total (value: paid.amount)
      rewrite paid
        - SELECT region, amount
        - FROM orders NATURAL JOIN customers
        + SELECT region, orders.name AS amount
        + FROM orders JOIN customers ON orders.customer = customers.customer
    nothing is changed: this is a plan for version 1
    $ lineage shop query 'SELECT * FROM totals'
    region  total
    north      30
    south       5

With CASCADE, a new name goes up to each column that just passes the old one on.

    $ echo 'ALTER TABLE orders RENAME amount TO cents CASCADE' | lineage shop plan
    rename column orders.amount to cents
      rename paid.amount (value: orders.amount)
      keep totals.total (value: paid.amount)
      rewrite paid
        - SELECT region, amount
        + SELECT region, cents
      rewrite totals
        - SELECT region, sum(amount) AS total FROM paid GROUP BY region
        + SELECT region, sum(cents) AS total FROM paid GROUP BY region
    nothing is changed: this is a plan for version 1

Say what people read, and clear away the rest.

    $ echo 'PUBLISH totals' | lineage shop apply
    publish materialized view totals
    switch to version 2
    $ lineage shop dependents orders.status --published
    rows of totals
    $ lineage shop dead
    column customers.name
    column orders.id
    column orders.fax
    $ echo 'PRUNE ALL' | lineage shop apply
    prune all
      drop column customers.name
      drop column orders.id
      drop column orders.fax
    switch to version 3

## Commands

Each is `lineage CATALOG COMMAND`. A script or a CSV file that isn't named is read from standard
input.

| Command | What it does |
|-|-|
| `init` | Makes an empty catalog |
| `plan [SCRIPT]` | Does all the work of a script, rebuilds included, lists it, and saves nothing |
| `apply [SCRIPT]` | Runs all of a script or none. `--if-version N` refuses if the catalog has changed since a plan |
| `load TABLE [CSV]` | Adds the rows of a CSV file, whose header names the columns |
| `query SQL` | Prints a query's rows, as a table or with `--csv` |
| `show [NAME]` | Prints definitions, as a script that would make them again |
| `dependents NAME[.COLUMN]` | Lists every output that depends on it, through all the layers. `--published` lists only the published outputs that it names or reaches |
| `sources NAME[.COLUMN]` | Traces a view or its column back to the tables |
| `unused [NAME]` | Lists the columns that no view needs, of every table or of NAME |
| `dead` | Lists the tables, views and columns that nothing published needs |

A dependency's role is `value`, or one that decides rows: `filter`, `join`, `group`, `distinct`
(also UNION, INTERSECT and EXCEPT), `order`, or `source` for a FROM.

The exit code is 1 if a request is refused, 2 for a wrong command line, and 3 if a file is missing,
damaged or can't be written. A command holds the rows that it works on in memory.

If you put an old copy of the file `catalog` back, `apply` and `load` stop with exit code 3 and
remove nothing. That has a limit. If the copy still has all of its own row files, and no other is
more than one version later, it looks like a run that was killed. The next `apply` or `load`, even
one that's refused, then clears those later files.

A command holds on to the folder that it has locked. If that's moved, or a link to it is repointed,
the change still goes to the catalog that was loaded, wherever that now is. If `catalog` or rows/ is
replaced inside the folder, `apply` and `load` stop with exit code 3. That has a limit, since they
only look just before they clear up, save rows and switch. Files that are put into the folder during
one of those steps may be written over or removed. So restore a backup by moving a whole folder into
place, or hold the lock meanwhile, as `flock CATALOG` does.

Joins run in the order that they're written, and only an `=` is looked up by an index. A condition
on just one table, such as `c.id = 3`, picks out that table's rows once. These are slow:
- A join tries every pair of rows if its `=` has a cast, a division or a subquery, and so does an
  earlier condition that reads both tables or a third.
- A condition on one table is tested for every pair if it comes after such an earlier condition. So
  is one with a correlated subquery, unless it comes first, and one in WHERE after an outer join.
- A row on which a key would fail is tried against every other, if all that guards it is a third
  table, or a condition on both tables that isn't an `=`.
- A correlated subquery whose key isn't on its first table goes through that table each time, if it
  has a RIGHT or FULL join, or if no chain of `=` leads there from the key.
- Correlated WITHs, where each reads the one before it twice, take exponential time: twice as long
  for each one more.
- Each ALTER or DROP resolves every view again, so a script that alters each of 600 views takes some
  12 seconds. A PRUNE does that just once.
- A rename with CASCADE resolves a view again for each place in it where the new name collides. A
  single view with 1,000 such places takes some 7 seconds.

## The SQL

    CREATE TABLE t (a INTEGER, b TEXT, c BOOLEAN)
    CREATE [OR REPLACE] [MATERIALIZED] VIEW v [(names)] AS query
    ALTER TABLE|VIEW x RENAME TO y
    ALTER TABLE|VIEW x RENAME [COLUMN] a TO b [CASCADE]
    ALTER TABLE|VIEW x DROP [COLUMN] a [CASCADE]
    ALTER TABLE t ADD [COLUMN] d INTEGER
    DROP TABLE|VIEW x [CASCADE]
    PUBLISH x
    UNPUBLISH x
    PRUNE ALL|VIEWS
    INSERT INTO t [(names)] VALUES (...), (...) | query
    UPDATE t SET a = ... [WHERE ...]
    DELETE FROM t [WHERE ...]

A materialized view is one whose result is stored. A run of CREATE statements takes effect together,
in any order, so a view and its readers can be replaced at once. Each name in the run means the
definition at its end, and only that end state is judged. Defining a name a second time begins a
new run. A replacement that changes whether a view is stored says `stop storing` or `start storing`.

A rename changes just the name that it's given, and rebuilds nothing. With CASCADE, it also renames
each view's column that *follows*. That's one which passes on the renamed column, or one that
follows, under the old name all the way: as `a`, `t.a`, `a AS a` or part of a `*`, also through WITH
and subqueries in FROM. The first side of a set operation decides. A column that a join merges
passes on its left side, its right side in a RIGHT join, and neither in a FULL join. A computed
column doesn't follow, and nor does one whose view already has a `b`.

While a table or view is published, a statement or a run is refused if it would drop or rename it,
or drop, rename, move or retype one of its columns, even with CASCADE or from layers beneath. Its
rows may change, and columns may be added at the end.

What's published is live, and so is all that it depends on, in any role. If only the rows of a table
or view are live, as under `count(*)`, its first column is too. `dead` lists the rest, `PRUNE ALL`
removes it, and `PRUNE VIEWS` does so but leaves every table whole. With nothing published, these
are refused, and so is `--published`.

A query can have WITH, DISTINCT, `*` and `t.*`, aliases, subqueries in FROM, inner, left, right,
full and cross joins with ON, USING or NATURAL, WHERE, GROUP BY, HAVING, UNION [ALL], INTERSECT,
EXCEPT, ORDER BY, LIMIT and OFFSET. An expression can have arithmetic, comparisons, `||`, AND, OR,
NOT, IS NULL, IN, BETWEEN, LIKE, CASE, CAST, EXISTS, correlated subqueries, `coalesce`, `nullif`,
`abs`, `lower`, `upper`, `trim`, `length`, `substr`, `count`, `sum`, `min` and `max`. There are no
fractions, dates, constraints, window functions or recursive queries. NOTES.md has the finer rules.

These would mean something else than in PostgreSQL, so a script or a query that has one is refused,
with its line and column and a way to write it:
- a RIGHT or FULL join after a comma in the same FROM
- ISNULL or NOTNULL as an alias without AS or quotes
- a CAST, a CASE or a `(SELECT ...)` with no alias, where it would name a column of a view, a WITH
  or a subquery in FROM. It needs none in a query's own result, on a later side of a set operation,
  or in a view that lists its column names
- `ORDER BY x`, where an output with no alias is a CAST of `x`, `CASE ... ELSE x END` or
  `(SELECT x ...)`, or one of those inside another. A call `x(...)` counts as `x` there
- an IN or NOT IN whose list is just one subquery, as in `IN ((SELECT ...))`
- a `--` comment with more text after a carriage return that has no line feed.

A view that an earlier release saved with one keeps its meaning, and follows renames and removals.
`show` prints it as it is, so it has to be reworded before it can be applied again.

That check has a limit. `ORDER BY x` is accepted beside a `(SELECT * ...)` whose one column is `x`.
It sorts by the column `x` of the FROM, where PostgreSQL would sort by the subquery. So it does
where PostgreSQL makes up the name, as `text` for `CAST(1 AS TEXT)` or `btrim` for `trim(a)`.

## How it works

A view resolves to a plan that holds ids and positions, and no names (src/resolve.stet). Lineage is
traced from that plan, and rows are computed from it, less the values that nothing reads
(src/prune.stet). A rename edits the text, spelling out more until it resolves to the same plan
again (src/respell.stet). With CASCADE, it first finds the columns that follow (src/cascade.stet),
and afterward takes back what it spelled out needlessly (src/respell_sparingly.stet).

A removal cuts out the outputs that depended on it (src/cut.stet), and PRUNE is one removal of all
that's dead (src/dead.stet). A run of CREATE statements takes out the views that it replaces, and
builds up again (src/create.stet). Each change writes new row files, and then replaces the one file
that names them all (src/store.stet).

## What's proved, and what isn't

It isn't proved that a DROP or a PRUNE leaves the rows of the other views as they were, even those
that are published. That's tested on random views.

**Proved about what's needed**

These start from a view's plan. There an output, or the view's rows, *needs* a column if a chain of
reads leads to it: through expressions, ON, WHERE, GROUP BY, HAVING, DISTINCT, ORDER BY, set
operations, WITH and subqueries (src/lineage_rules.stet).
- `dependents` and `sources` find every such need, through any number of layers of views.
- `unused` never finds a column that a view needs, and finds each one that nothing was traced to.
- A DROP without CASCADE is refused if a view needs what it names. With CASCADE, all that needs
  something that goes is marked to go too.
- Nothing is marked to go unless it's named, is traced to something that goes, or has no column
  left.

Only tested: resolving SQL to the right plan, that nothing but a need can change a view's rows,
that no more is traced than is needed, that a DROP takes just what was marked, the role that each
need is shown in, and reading a question and printing its answer.

**Proved about what's dead**
- Nothing is found dead that's published, or that something published needs, through any number of
  layers. Nothing live needs anything dead.
- Apart from first columns, everything is found dead unless it's published or something live was
  traced to it.

Only tested: which first columns are live, the order and wording of `dead`, that PRUNE takes just
what that lists, and that nothing's dead after PRUNE ALL.

**Proved about renaming a column**
- CASCADE only picks a view's column if it has the old name, the view has no column with the new
  name, and the view reads a table or view in which a column was picked.
- The report is written from an exact list of the columns whose names have changed.

Only tested: that CASCADE picks every column that follows and no other, that a rename changes no
further names, that the report prints all of its list, and that no more is rewritten than is needed.

**Proved about stored results**
- When a table gets new rows or a view is replaced, every stored result above it, at any depth, is
  marked out of date. Nothing later in the script can take that mark off.
- The next version keeps no result that was marked, and has a new one for each such stored view
  that's still there.

Only tested: that each statement reports the right table or view as changed, that the rebuilt rows
are right, and that a stored result which an ADD, a DROP or a PRUNE doesn't rebuild is still right.

**Proved about saving**
- Every version names exactly one row file for each table and stored view, and none for anything
  that's been dropped.
- No file is written or removed by its path, but only in a folder that's open. A command locks at
  most one catalog, and looks for a restored backup before it saves or removes any rows.
- A change takes the lock for itself, loads the current version, and switches once to the next.
  By then each row file that the new version names is either one that it meant to keep, or has been
  saved with the new rows. Those saves are durable, and `apply` and `load` only succeed after them.
- `init` only saves after it has taken the lock, and its checks for a catalog and for rows have
  found nothing.
- New row files carry a later version number than any that the old version names, and clearing up
  spares each file of the current version.
- Clearing up never removes a row file that's two or more versions later than the file `catalog`.
- Apart from taking the lock, `plan` and the commands that only look do nothing to files but read
  them. A change that's refused saves no version, though it may clear up.

Only tested: that a kill or a power cut leaves the old version or the new one, that the new version
is the old one with just the script's changes, that the lock is held from the load to the end, that
each file and sync has the right path, that clearing up spares other people's files, that an old copy
of `catalog` stops the command, that no crash makes the current one look old, that the open folder
is the one that was locked and loaded, and that a restored backup is noticed.

**Checked as it runs, before anything is saved**
- After a rename, every view has exactly the plan that it had, and every column its type.
  Installing that schema is proved to touch no rows.
- After a DROP or a PRUNE, each view that's left has the expected columns and the same dependencies.
- After an ALTER, a DROP, a PRUNE or a run with a replacement, all that's published has its name,
  and each of its columns has its name, place and type. It's proved that no statement but UNPUBLISH
  gets around that. That only such changes are refused, and with the right names, is only tested.
- Each file that a change keeps is one of the old version's. A catalog that's read with a row file
  left out, or two for one table, counts as damaged.

**How the rest is tested**
- On random catalogs with colliding names, values of every type, and divisions, casts and
  subqueries that can fail (src/rules.tests). Whether a column can be read counts as part of what
  it shows.
  - A rename is accepted and keeps every view's rows. With CASCADE, it renames and reports just
    the columns that follow in a slow model, which reads the SQL and no plan (src/following.tests).
  - `dependents` and `sources` list all that changes with a column's values, and agree.
  - `unused` lists just the columns whose removal takes nothing from another view, and no value in
    one changes a view.
  - A removal leaves the other rows alone, and a new column changes no other view.
  - Taking out an unread WITH keeps the rows, wherever it stands and whatever follows it.
  - No rename or DROP turns a view that a script could define into one that would be refused.
  - Stored results equal their queries, and those of a catalog that stores none.
  - Leaving out the values that nothing reads changes no answer.
  - A run of CREATE statements is refused in each order that's tried, or gives the same views.
  - Publishing refuses just the changes that break it when they're made on an unpublished copy.
  - PRUNE removes what `dead` lists, keeps the other rows, and rebuilds only what loses a column.
    After PRUNE ALL, no further column can go.
- Random outputs with no alias get PostgreSQL's name wherever a query could read it, or are refused
  (src/dialect.tests). Needless parentheses change no answer, or are refused. That's by a model of
  its rules, and PostgreSQL itself isn't run.
- Random joins give the same rows in the same order with and without the shortcuts of
  src/shortcuts.stet, or fail both ways. A subquery that works without them gives the same answer.
- Query results, and definitions after a rename, agree with SQLite on integers (test/sqlite.py).
- If another catalog takes the path before any file operation of `init`, `apply` or `load`, nothing
  in it changes (src/main.tests). test/swap.py does that to the real program during a rebuild.
- A kill, a power cut or a failing disk at each file operation of `init`, `apply` or `load` leaves
  the old version or the new one, and two commands at once act as if they took turns
  (src/main.tests). test/large.py kills the real program, on 600 views over 100,000 rows. It also
  publishes and prunes 800 views.
