# Reviews

Of the bugs below, 4 and 7 still stand. The others have been fixed, or their SQL is now refused.

## 2027-01-08, at 244648f

### Bugs, worst first

**1. A DROP without CASCADE, or a PRUNE, can silently change a view's rows, even a published one's.**

    CREATE TABLE t (a INTEGER); CREATE TABLE u (a INTEGER); CREATE TABLE old (x INTEGER);
    INSERT INTO t VALUES (1), (2);
    CREATE VIEW v AS SELECT a FROM t
      WHERE a NOT IN (WITH p AS (SELECT x FROM old) (SELECT a FROM u));
    CREATE MATERIALIZED VIEW m AS SELECT * FROM v;
    PUBLISH v;

Apply that, and then in a second `apply`, `DROP TABLE old` or `PUBLISH m; PRUNE ALL`.
- Right: `v` still has the rows 1 and 2, since it doesn't need `old` (NOTES.md, rules 3, 4 and 10).
- Seen: the change is saved, with exit code 0. `v` now says `NOT IN ((SELECT a FROM u))` and has no
  rows, while `m` still has both.
- If `u` holds 2 and 3, the DROP is saved too. Then reading `v`, or inserting into `t`, fails with
  "a subquery that stands for a value gave more than one row".

**2. `IN` gives a wrong answer if its subquery has a second pair of parentheses.** On those tables,
with `u` empty:

| Query | Right | Seen |
|-|-|-|
| `SELECT a FROM t WHERE a NOT IN ((SELECT a FROM u))` | 1 and 2 | no rows, and no warning |
| `SELECT a FROM t WHERE a IN ((SELECT a FROM t))` | 1 and 2 | fails: "gave more than one row" |

NOTES.md says that the SQL is a subset of PostgreSQL's, where the second pair changes nothing, and
README.md doesn't list this among the differences. (SQLite 3.40 also takes the subquery for a value.)

**3. A DROP or a PRUNE of something that nothing needs can be refused with a syntax error.** On
those tables:

    CREATE VIEW w AS SELECT a FROM t
      WHERE a IN (WITH p AS (SELECT x FROM old) (SELECT a FROM t) UNION (SELECT a FROM u));
    PUBLISH w;

- Right: `dead` lists `table old`, so `PRUNE ALL` removes it, as does `DROP TABLE old CASCADE`.
- Seen: both are refused with "w would break: expected ) but found UNION", so nothing else is pruned
  either. The same goes for a value such as `(WITH p AS (...) (SELECT ...) LIMIT 1)`.

**4. A long IN list is slow on a large table.** Load `s0` to `s999999` into `o (s TEXT)`, and run
`SELECT count(*) FROM o WHERE s IN ('s0', 's7', ...)` with 10,000 values.
- Right: seconds at most. The same values in a table, by `IN (SELECT ...)`, take 0.1 s, and SQLite
  takes 0.15 s for the list. README.md doesn't list this as slow.
- Seen: the right count after 90 s. With 200,000 rows and 5,000 values, it takes 10 s.

### For the owner to decide
I saw each of these. They're documented or may be deliberate, but could hurt.
- **Should a refused `apply` remove rows?** Put back a copy of the file `catalog` from just before a
  table was created and filled in one script. The next `apply`, even one with a syntax error, removes
  that table's rows without a word. Putting the newer `catalog` back doesn't bring them back.
- **Should a NATURAL JOIN after a comma be refused, as a RIGHT JOIN is?** In
  `FROM r, o NATURAL JOIN c`, a column that only `r` and `c` share becomes a key. My query lost its
  one row that way. PostgreSQL would join just `o` and `c`.
- **Should these be refused too?** `'a_b' LIKE 'a\_b'` is false, where PostgreSQL has true. Comments
  don't nest, so `SELECT 1 /* a /* b */ + 1 -- */` is 2, where PostgreSQL has 1.
- **Should a NULL condition guard a cast in an output?** NOTES.md reads as if it did. But on the row
  `(NULL, 'x')`, `kind = 'n' AND CAST(val AS INTEGER) > 5` works in a WHERE and fails as an output.
- **Should rows/ be allowed to be a link to another disk?** Queries and changes then stop with "access
  is denied", and tell the user to edit package.stet. Nothing is lost.

### What I tried
- Some 6,300 random catalogs from a generator of my own, with colliding names, comments and odd
  layout, every kind of join and set operation, and nested WITHs and subqueries. They took 42,000
  renames, ADDs, DROPs, PRUNEs and replacements. I compared rows, stored results, comments and the
  report's renames, and applied `show` to an empty catalog. That found bug 3, which led to 1 and 2.
- Renames with CASCADE: 15,000 of those changes, and by hand 24 hard views and 11 odd new names.
  I found no bug there.
- 200 kills at random times around a rename and a rebuild, and 20 writers at once. Each kill left the
  old version or the new one, and no write was lost.
- Files cut short, links, a catalog inside another, odd CSV, and piping the program into itself.
- 800 views of 60 columns, queries at and past the limits on depth, and README.md's limits on ORDER BY
  and on correlated WITHs, which are as it says. Nothing panicked.

PostgreSQL's answers above are from what I know of it. I didn't run it.

## 2027-01-08, a second review, at a3cd9da

The code is the same as above, so bugs 1 to 4 still stand, and the numbers go on from there.

### Bugs, worst first

**5. If a link or a folder is swapped during an `apply`, the other catalog is destroyed.**

    lineage a init; lineage b init; ln -s a cur
    echo 'CREATE TABLE n (x INTEGER)' | lineage a apply
    (echo x; seq 12000) | lineage a load n
    echo 'CREATE TABLE mine (y INTEGER); INSERT INTO mine VALUES (7)' | lineage b apply
    echo 'CREATE MATERIALIZED VIEW m AS SELECT count(*) FROM n p, n q WHERE p.x + q.x < 5' |
      lineage cur apply &    # takes some 6 s
    sleep 1; ln -sfn b cur; wait

- Right: the change goes to `a`, or it stops and changes nothing. `b` was never locked or loaded, so
  it stays as it was. README.md says that a change switches the version that it loaded to the next.
- Seen: "switch to version 3", with exit code 0. `a` has no `m`. In `b`, the table `mine` is gone and
  its row file is deleted. `b` now lists `n`, but reading that fails: "no such file or folder".
- Restoring a backup during an `apply`, by `mv c c.old; mv backup c`, does the same. A table that
  changed since the backup loses its rows there, and can't be read.

**6. An unaliased CAST can make a subquery read the outer column, so a DELETE takes every row.**

    CREATE TABLE t (id INTEGER); CREATE TABLE raw (note TEXT, id TEXT);
    INSERT INTO t VALUES (1), (2), (3); INSERT INTO raw VALUES ('x', '2');
    CREATE VIEW bad AS SELECT CAST(id AS INTEGER) FROM raw;
    DELETE FROM t WHERE id IN (SELECT id FROM bad);

- Right: just the row 2 goes, or the script is refused. NOTES.md says that the SQL is a subset of
  PostgreSQL's, which calls that output `id`. README.md gives this difference only for ORDER BY.
- Seen: "delete 3 rows from t" is saved, with no warning. A SELECT with that condition gives all
  three rows, also with a WITH in place of the view. `CASE ... ELSE id END` and `(SELECT ... AS id)`
  go wrong in the same way.
- Lineage follows the wrong meaning. Publish the view `WITH b AS (SELECT CAST(id AS INTEGER) FROM
  raw) SELECT id FROM t WHERE id IN (SELECT id FROM b)`. Then `dead` lists `raw.id`, and `PRUNE ALL`
  drops it.
- One ORDER BY gets through too. With `('aaa', 1), ('b', 2)` in `w (name TEXT, length INTEGER)`,
  `SELECT CAST(length(name) AS INTEGER) FROM w ORDER BY length LIMIT 1` gives 3, and should give 1.

**7. `LIMIT 1` inside an EXISTS turns a moment into minutes.** Load the 200,000 rows
`(i, i % 50000, i % 7)`, from `i` = 0, into `o (id, cust, amt)`, all integers.

    SELECT count(*) FROM o
    WHERE EXISTS (SELECT 1 FROM o p WHERE p.amt = o.amt AND p.id <> o.id LIMIT 1)

- Right: 200,000, in the 0.2 s that it takes without the LIMIT. SQLite takes 0.1 s either way.
  README.md doesn't list this as slow.
- Seen: I stopped it after 7 minutes. On the first 50,000 rows, it takes 47 s.

**8. A join to one row that's picked by `= constant` takes minutes.** Beside that `o`, load the
50,000 rows `(i, i % 5)` into `c (id, cap)`.

    SELECT count(*) FROM o JOIN c ON c.id = 3 WHERE o.amt > c.cap

- Right: 85,713, in the 0.06 s that it takes with `(SELECT * FROM c WHERE id = 3)` as the table.
  SQLite takes 0.03 s. README.md's slow joins don't include a plain `=` like this.
- Seen: the right count after 238 s, or 253 s as `c JOIN o`.

### For the owner to decide
I saw each of these.
- **Should comments inside a CREATE TABLE be kept?** `a INTEGER, -- in cents` is dropped without a
  word, as is a comment between a view's name and its AS. A successor may need just those.
- **Should a table's new row file keep the old one's permissions?** After `chmod 600 catalog rows/*`
  and an INSERT, `catalog` is still private, but everyone can read that table's rows.
- **Should one view that can't be rewritten stop a whole PRUNE?** With
  `SELECT (SELECT count(EXISTS (SELECT i.y WHERE t.a > 1)) FROM i) AS n FROM t` published, over
  `t (a)` and `i (x, y)`, `dead` lists `i.y`. But `PRUNE ALL` is refused: "an aggregate has to use a
  column of its own query". NOTES.md allows that.
- **Should README.md say that many one-row UPDATEs are slow?** A script of 5,000 on `o` takes 139 s.
  SQLite takes 33 s with no index.

### What I tried
- 100,000 random queries and 15,000 INSERTs, UPDATEs and DELETEs against SQLite 3.40, with text,
  booleans, NULLs, outer joins, groupings and correlated subqueries and WITHs. I found no wrong
  answer. The differences that I traced were SQLite's faults, as with `ON FALSE` before a FULL join.
  I worded the queries around those, and the last three agreed once I'd reworded them by hand.
- 1,500 random catalogs, each saved by one of five earlier releases that I built from the history.
  All opened with the same definitions and rows.
- 11,400 changes to those, one at a time and then as one script, with views that list their column
  names, leading commas and CRLF. Both ways gave the same catalog, `plan` agreed with `apply`, and no
  stored result was out of date.
- The times of 33 shapes of query on 200,000 rows, long scripts, 800 views replaced in one run, 3,000
  layers and 1,500 columns. Some other queries also ran past 10 s, and I didn't follow them up, such
  as a join whose key is repeated in each side of an OR, or a subquery that's correlated in HAVING.
- Four readers beside two writers, a write that hits the limit on a file's size, and a catalog
  swapped while in use. Only the last went wrong.

PostgreSQL's answers are again from what I know of it. I didn't run it.
