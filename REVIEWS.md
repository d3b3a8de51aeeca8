# Reviews

## 2027-01-08, at 244648f

### Bugs, worst first

**1. A DROP without CASCADE, or a PRUNE, can silently change a view's rows, even a published one's.**

    CREATE TABLE t (a INTEGER); CREATE TABLE u (a INTEGER); CREATE TABLE old (x INTEGER);
    INSERT INTO t VALUES (1), (2);
    CREATE VIEW v AS SELECT a FROM t
      WHERE a NOT IN (WITH p AS (SELECT x FROM old) (SELECT a FROM u));
    CREATE MATERIALIZED VIEW m AS SELECT * FROM v;
    PUBLISH v;

Apply that, and then in a second `apply`, `DROP TABLE old` or `PUBLISH m; PRUNE ALL`.
- Right: `v` still has the rows 1 and 2, since it doesn't need `old` (NOTES.md, rules 3, 4 and 10).
- Seen: the change is saved, with exit code 0. `v` now says `NOT IN ((SELECT a FROM u))` and has no
  rows, while `m` still has both.
- If `u` holds 2 and 3, the DROP is saved too. Then reading `v`, or inserting into `t`, fails with
  "a subquery that stands for a value gave more than one row".

**2. `IN` gives a wrong answer if its subquery has a second pair of parentheses.** On those tables,
with `u` empty:

| Query | Right | Seen |
|-|-|-|
| `SELECT a FROM t WHERE a NOT IN ((SELECT a FROM u))` | 1 and 2 | no rows, and no warning |
| `SELECT a FROM t WHERE a IN ((SELECT a FROM t))` | 1 and 2 | fails: "gave more than one row" |

NOTES.md says that the SQL is a subset of PostgreSQL's, where the second pair changes nothing, and
README.md doesn't list this among the differences. (SQLite 3.40 also takes the subquery for a value.)

**3. A DROP or a PRUNE of something that nothing needs can be refused with a syntax error.** On
those tables:

    CREATE VIEW w AS SELECT a FROM t
      WHERE a IN (WITH p AS (SELECT x FROM old) (SELECT a FROM t) UNION (SELECT a FROM u));
    PUBLISH w;

- Right: `dead` lists `table old`, so `PRUNE ALL` removes it, as does `DROP TABLE old CASCADE`.
- Seen: both are refused with "w would break: expected ) but found UNION", so nothing else is pruned
  either. The same goes for a value such as `(WITH p AS (...) (SELECT ...) LIMIT 1)`.

**4. A long IN list is slow on a large table.** Load `s0` to `s999999` into `o (s TEXT)`, and run
`SELECT count(*) FROM o WHERE s IN ('s0', 's7', ...)` with 10,000 values.
- Right: seconds at most. The same values in a table, by `IN (SELECT ...)`, take 0.1 s, and SQLite
  takes 0.15 s for the list. README.md doesn't list this as slow.
- Seen: the right count after 90 s. With 200,000 rows and 5,000 values, it takes 10 s.

### For the owner to decide
I saw each of these. They're documented or may be deliberate, but could hurt.
- **Should a refused `apply` remove rows?** Put back a copy of the file `catalog` from just before a
  table was created and filled in one script. The next `apply`, even one with a syntax error, removes
  that table's rows without a word. Putting the newer `catalog` back doesn't bring them back.
- **Should a NATURAL JOIN after a comma be refused, as a RIGHT JOIN is?** In
  `FROM r, o NATURAL JOIN c`, a column that only `r` and `c` share becomes a key. My query lost its
  one row that way. PostgreSQL would join just `o` and `c`.
- **Should these be refused too?** `'a_b' LIKE 'a\_b'` is false, where PostgreSQL has true. Comments
  don't nest, so `SELECT 1 /* a /* b */ + 1 -- */` is 2, where PostgreSQL has 1.
- **Should a NULL condition guard a cast in an output?** NOTES.md reads as if it did. But on the row
  `(NULL, 'x')`, `kind = 'n' AND CAST(val AS INTEGER) > 5` works in a WHERE and fails as an output.
- **Should rows/ be allowed to be a link to another disk?** Queries and changes then stop with "access
  is denied", and tell the user to edit package.stet. Nothing is lost.

### What I tried
- Some 6,300 random catalogs from a generator of my own, with colliding names, comments and odd
  layout, every kind of join and set operation, and nested WITHs and subqueries. They took 42,000
  renames, ADDs, DROPs, PRUNEs and replacements. I compared rows, stored results, comments and the
  report's renames, and applied `show` to an empty catalog. That found bug 3, which led to 1 and 2.
- Renames with CASCADE: 15,000 of those changes, and by hand 24 hard views and 11 odd new names.
  I found no bug there.
- 200 kills at random times around a rename and a rebuild, and 20 writers at once. Each kill left the
  old version or the new one, and no write was lost.
- Files cut short, links, a catalog inside another, odd CSV, and piping the program into itself.
- 800 views of 60 columns, queries at and past the limits on depth, and README.md's limits on ORDER BY
  and on correlated WITHs, which are as it says. Nothing panicked.

PostgreSQL's answers above are from what I know of it. I didn't run it.
