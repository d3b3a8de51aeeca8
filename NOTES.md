# Notes

## Open questions about the spec
None.

## Rules that must always hold
1. A rename leaves every view's rows exactly as they were, even where names could collide.
2. If a column can change what a view shows, the catalog says so, even when it's only used in a
   filter or a join.
3. A removal never takes anything that a view shows unless I say `CASCADE` or `PRUNE`, and what it
   leaves has the same rows as before.
4. A stored result is always what its query would give now.
5. After a kill, the whole catalog is either the old version or the new one.
6. Looking, planning or being refused changes nothing.
7. However I order a run of CREATE statements for different names, it's refused every time, or
   gives the same views, columns and rows.
8. A catalog that an earlier release saved opens, and each view has the same columns and rows.
9. While something is published, it keeps its name, and each of its columns keeps its name, place
   and type.
10. After a PRUNE, all that's published has exactly the same columns and rows, in the same order.
11. PRUNE removes nothing that `dead` didn't list, and after PRUNE ALL, `dead` lists nothing.
12. The columns of tables and views whose names a rename changes are exactly those that its report
    says are renamed.
13. Without `CASCADE`, a rename changes no name but the one that it's given.
14. A removal never changes the rows of a view that it leaves.
15. A command never writes or removes anything in a catalog that it didn't load.
16. A saved view keeps its columns and rows, and follows renames and removals, even if it would now
    be refused.

## Other rules that a user would notice
- A new name doesn't travel up by itself. A view keeps its column names, so `SELECT a` becomes
  `SELECT b AS a`. `RENAME a TO b CASCADE` passes it on to the columns that follow, as README.md
  defines them.
  - `(SELECT a ...) AS a` counts as computed, so it doesn't follow.
  - A column of a WITH or a subquery follows even when none of its view's own columns does. So
    `WITH p AS (SELECT * FROM t) SELECT sum(a) FROM p` keeps its `*` and says `sum(b)`.
  - A WITH or a subquery that already has a `b` keeps its `a`. The view's column still follows, and
    the next select on its way up says `a AS b`.
  - The report says `rename` in place of `keep` for a column that follows, under its old name.
  - No more is rewritten than is needed. `a AS a` becomes `b`, and so does the `a` in a USING whose
    two sides both follow. Only a name that would be misread is qualified, and only a join whose
    keys would change becomes an ON, which spells out a bare `*` over it.
  - It's refused if a published view's column would follow. A name that's taken is reported first.
  - A rename takes no `RESTRICT`, and that of a whole table or view takes no `CASCADE`.
- No view gains a column unless it's redefined. When its source gains one, its `*` is spelled out.
- A rewrite keeps the rest of a view's layout and comments, and the comment above its CREATE.
  It never turns a view that a script could define into one that would be refused.
- If a view can't be rewritten to keep its meaning, the change is refused and names the view.
- A column that's only named where it can't matter, such as an inner output that nothing reads,
  isn't needed. A removal takes it out of the text without `CASCADE`.
  - When a WITH goes from an IN, so do the parentheses around the rest of its query.
  - Where the rest couldn't be read as a subquery without it, as in
    `IN (WITH p AS (...) (SELECT ...) UNION ...)`, it stays as `WITH p AS (SELECT NULL)`.
- A value that nothing reads isn't computed, so it can't make a query fail. That goes for an inner
  output, and for a column of a view that isn't stored.
- A column in ORDER BY is needed even without a LIMIT, since the order is part of a view's rows.
- All that decides a subquery's answer counts as a `value` of the output that the subquery is in.
- With `CASCADE`, a view loses just the outputs whose values came from what's removed. If none is
  left, the view goes. So does a view that filters or joins on what's removed.
- A run of CREATE statements takes effect together. Any other statement ends it, and defining a
  name a second time begins a new one.
  - Each name in it means the definition at its end, so a `*` there gets the new columns.
  - Only the end state is judged. It's refused for a cycle, or if a view needs a column that's gone
    or can't take its type. Views outside the run keep their columns, which are matched by name.
  - Each statement is reported after those that it reads. "may change" follows the final
    definitions, and lists only outputs that existed before the run.
  - A view that's given the text that it already has is reported as kept, unless the run changes
    what a name or a `*` in it means.
- A replacement may change whether a view is stored. The first line under its `replace` line then
  says `stop storing` or `start storing`.
- PUBLISH and UNPUBLISH are accepted even if they change nothing. The mark is saved with the version
  and outlasts a replacement. A catalog from before there were marks has nothing published.
  Releases from back then can't open what this one saves, and call it damaged.
- A statement or a run that would break rule 9 is refused, and names all that's published that it
  would break. A DROP is judged as if it had CASCADE, before any other reason to refuse it.
  - A run that has another fault gives that first, and then those names. A published view that
    couldn't take a new type is among them. One that's built on a faulty statement isn't judged.
  - A column that's a bare NULL has a type of its own, so giving it another retypes it.
  - What's published may get other rows, gain columns at its end, and start or stop being stored.
- A published table or view is live, with all that it depends on. So is the first column of one that
  has live rows and no other live column, which is settled for readers first. The rest is dead, even
  if a live view names it where it can't matter.
- PRUNE rewrites views as a DROP does. A `*` over tables or views stays if all that it loses goes
  from them too. Only stored views that lose a column are rebuilt.
- With nothing published, `dead`, PRUNE and `dependents --published` are refused.
- `ORDER BY x` is refused beside an output with no alias that's `x` or a call `x(...)` inside any
  nesting of CAST, the ELSE of a CASE, and `(SELECT ...)`. An alias in the subquery counts, so
  `(SELECT y AS x ...)` is refused, and `(SELECT x AS y ...)` isn't.
- Where a CAST, a CASE or a `(SELECT ...)` needs no alias, it's called `?column?`. If a removal puts
  one in a subquery in FROM, it gets that name as its alias.
- Stored results are rebuilt in the same change that makes them out of date.
- A change is refused if a stored view can't be rebuilt, as after a division by zero.
- Names are folded to lower case (A to Z only) unless they're in double quotes, on the command
  line too. The columns of a view, a WITH or a subquery in FROM need different names.
- Integers have 64 bits. Overflow and division by zero are errors, and `/` rounds toward zero.
- Text is compared by its bytes. LIKE minds case and has no escape, and `lower` and `upper` only
  change A to Z. NULL sorts as the largest value, and ties keep their order.
- The SQL is a subset of PostgreSQL's. Joins are read from left to right, and a comma is a CROSS
  JOIN.
- A condition that's false or NULL guards a division, a cast or a subquery that's written after it,
  in a query, an UPDATE or a DELETE. Nothing guards an overflow but CASE, and a join with an empty
  table isn't a guard. A pair of rows that a later condition rules out may or may not overflow.
- A correlated subquery's key may rule out a row of a table that's joined earlier before anything
  else is tested on it. So a condition that would fail on just such rows may not fail the query.
- A guard doesn't reach into another view. That's computed first, so its division by zero fails a
  query even in a branch of CASE that isn't taken.
- An aggregate in a subquery has to use a column of that subquery, or none.
- A query that could overflow the stack is refused: about 100 levels of parentheses, 500 operands
  in a row, or 2,000 sides of a UNION. The last is only noticed when its rows are computed.
- In CSV, an empty cell is NULL, and `""` is an empty text. Columns that aren't given are NULL.
- Each `apply` and `load` that succeeds makes a new version. A command waits while another changes
  the catalog. If another catalog has taken that path by the end of the wait, it works on that one.
- The next `apply` or `load`, even one that's then refused, removes what a killed run left in rows/:
  unfinished saves, and unlisted files with names like `12-3`. Anything else there is left alone.
- If a row file is two or more versions later than the file `catalog`, as when an old copy of that
  is put back, `apply` and `load` stop with exit code 3 and remove nothing. One version is enough if
  a file of its own is missing too. No kills or power cuts can bring that on.
- `catalog`, rows/ or a row file may be a link, so long as it stays inside the folder that it's in.
- `init` refuses a folder that has a catalog, or anything in rows/.
