# Notes

## Open questions about the spec
None.

## Rules that must always hold
1. A rename leaves every view's rows exactly as they were, even where names could collide.
2. A rename changes exactly the column names that its report says are renamed. Without `CASCADE`, it
   changes no name but the one that it's given.
3. If a column can change what a view shows, the catalog says so, even when it's only used in a
   filter or a join.
4. A removal never takes anything that a view shows unless it says `CASCADE` or `PRUNE`, and each
   view that it leaves has the same rows as before, in the same order.
5. PRUNE removes nothing that `dead` didn't list, so all that's published keeps exactly its columns.
   After PRUNE ALL, `dead` lists nothing.
6. While something is published, it keeps its name, and each of its columns keeps its name, place
   and type.
7. In whatever order a run of CREATE statements for different names is written, it's refused every
   time, or gives the same views, columns and rows.
8. A stored result is always what its query would give now.
9. After a kill, the whole catalog is either the old version or the new one.
10. Looking, planning or being refused changes nothing.
11. A command never writes or removes anything in a catalog that it didn't load.
12. A catalog that an earlier release saved opens. Each of its views keeps its columns and rows, and
    follows renames and removals, even if it would now be refused.

## Other rules that a user would notice
These are the ones that neither SPEC.md nor README.md gives.

### What's needed
- A column that's only named where it can't matter, such as an inner output that nothing reads,
  isn't needed and isn't live. A removal takes it out of the text without `CASCADE`.
- A column in ORDER BY is needed even without a LIMIT, since the order is part of a view's rows.
- All that decides a subquery's answer counts as a `value` of the output that the subquery is in.
- Whether a first column has to stay live is settled for readers before what they read.

### Rewriting views
- A rewrite keeps the rest of a view's layout and comments, and the comment above its CREATE.
  It never turns a view that a script could define into one that would be refused.
- If a view can't be rewritten to keep its meaning, the change is refused and names the view.
- No view gains a column unless it's redefined. When its source gains one, its `*` is spelled out.

### Renaming with CASCADE
- `(SELECT a ...) AS a` counts as computed, so it doesn't follow.
- A column of a WITH or a subquery follows even when none of its view's own columns does. So
  `WITH p AS (SELECT * FROM t) SELECT sum(a) FROM p` keeps its `*` and says `sum(b)`.
- A WITH or a subquery that already has a `b` keeps its `a`. The view's column still follows, and
  the next select on its way up says `a AS b`.
- No more is rewritten than is needed. `a AS a` becomes `b`, and so does the `a` in a USING whose
  two sides both follow. Only a name that would be misread is qualified, and only a join whose keys
  would change becomes an ON, which spells out a bare `*` over it.
- If the new name is taken and a published column would follow, the refusal is for the name.

### Removing
- With `CASCADE`, a view loses just the outputs whose values came from what's removed. If none is
  left, the view goes. So does a view that filters or joins on what's removed.
- When a WITH goes from an IN, so do the parentheses around the rest of its query. Where the rest
  couldn't be read as a subquery without it, as in `IN (WITH p AS (...) (SELECT ...) UNION ...)`, it
  stays as `WITH p AS (SELECT NULL)`.
- PRUNE rewrites views as a DROP does. A `*` over tables or views stays if all that it loses goes
  from them too. Only stored views that lose a column are rebuilt.

### Runs of CREATE statements
- A run is refused for a cycle, or if a view needs a column that's gone or can't take its type.
- A `*` in the run gets the new columns. Views outside it keep theirs, which are matched by name.
- Each statement is reported after those that it reads. "may change" follows the final definitions,
  and lists only outputs that existed before the run.
- A view that's given the text that it already has is reported as kept, unless the run changes what
  a name or a `*` in it means.

### Publishing
- PUBLISH and UNPUBLISH are accepted even if they change nothing. The mark is saved with the version
  and outlasts a replacement, even one that starts or stops storing the view.
- A catalog from before there were marks has nothing published. Releases from back then can't open
  what this one saves, and call it damaged.
- A refusal under rule 6 names all that's published that the statement or run would break. A DROP is
  judged as if it had CASCADE, before any other reason to refuse it.
- A run that has another fault gives that first, and then those names. A published view that
  couldn't take a new type is among them. One that's built on a faulty statement isn't judged.
- A column that's a bare NULL has a type of its own, so giving it another retypes it.

### Names and values
- Names are folded to lower case (A to Z only) unless they're in double quotes, on the command
  line too. The columns of a view, a WITH or a subquery in FROM need different names.
- Where a CAST, a CASE or a `(SELECT ...)` needs no alias, it's called `?column?`. If a removal puts
  one in a subquery in FROM, it gets that name as its alias.
- In the refusal of `ORDER BY x`, an alias inside the subquery counts. So `(SELECT y AS x ...)` is
  refused, and `(SELECT x AS y ...)` isn't.
- Integers have 64 bits. Overflow and division by zero are errors, and `/` rounds toward zero.
- Text is compared by its bytes. LIKE minds case and has no escape, and `lower` and `upper` only
  change A to Z. NULL sorts as the largest value, and ties keep their order.
- An aggregate in a subquery has to use a column of that subquery, or none.
- In CSV, an empty cell is NULL, and `""` is an empty text. Columns that aren't given are NULL.

### What can make a query fail
- A value that nothing reads isn't computed, so it can't make a query fail. That goes for an inner
  output, and for a column of a view that isn't stored.
- A false condition guards a division, a cast or a subquery that's written after it, in a query, an
  UPDATE or a DELETE. A NULL one does so only where it decides a WHERE, an ON, a HAVING or a WHEN.
- Nothing guards an overflow but CASE, and a join with an empty table isn't a guard. A pair of rows
  that a later condition rules out may or may not overflow.
- A correlated subquery's key may rule out a row of a table that's joined earlier before anything
  else is tested on it. So a condition that would fail on just such rows may not fail the query.
- A guard doesn't reach into another view. That's computed first, so its division by zero fails a
  query even in a branch of CASE that isn't taken.
- A change is refused if a stored view can't be rebuilt, as after a division by zero.
- A query that could overflow the stack is refused: about 100 levels of parentheses, 500 operands
  in a row, or 2,000 sides of a UNION. The last is only noticed when its rows are computed.

### Files
- Each `apply` and `load` that succeeds makes a new version. A command waits while another changes
  the catalog. If another catalog has taken that path by the end of the wait, it works on that one.
- The next `apply` or `load`, even one that's then refused, removes what a killed run left in rows/:
  unfinished saves, and unlisted files with names like `12-3`. Anything else there is left alone.
- No kills or power cuts can make the file `catalog` look like an old copy that was put back.
- `catalog`, rows/ or a row file may be a link, so long as it stays inside the folder that it's in.
- `init` refuses a folder that has a catalog, or anything in rows/.
