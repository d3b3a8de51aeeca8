# Notes

## Open questions about the spec
- **Does a new name travel up through the views?** Here it doesn't. A view keeps its column names
  as well as its rows, so `SELECT a` becomes `SELECT b AS a`, and nothing that reads the view
  breaks. To pass the name on, rename the view's column too.
- **What happens to a view that filters or joins on a column that's removed?** The removal is
  refused. With `CASCADE` the whole view goes, since leaving out a condition would silently show
  other rows.
- **When are stored results rebuilt?** In the same change that makes them out of date, so nobody
  ever reads a stale one.
- **Which SQL?** The spec names none. It's a subset of standard SQL, which follows PostgreSQL
  where databases differ.

## Rules that must always hold
1. A rename leaves every view's rows exactly as they were, even where names could collide.
2. If a column can change what a view shows, the catalog says so, even when it's only used in a
   filter or a join.
3. A removal never takes anything that a view shows unless I say `CASCADE`, and what it leaves
   has the same rows as before.
4. A stored result is always what its query would give now.
5. After a kill, the whole catalog is either the old version or the new one.
6. Looking, planning or being refused changes nothing.
