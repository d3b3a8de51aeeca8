// Finds the column names that could be misread after a change. A style that qualifies puts a
// table's alias before each of them.
part of respell

// The names that mean something that they didn't. `columns` are the view's own, before the change.
fn Rewriter.find_new_names(self, columns: [Column]) -> Set<Text> {
  var names = Set<Text>()
  for at, name in @goal.outputs {
    if name != columns[at].name { names.add(name) }
  }

  for source, site in @outline.tables { names.extend(@gained_names(source, site)) }
  if @style.safe_sorts { names.extend(exposed_names(@outline)) }
  names
}

// The column names that a table in a FROM has after the change, and didn't have before.
fn Rewriter.gained_names(self, source: Int, site: TableSite) -> List<Text> {
  heading = @new_heading(source) else return []
  heading.columns
    .map(column => column.name)
    .filter(name => not site.columns.any(before => before.name == name))
}

// The names that spelling things out can write into an output, where they didn't show before.
//
// A script may say `SELECT (SELECT * FROM w) FROM t ORDER BY a`. But if that `*` becomes `a`, then
// PostgreSQL would call the subquery `a`, so the ORDER BY is refused unless it says `t.a`. That
// takes a `*` of just one column. It also happens to `ORDER BY coalesce`, if the key of a FULL join
// becomes `COALESCE(t.k, u.k)` inside a CAST.
fn exposed_names(outline: Outline) -> List<Text> {
  var names: List<Text> = [operators.Operator.coalesce.label]
  for site in outline.blocks {
    if site.items is [ItemSite { form: :wildcard(_), fields: [only], .. }] { names.push(only.name) }
  }

  names
}

// The names that were joined on, and stand for two columns once their joins say ON.
fn Rewriter.find_unshared(self) -> Set<Text> {
  var names = Set<Text>()
  for block in @plan.blocks {
    :select(select) = block.form else continue
    if not @spells_joins_of(select) { continue }
    for join in select.joins {
      if @can_spell(join) { names.extend(@outline.tables[join.source].shared) }
    }
  }

  names
}
