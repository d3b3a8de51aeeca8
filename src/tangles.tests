// Makes random catalogs whose views use every part of the grammar. They draw on very few names, so
// that a new name usually collides with something.
import random
import ./database { Database }
import ./helpers { catalog }
import ./refusal { Refusal }
import ./resolve { Heading, Headings, check_unique, resolve_text }
import ./script
import ./values

pub const column_names: List<Text> = ["a", "b", "c", "d", "e"]
pub const table_names: List<Text> = ["t", "u", "x", "y"]

pub type Tangler { pub rng: random.Rng, headings: Headings = Map() }

// A table that an expression can see.
data Visible { alias: Text, columns: List<Text> }

pub fn Tangler.new(seed: u64) -> Tangler { Tangler { rng: random.new(seed) } }

pub fn Tangler.pick(edit self, choices: [Text]) -> Text { choices[@rng.below(choices.size)] }

pub fn Tangler.one_in(edit self, n: Int) -> Bool { @rng.below(n) == 0 }

pub fn Tangler.cell(edit self) -> Text { @pick(["0", "1", "1", "2", "3", "NULL"]) }

// Has the tables t and u, and layers of views called v1, v2 and so on.
pub fn Tangler.catalog(edit self) -> Database {
  var database = catalog("CREATE TABLE t (a INT, b INT, c INT); CREATE TABLE u (c INT, d INT)")
  for _ in 0..4 {
    rows = "INSERT INTO t VALUES ({@cell()}, {@cell()}, {@cell()}); INSERT INTO u VALUES ({@cell()}, {@cell()})"
    _ = script.run(edit database, rows)
  }

  while database.schema.relations.size < 7 {
    @headings = database.schema.headings
    (sql, _) = @table_query(1)

    // Large views would make those above them slow, and empty ones show nothing.
    if not (1 <= database.run(resolve_text(sql, @headings).plan).size <= 10) { continue }
    kind = if @one_in(2) { "MATERIALIZED VIEW" } else { "VIEW" }
    _ = script.run(edit database, "CREATE {kind} v{database.schema.relations.size - 1} AS {sql}")
  }

  database
}

// Tries until it has a valid query, and returns that with the names of its columns.
fn Tangler.table_query(edit self, depth: Int) -> (Text, List<Text>) {
  around = @headings
  var head = ""
  if depth > 0 and @one_in(4) {
    name = @pick(table_names)
    (sql, names) = @table_query(depth - 1)
    head = "WITH {name} AS ({sql}) "
    @headings[name] = Heading {
      id: 0,
      columns: names.map(each => values.Column { name: each, kind: :integer }),
    }
  }

  var (sql, names) = @valid_select(depth, none)
  while @one_in(4) {
    (arm, _) = @valid_select(0, names.size)
    operation = @pick(["UNION ALL", "UNION ALL", "UNION ALL", "UNION", "EXCEPT", "INTERSECT"])
    sql = "{if sql.contains("ORDER") { "({sql})" } else { sql }} {operation} {if arm.contains("ORDER") { "({arm})" } else { arm }}"
    if @one_in(4) {
      sql += " ORDER BY {if @one_in(2) { @pick(names) } else { "{names.size}" }}"
    }
  }

  @headings = around
  (head + sql, names)
}

// The right side of a set operation has a given width, and its names needn't differ.
fn Tangler.valid_select(edit self, depth: Int, width: Int?) -> (Text, List<Text>) {
  loop {
    sql = @select(depth, width)
    columns = resolve_text(sql, @headings).columns catch Refusal(_) { continue }
    if width is none {
      check_unique(columns, 0) catch Refusal(_) { continue }
    }

    names = columns.map(column => column.name)
    if width == names.size or (width is none and not names.has("?column?")) { return (sql, names) }
  }
}

fn Tangler.select(edit self, depth: Int, width: Int?) -> Text {
  var tables = List<Visible>()
  from = @from(depth, edit tables)
  is_grouped = @one_in(4)
  key = @column(tables)
  var items = List<Text>()
  for _ in 0..(width else (1 + @rng.below(3))) {
    value = if is_grouped {
      @pick([key, "count(*)", "sum({@column(tables)})", "1"])
    } else {
      @value(tables)
    }

    items.push(if @one_in(2) { value } else { "{value} AS {@pick(column_names)}" })
  }

  if not is_grouped and @one_in(3) {
    if @one_in(2) { items.truncate(1) }
    items[0] = @pick(["*", "{tables[@rng.below(tables.size)].alias}.*"])
  }

  var sql =
    "SELECT {@pick(["", "", "", "", "DISTINCT "])}{items.join(@pick([", ", ",\n  "]))} FROM {from}"
  if @one_in(2) { sql += " WHERE {@condition(tables, 2)}" }
  if is_grouped and not @one_in(4) {
    sql += " GROUP BY {@pick([key, key, "1", @pick(column_names)])}"
  }

  if is_grouped and @one_in(4) { sql += " HAVING max({@column(tables)}) > 0" }
  if @one_in(4) {
    sql += " ORDER BY {@pick([@column(tables), @pick(column_names), "2"])}{@pick(["", " DESC LIMIT 2"])}"
  }

  sql
}

fn Tangler.from(edit self, depth: Int, edit tables: List<Visible>) -> Text {
  var sql = @table(depth, edit tables)
  while tables.size < 3 and @one_in(2) {
    table = @table(0, edit tables)
    kind = @pick(["JOIN", "JOIN", "LEFT JOIN", "RIGHT JOIN", "FULL JOIN"])
    shared = @pick(tables[tables.size - 1].columns)
    on = "{@column(tables)} = {@column(tables)}"
    sql += @pick([
      ", {table}",
      " NATURAL {kind} {table}",
      " {kind} {table} USING ({shared})",
      " {kind} {table} ON {on}",
    ])
  }

  sql
}

fn Tangler.table(edit self, depth: Int, edit tables: List<Visible>) -> Text {
  alias = @pick(table_names)
  if depth > 0 and @one_in(4) {
    (sql, columns) = @table_query(depth - 1)
    tables.push(Visible { alias, columns })
    return "({sql}) {alias}"
  }

  name = @pick(@headings.keys())
  columns = (@headings.get(name) else panic("it's a key")).columns.map(column => column.name)
  has_alias = @one_in(2)
  tables.push(Visible { alias: if has_alias { alias } else { name }, columns })
  if has_alias { "{name} {alias}" } else { name }
}

fn Tangler.column(edit self, tables: [Visible]) -> Text {
  table = tables[@rng.below(tables.size)]
  name = @pick(table.columns)
  if @one_in(3) { "{table.alias}.{name}" } else { name }
}

fn Tangler.value(edit self, tables: [Visible]) -> Text {
  match @rng.below(8) {
    0 => "{@column(tables)} + {@column(tables)}"
    1 => "CASE WHEN {@condition(tables, 1)} THEN {@column(tables)} ELSE 0 END"
    2 => @subquery(tables, 1, "max")
    else => @column(tables)
  }
}

fn Tangler.condition(edit self, tables: [Visible], depth: Int) -> Text {
  match if depth == 0 { 0 } else { @rng.below(4) } {
    1 => "EXISTS {@subquery(tables, depth, @pick(["*", ""]))}"
    2 => "{@column(tables)} IN {@subquery(tables, depth, "")}"
    else => "{@column(tables)} {@pick(["=", "<=", "<>"])} {@column(tables)}"
  }
}

// Selects a wildcard, or else a column inside the function that's given, which may be empty.
fn Tangler.subquery(edit self, outer: [Visible], depth: Int, function: Str) -> Text {
  var tables = copy outer
  from = @table(0, edit tables)
  item = if function == "*" { "*" } else { "{function}({@column(tables[outer.size..])})" }
  condition = @condition(tables, depth - 1)
  if function == "" and @one_in(3) {
    other = "SELECT DISTINCT {@column(outer)} FROM {@pick(@headings.keys())}"
    return "(SELECT * FROM (SELECT {item} FROM {from} WHERE {condition} UNION ALL {other}) {@pick(table_names)})"
  }

  "(SELECT {item} FROM {from} WHERE {condition})"
}
