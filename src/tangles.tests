// Makes random catalogs whose views use every part of the grammar. They draw on very few names, so
// that a new name usually collides with something. Some of their expressions fail on some values.
// The methods at the end of this file draw changes to such a catalog.
import random
import ./database { Database }
import ./helpers { catalog, run_leniently }
import ./refusal { Refusal }
import ./resolve { Heading, Headings, check_unique, resolve_text }
import ./schema { Relation }
import ./script
import ./values { Column, Type }

pub const column_names: List<Text> = ["a", "b", "c", "d", "e", "f"]
pub const table_names: List<Text> = ["t", "u", "x", "y"]

pub type Tangler { pub rng: random.Rng, headings: Headings = Map() }

// A table that an expression can see.
data Visible { alias: Text, columns: List<Column> }

pub fn Tangler.new(seed: u64) -> Tangler { Tangler { rng: random.new(seed) } }

pub fn Tangler.pick(edit self, choices: [Text]) -> Text { choices[@rng.below(choices.size)] }

pub fn Tangler.one_in(edit self, n: Int) -> Bool { @rng.below(n) == 0 }

pub fn Tangler.cell(edit self, kind: Type) -> Text {
  match kind {
    :integer => @pick(["0", "1", "1", "2", "3", "NULL"])
    :text => @pick(["'0'", "'1'", "'1'", "'2'", "'x'", "''", "NULL"])
    :boolean => @pick(["TRUE", "TRUE", "FALSE", "NULL"])
    :unknown => "NULL"
  }
}

// Has the tables t and u, and layers of views called v1, v2 and so on.
pub fn Tangler.catalog(edit self) -> Database {
  from constants

  var database = catalog("""
    CREATE TABLE t (a INT, b INT, c INT, e TEXT);
    CREATE TABLE u (c INT, d INT, e TEXT, f BOOLEAN)
    """)
  for table in database.schema.relations.values() {
    for _ in 0..4 {
      cells = table.columns.map(column => @cell(column.kind))
      _ = script.run(edit database, "INSERT INTO {table.label()} VALUES ({cells.join(", ")})")
    }
  }

  while database.schema.relations.size < 7 {
    (kind, sql) = @view(database)
    run_leniently(edit database, "CREATE {kind} v{database.schema.relations.size - 1} AS {sql}")
  }

  database
}

// Returns the kind and the query of a view that could be added. If it isn't stored, it may fail.
pub fn Tangler.view(edit self, database: Database) -> (Text, Text) {
  @headings = database.schema.headings
  loop {
    (sql, _) = @table_query(1)
    rows = database.run(resolve_text(sql, @headings).plan) catch Refusal(_) {
      if @one_in(3) { return ("VIEW", "SELECT * FROM ({sql}) s LIMIT 10") }
      continue
    }

    // Large views would make those above them slow, and empty ones show nothing.
    if 1 <= rows.size <= 10 { return (@pick(["VIEW", "MATERIALIZED VIEW"]), sql) }
  }
}

// Tries until it has a valid query, and returns that with its columns.
fn Tangler.table_query(edit self, depth: Int) -> (Text, List<Column>) {
  around = @headings
  var head = ""
  if depth > 0 and @one_in(4) {
    name = @pick(table_names)
    (sql, columns) = @table_query(depth - 1)
    head = "WITH {name} AS ({sql}) "
    @headings[name] = Heading { id: 0, columns }
  }

  var (sql, columns) = @valid_select(depth, none)
  names = columns.map(column => column.name)
  while @one_in(4) {
    (arm, _) = @valid_select(0, columns.map(column => column.kind))
    operation = @pick(["UNION ALL", "UNION ALL", "UNION ALL", "UNION", "EXCEPT", "INTERSECT"])
    sql = "{if sql.contains("ORDER") { "({sql})" } else { sql }} {operation} {if arm.contains("ORDER") { "({arm})" } else { arm }}"
    if @one_in(4) {
      sql += " ORDER BY {if @one_in(2) { @pick(names) } else { "{names.size}" }}"
    }
  }

  @headings = around
  (head + sql, columns)
}

// The right side of a set operation has given types, and its names needn't differ.
fn Tangler.valid_select(edit self, depth: Int, kinds: List<Type>?) -> (Text, List<Column>) {
  loop {
    sql = @select(depth, kinds else List.filled_by(1 + @rng.below(3), _ => @kind()))
    columns = resolve_text(sql, @headings).columns catch Refusal(_) { continue }
    if kinds is none {
      check_unique(columns, 0) catch Refusal(_) { continue }
      if columns.all(column => column.name != "?column?") { return (sql, columns) }
    }

    if kinds == columns.map(column => column.kind) { return (sql, columns) }
  }
}

pub fn Tangler.kind(edit self) -> Type {
  match @rng.below(6) {
    0 => :boolean
    1 | 2 => :text
    else => :integer
  }
}

fn Tangler.select(edit self, depth: Int, kinds: [Type]) -> Text {
  var tables = List<Visible>()
  from = @from(depth, edit tables)
  is_grouped = @one_in(4)
  key = @column(tables, @kind())
  var items = List<Text>()
  for kind in kinds {
    value = if is_grouped {
      @pick([key, "count(*)", "sum({@column(tables)})", "min({@operand(tables, kind)})", "1"])
    } else {
      @value(tables, kind)
    }

    items.push(if @one_in(2) { value } else { "{value} AS {@pick(column_names)}" })
  }

  if not is_grouped and @one_in(3) {
    if @one_in(2) { items.truncate(1) }
    items[0] = @pick(["*", "{tables[@rng.below(tables.size)].alias}.*"])
  }

  var sql =
    "SELECT {@pick(["", "", "", "", "DISTINCT "])}{items.join(@pick([", ", ",\n  "]))} FROM {from}"
  if @one_in(2) { sql += " WHERE {@condition(tables, 2)}" }
  if is_grouped and not @one_in(4) {
    sql += " GROUP BY {@pick([key, key, "1", @pick(column_names)])}"
  }

  if is_grouped and @one_in(4) { sql += " HAVING max({@column(tables)}) > 0" }
  if @one_in(4) {
    sql += " ORDER BY {@pick([@operand(tables, @kind()), @pick(column_names), "2"])}{@pick(["", " DESC LIMIT 2"])}"
  }

  sql
}

fn Tangler.from(edit self, depth: Int, edit tables: List<Visible>) -> Text {
  var sql = @table(depth, edit tables)
  while tables.size < 3 and @one_in(2) {
    table = @table(0, edit tables)
    kind = @pick(["JOIN", "JOIN", "LEFT JOIN", "RIGHT JOIN", "FULL JOIN"])
    shared = @pick(tables[tables.size - 1].columns.map(column => column.name))
    on = @comparison(tables, "=")
    sql += @pick([
      ", {table}",
      " NATURAL {kind} {table}",
      " {kind} {table} USING ({shared})",
      " {kind} {table} ON {on}",
    ])
  }

  sql
}

fn Tangler.table(edit self, depth: Int, edit tables: List<Visible>) -> Text {
  alias = @pick(table_names)
  if depth > 0 and @one_in(4) {
    (sql, columns) = @table_query(depth - 1)
    tables.push(Visible { alias, columns })
    return "({sql}) {alias}"
  }

  name = @pick(@headings.keys())
  columns = (@headings.get(name) else panic("it's a key")).columns
  has_alias = @one_in(2)
  tables.push(Visible { alias: if has_alias { alias } else { name }, columns })
  if has_alias { "{name} {alias}" } else { name }
}

// If the table that it picks has no column of this type, it casts another.
fn Tangler.column(edit self, tables: [Visible], kind: Type = :integer) -> Text {
  table = tables[@rng.below(tables.size)]
  has_kind = table.columns.any(column => column.kind == kind)
  choices = table.columns.filter(column => column.kind == kind or not has_kind)
  name = @pick(choices.map(column => column.name))
  written = if @one_in(3) { "{table.alias}.{name}" } else { name }
  if has_kind { written } else { "CAST({written} AS {kind.name})" }
}

// A column, or now and then an expression, most of which can fail.
fn Tangler.operand(edit self, tables: [Visible], kind: Type) -> Text {
  if not @one_in(4) { return @column(tables, kind) }
  number = @column(tables)
  text = @column(tables, :text)
  match kind {
    :text => @pick(["substr({text}, 1, {number} - 1)", "({text} || {number})", "upper({text})"])
    :boolean => @pick(["CAST({text} AS BOOLEAN)", "({text} LIKE '1%')", "({number} IS NULL)"])
    else => @pick([
      "{number} / {@column(tables)}",
      "3 % {number}",
      "CAST({text} AS INTEGER)",
      "{number} * 4000000000000000000",
    ])
  }
}

fn Tangler.value(edit self, tables: [Visible], kind: Type) -> Text {
  match @rng.below(8) {
    0 if kind == :integer => "{@column(tables)} + {@column(tables)}"
    0 => "coalesce({@column(tables, kind)}, {@operand(tables, kind)})"
    1 => "CASE WHEN {@condition(tables, 1)} THEN {@operand(tables, kind)} ELSE {@cell(kind)} END"
    2 => @subquery(tables, 1, @pick(["max", "max", ""]), kind)
    else => @operand(tables, kind)
  }
}

fn Tangler.comparison(edit self, tables: [Visible], operator: Str) -> Text {
  kind = @kind()
  "{@operand(tables, kind)} {operator} {@column(tables, kind)}"
}

fn Tangler.condition(edit self, tables: [Visible], depth: Int) -> Text {
  kind = @kind()
  match if depth == 0 { 0 } else { @rng.below(5) } {
    1 => "EXISTS {@subquery(tables, depth, @pick(["*", ""]), kind)}"
    2 => "{@column(tables, kind)} IN {@subquery(tables, depth, "", kind)}"
    3 => "{@condition(tables, 0)} {@pick(["AND", "OR"])} {@condition(tables, depth - 1)}"
    else => @comparison(tables, @pick(["=", "<=", "<>"]))
  }
}

// Selects a wildcard, or else an operand inside the function that's given, which may be empty.
fn Tangler.subquery(edit self, outer: [Visible], depth: Int, function: Str, kind: Type) -> Text {
  var tables = copy outer
  from = @table(0, edit tables)
  operand = @operand(tables[if @one_in(4) { 0 } else { outer.size }..], kind)
  item = if function == "*" { "*" } else { "{function}({operand})" }
  condition = @condition(tables, depth - 1)
  if function == "" and @one_in(3) {
    other = "SELECT DISTINCT {@column(outer, kind)} FROM {@pick(@headings.keys())}"
    return "(SELECT * FROM (SELECT {item} FROM {from} WHERE {condition} UNION ALL {other}) {@pick(table_names)})"
  }

  select = "SELECT {item} FROM {from} WHERE {condition}"
  if not @one_in(4) { return "({select})" }

  // Nothing reads this WITH, so a removal may take it out.
  var inner = List<Visible>()
  unread = "SELECT 1 AS a FROM {@table(0, edit inner)} WHERE {@comparison(inner, "=")}"
  "(WITH z AS ({unread}) {@pick([select, "({select})", "({select}) LIMIT 2"])})"
}

// How a statement that alters this table or view begins.
pub fn alter(relation: Relation) -> Text { "ALTER {relation.kind()} {relation.label()}" }

// One of the tables or views, and more often a table.
pub fn Tangler.relation(edit self, database: Database) -> Relation {
  ids = database.schema.relations.keys()
  database.schema.get(ids[@rng.below(if @one_in(2) { min(2, ids.size) } else { ids.size })])
}

// The same catalog, with other values in one column of a table.
pub fn Tangler.scrambled(
  edit self,
  take database: Database,
  table: Relation,
  column: Column,
) -> Database {
  cases = List.filled_by(2, _ => "WHEN {@cell(column.kind)} THEN {@cell(column.kind)}")
  value = "CASE {column.name} {cases.join(" ")} ELSE {@cell(column.kind)} END"
  _ = script.run(edit database, "UPDATE {table.label()} SET {column.name} = {value}")
  database
}

// Publishes a view, and now and then other tables and views.
pub fn Tangler.with_published(edit self, take database: Database) -> Database {
  names = database.schema.headings.keys().filter(_ => @one_in(8)) + ["v{1 + @rng.below(5)}"]
  for name in names { _ = script.run(edit database, "PUBLISH {name}") }
  database
}

// Any change to the catalog, which may be one that's refused.
pub fn Tangler.statement(edit self, database: Database) -> Text {
  relation = @relation(database)
  label = relation.label()
  chosen = relation.columns[@rng.below(relation.columns.size)]
  column = chosen.name
  if @one_in(4) {
    (kind, sql) = @view(database)
    return "CREATE OR REPLACE {kind} {@pick([label, @pick(table_names)])} AS {sql}"
  }

  @pick([
    "INSERT INTO {label} ({column}) VALUES ({@cell(chosen.kind)})",
    "UPDATE {label} SET {column} = {@cell(chosen.kind)} WHERE {column} = {@cell(chosen.kind)}",
    "DELETE FROM {label} WHERE {column} = {@cell(chosen.kind)}",
    "{alter(relation)} RENAME {column} TO {@pick(column_names)}",
    "{alter(relation)} RENAME {column} TO {@pick(column_names)} CASCADE",
    "{alter(relation)} ADD {@pick(column_names)} {@kind().name}",
    "{alter(relation)} DROP {column} CASCADE",
    "{alter(relation)} RENAME TO {@pick(table_names)}",
    "DROP VIEW {label} CASCADE",
    "CREATE OR REPLACE {@pick(["VIEW", "MATERIALIZED VIEW"])} {label} AS SELECT * FROM ({relation.sql() else ""}) s LIMIT 2",
  ])
}

// CREATE statements for different names. Each is written for the catalog that those before it
// leave, where they can be made one at a time.
pub fn Tangler.run(edit self, take database: Database) -> Map<Text, Text> {
  var statements = Map<Text, Text>()
  for _ in 0..4 {
    name = "v{1 + @rng.below(7)}"
    var (kind, sql) = @view(database)
    if database.schema.headings.has(name) and not @one_in(4) {
      view = database.schema.named(name)
      same = view.sql() else panic("it's a view")
      added = @pick(column_names)
      var items = view.columns.map(column => column.name).filter(other => other != added)
      if not items.is_empty() and @one_in(4) { _ = items.pop() }
      items.push("{@cell(@kind())} AS {added}")
      @rng.shuffle(edit items)
      sql = if @one_in(3) { same } else { "SELECT {items.join(", ")} FROM ({same}) s" }
    }

    statement = "CREATE OR REPLACE {kind} {name} AS {sql}"
    statements[name] = statement
    var changed = copy database
    run_leniently(edit changed, statement) catch Refusal(_) { continue }
    database = changed
  }

  statements
}

// A query of one column, in any arrangement of WITH, parentheses, set operations and LIMIT. Some of
// its WITHs name old.x, but nothing reads those.
pub fn Tangler.cluttered(edit self, depth: Int) -> Text {
  var sql = "SELECT a FROM t WHERE a {@pick(["= 1", "> 1", "> 9"])}"
  if depth > 0 and not @one_in(4) {
    sql = "({@pick(["", " ", "-- (\n"])}{@cluttered(depth - 1)})"
  }

  if depth > 0 and @one_in(4) { sql += " {@pick(["UNION", "INTERSECT"])} ({@cluttered(0)})" }
  if @one_in(4) {
    sql += @pick([" ORDER BY 1 DESC", " LIMIT 1", " OFFSET 1", " OFFSET 0"])
  }

  unread = "{@pick(["p", "old"])} AS (SELECT x FROM old WHERE x > 0)"
  other = "q AS (SELECT 1 AS x)"
  tables = @pick([unread, unread, "{unread}, {other}", "{other}, {unread}"])
  if @one_in(3) { sql } else { "WITH {tables}{@pick(["", " ", " /* ( */\n"])}{sql}" }
}
