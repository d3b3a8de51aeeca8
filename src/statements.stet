// The grammar of scripts, which are statements with semicolons between them.
import ./dialect { Dialect }
import ./parse_expression { parse_expression, parse_expressions, parse_type }
import ./parse_query { clause, parse_query }
import ./parser { Parser }
import ./syntax { Expression, Name, Query }
import ./values { Column }

// `note` is the comment above the statement.
pub data Statement { action: Action, start: Size, note: Text }

pub type Action =
  | create_table(name: Text, List<Column>)
  | create_view(NewView)
  | alter(Target, Alteration)
  | publish(name: Text, is_published: Bool)
  | prune(Extent)
  | insert(table: Text, columns: List<Name>?, NewRows)
  | update(table: Text, assignments: List<(Name, Expression)>, filter: Expression?)
  | delete(table: Text, filter: Expression?)

// `sql` is all that follows AS, and `sql_start` is where that is in the script.
pub data NewView {
  name: Text,
  may_replace: Bool,
  columns: List<Name>?,
  is_stored: Bool,
  sql: Text,
  sql_start: Size,
  reads: List<Name>,
}

pub data Target { name: Text, is_table: Bool }

pub type Alteration =
  | rename(name: Text)
  | rename_column(column: Text, name: Text, cascades: Bool)
  | add_column(Column)
  | drop(cascades: Bool)
  | drop_column(column: Text, cascades: Bool)

pub type Extent = all | views

pub type NewRows = values(List<List<Expression>>) | query(Query)

pub fn parse_script(sql: Str, dialect: Dialect) -> List<Statement> {
  var input = Parser(sql, dialect), statements = List<Statement>()
  while not input.is_at_end() {
    if input.eat(";") { continue }
    start = input.start()
    note = input.comment_above()
    statements.push(Statement { action: action(edit input), start, note })
    if not input.is_at_end() { input.need(";") }
  }

  statements
}

fn action(edit input: Parser) -> Action {
  if input.eat("create table") { return create_table(edit input) }
  if input.eat("create") { return :create_view(new_view(edit input)) }
  if input.eat("alter") { return :alter(target(edit input), alteration(edit input)) }
  if input.eat("drop") {
    return :alter(target(edit input), :drop(cascades(edit input)))
  }

  if input.eat("publish") { return :publish(input.name().text, true) }
  if input.eat("unpublish") { return :publish(input.name().text, false) }
  if input.eat("prune") { return :prune(extent(edit input)) }
  if input.eat("insert into") { return insert(edit input) }
  if input.eat("update") { return update(edit input) }
  if input.eat("delete from") {
    return :delete(input.name().text, clause(edit input, "where"))
  }

  fail input.expected("CREATE, ALTER, DROP, INSERT, UPDATE, DELETE, PUBLISH, UNPUBLISH or PRUNE")
}

fn column(edit input: Parser) -> Column {
  name = input.name().text
  Column { name, kind: parse_type(edit input) }
}

fn create_table(edit input: Parser) -> Action {
  name = input.name().text
  input.need("(")
  var columns: List<Column> = [column(edit input)]
  while input.eat(",") { columns.push(column(edit input)) }
  input.need(")")
  :create_table(name, columns)
}

fn new_view(edit input: Parser) -> NewView {
  may_replace = input.eat("or replace")
  is_stored = input.eat("materialized")
  input.need("view")
  name = input.name().text
  columns: List<Name>? = if input.sees("(") { input.names() } else { none }
  input.need("as")
  after_as = input.since(0).end
  query = parse_query(edit input)
  if columns is none { input.dialect.check_column_names(query) }
  reads = query.reads()
  written = input.sql[after_as..input.start()]
  sql_start = input.start() - written.trim_start().size
  NewView { name, may_replace, columns, is_stored, sql: written.trim(), sql_start, reads }
}

fn target(edit input: Parser) -> Target {
  is_table = input.eat("table")
  if not is_table and not input.eat("view") and not input.eat("materialized view") {
    fail input.expected("TABLE or VIEW")
  }

  Target { name: input.name().text, is_table }
}

fn alteration(edit input: Parser) -> Alteration {
  if input.eat("rename to") { return :rename(input.name().text) }
  if input.eat("rename") {
    _ = input.eat("column")
    name = input.name().text
    input.need("to")
    return :rename_column(name, input.name().text, input.eat("cascade"))
  }

  if input.eat("add") {
    _ = input.eat("column")
    return :add_column(column(edit input))
  }

  if not input.eat("drop") { fail input.expected("RENAME, ADD or DROP") }
  _ = input.eat("column")
  :drop_column(input.name().text, cascades(edit input))
}

fn cascades(edit input: Parser) -> Bool { not input.eat("restrict") and input.eat("cascade") }

fn extent(edit input: Parser) -> Extent {
  if input.eat("all") { return :all }
  if input.eat("views") { return :views }
  fail input.expected("ALL or VIEWS")
}

fn insert(edit input: Parser) -> Action {
  table = input.name().text
  has_columns = input.sees("(") and not input.sees("select", 1)
  columns: List<Name>? = if has_columns { input.names() } else { none }
  if not input.eat("values") {
    return :insert(table, columns, :query(parse_query(edit input)))
  }

  var rows = List<List<Expression>>()
  loop {
    input.need("(")
    rows.push(parse_expressions(edit input))
    input.need(")")
    if not input.eat(",") { return :insert(table, columns, :values(rows)) }
  }
}

fn update(edit input: Parser) -> Action {
  table = input.name().text
  input.need("set")
  var assignments = List<(Name, Expression)>()
  loop {
    name = input.name()
    input.need("=")
    assignments.push((name, parse_expression(edit input)))
    if not input.eat(",") {
      return :update(table, assignments, clause(edit input, "where"))
    }
  }
}
