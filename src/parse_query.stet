// The grammar of queries.
import ./dialect { Dialect }
import ./parse_expression { parse_expression, parse_expressions }
import ./parser { Parser }
import ./syntax {
  Body, BodyForm, CommonTable, Condition, Direction, Entry, Expression, Item, ItemForm, Join,
  JoinKind, Name, Origin, Query, Select, SetOperation, SortKey, WithClause,
}
import ./tokens { Span }

// Parses text that holds one query and nothing else, apart from a closing semicolon.
pub fn parse(sql: Str, dialect: Dialect) -> Query {
  var input = Parser(sql, dialect)
  query = parse_query(edit input)
  _ = input.eat(";")
  if not input.is_at_end() { fail input.expected("the end of the query") }
  query
}

pub fn sees_query(input: Parser) -> Bool { input.sees("select") or input.sees("with") }

pub fn parse_query(edit input: Parser) -> Query {
  max_depth 100

  common = with_clause(edit input)
  start = input.start()
  body = combination(edit input, binds_tightly: false)
  var order = List<SortKey>()
  if input.eat("order by") {
    order.push(sort_key(edit input))
    while input.eat(",") { order.push(sort_key(edit input)) }
  }

  for written in order { input.dialect.check_sort_key(body, written.key) }

  limit: Int? = if input.eat("limit") { input.integer() } else { none }
  offset = if input.eat("offset") { input.integer() } else { 0 }
  Query { common, body, order, limit, offset, span: input.since(start) }
}

// Reads a query and the parenthesis that closes it.
pub fn finish_subquery(edit input: Parser) -> Box<Query> {
  query = parse_query(edit input)
  input.need(")")
  Box.of(query)
}

// Reads the query of a WITH or in a FROM, and the parenthesis that closes it.
fn finish_table(edit input: Parser) -> Box<Query> {
  query = finish_subquery(edit input)
  input.dialect.check_column_names(query.value)
  query
}

fn finish_entry(edit input: Parser, start: Size) -> Entry {
  span = input.since(start)
  next = input.peek().span
  Entry { span, comma: if input.eat(",") { next } else { none } }
}

fn with_clause(edit input: Parser) -> WithClause? {
  start = input.start()
  if not input.eat("with") { return none }
  var tables = List<CommonTable>()
  loop {
    name = input.name()
    input.need("as (")
    query = finish_table(edit input)
    entry = finish_entry(edit input, name.span.start)
    tables.push(CommonTable { name, query, entry })
    if entry.comma is none { return WithClause { tables, span: input.since(start) } }
  }
}

fn sort_key(edit input: Parser) -> SortKey {
  key = parse_expression(edit input)
  is_descending = not input.eat("asc") and input.eat("desc")
  nulls_first = input.eat("nulls first") or (not input.eat("nulls last") and is_descending)
  SortKey { key, direction: Direction { is_descending, nulls_first } }
}

// INTERSECT binds more tightly than UNION and EXCEPT.
fn set_operation(edit input: Parser, binds_tightly: Bool) -> SetOperation? {
  if binds_tightly {
    return if input.eat("intersect") { SetOperation.intersect } else { none }
  }

  if input.eat("union all") { return SetOperation.union_all }
  if input.eat("union") { return SetOperation.union }
  if input.eat("except") { SetOperation.difference } else { none }
}

fn combination(edit input: Parser, binds_tightly: Bool) -> Body {
  start = input.start()
  first = arm(edit input, binds_tightly)
  var others = List<(SetOperation, Body)>()
  while set_operation(edit input, binds_tightly) is some(operation) {
    others.push((operation, arm(edit input, binds_tightly)))
  }

  if others.is_empty() { return first }
  Body { form: :combine(Box.of(first), others), span: input.since(start) }
}

fn arm(edit input: Parser, binds_tightly: Bool) -> Body {
  if not binds_tightly { return combination(edit input, binds_tightly: true) }
  start = input.start()
  form: BodyForm = if input.eat("(") {
    :nested(finish_subquery(edit input))
  } else {
    :select(Box.of(select(edit input)))
  }

  Body { form, span: input.since(start) }
}

fn select(edit input: Parser) -> Select {
  input.need("select")
  is_distinct = not input.eat("all") and input.eat("distinct")
  var items = List<Item>()
  loop {
    start = input.start()
    form = item(edit input)
    entry = finish_entry(edit input, start)
    items.push(Item { form, entry })
    if entry.comma is none { break }
  }

  joins = if input.eat("from") { from_list(edit input) } else { List<Join>() }
  filter = clause(edit input, "where")
  group_at = input.peek(-1).span.end
  var group_by: List<Expression>? = none
  if input.eat("group by") {
    group_by = if input.eat("( )") { List<Expression>() } else { parse_expressions(edit input) }
  }

  having = clause(edit input, "having")
  Select { is_distinct, items, joins, filter, group_by, group_at, having }
}

pub fn clause(edit input: Parser, keyword: Str) -> Expression? {
  if input.eat(keyword) { parse_expression(edit input) } else { none }
}

fn item(edit input: Parser) -> ItemForm {
  if input.eat("*") { return :wildcard(none) }
  if input.sees(".", 1) and input.sees("*", 2) {
    qualifier = input.name()
    input.need(". *")
    return :wildcard(qualifier)
  }

  value = parse_expression(edit input)
  :value(value, alias(edit input))
}

fn alias(edit input: Parser) -> Name? {
  input.dialect.check_bare_alias(input.peek())
  if input.eat("as") or input.sees_name() { input.name() } else { none }
}

fn from_list(edit input: Parser) -> List<Join> {
  var joins: List<Join> = [joined_table(edit input, :inner)], has_comma = false
  loop {
    start = input.start()
    if input.sees(",") { has_comma = true }
    join = next_join(edit input) else return joins
    if has_comma { input.dialect.check_join_after_comma(join.kind, start) }
    joins.push(join)
  }
}

fn joined_table(edit input: Parser, kind: JoinKind) -> Join {
  start = input.start()
  origin: Origin = if input.eat("(") {
    :derived(finish_table(edit input))
  } else {
    :named(input.name())
  }

  name = alias(edit input)
  if name is none and origin is :derived(_) { fail input.expected("an alias for the subquery") }
  Join { kind, origin, alias: name, table_span: input.since(start), condition: :always }
}

fn next_join(edit input: Parser) -> Join? {
  if input.eat(",") or input.eat("cross join") { return joined_table(edit input, :inner) }
  natural_span = input.peek().span
  is_natural = input.eat("natural")
  kind = JoinKind.all.first_where(each => input.sees(each.name))
  if kind is some(named) {
    input.advance()
    if named != :inner { _ = input.eat("outer") }
  } else if not is_natural and not input.sees("join") {
    return none
  }

  input.need("join")
  var join = joined_table(edit input, kind else :inner)
  join.condition = if is_natural { :natural(natural_span) } else { join_condition(edit input) }
  join
}

fn join_condition(edit input: Parser) -> Condition {
  start = input.start()
  if input.eat("on") { return :on(parse_expression(edit input)) }
  if not input.eat("using") { fail input.expected("ON or USING") }
  names = input.names()
  :using(names, input.since(start))
}
