// SQL as it was written, before any name has been resolved.
import ./operators { Aggregate, Operator }
import ./tokens { Span }
import ./values { Value }

pub data Name { text: Text, span: Span }

pub data Expression { form: Form, span: Span }

pub type Form =
  | literal(Value)
  | column(qualifier: Name?, name: Name)
  | apply(Operator, List<Expression>)
  | aggregate(Aggregate, is_distinct: Bool, List<Expression>)
  | subquery(Test, Box<Query>, List<Expression>)

// How an expression uses a subquery. Only `member`, which is IN, has an operand.
pub type Test = scalar | exists | member

// Where an entry of a list was written, and the comma after it, if it isn't the last.
pub data Entry { span: Span, comma: Span? }

// `span` leaves out the WITH clause.
pub data Query {
  common: WithClause?,
  body: Body,
  order: List<SortKey> = [],
  limit: Int? = none,
  offset: Int = 0,
  span: Span,
}

pub data WithClause { tables: List<CommonTable>, span: Span }
pub data CommonTable { name: Name, query: Box<Query>, entry: Entry }
pub data SortKey { key: Expression, direction: Direction }
pub data Direction { is_descending: Bool, nulls_first: Bool }

pub data Body { form: BodyForm, span: Span }

// The operations of `combine` are applied from left to right.
pub type BodyForm =
  | select(Box<Select>)
  | nested(Box<Query>)
  | combine(Box<Body>, List<(SetOperation, Body)>)

pub type SetOperation = union_all | union | intersect | difference

// `group_at` is where a GROUP BY stands, or would stand.
pub data Select {
  is_distinct: Bool = false,
  items: List<Item>,
  joins: List<Join> = [],
  filter: Expression? = none,
  group_by: List<Expression>? = none,
  group_at: Size,
  having: Expression? = none,
}

pub data Item { form: ItemForm, entry: Entry }
pub type ItemForm = wildcard(qualifier: Name?) | value(Expression, alias: Name?)

// The first table of a FROM, and any after a comma, is an inner join with no condition.
// `table_span` includes the alias.
pub data Join {
  kind: JoinKind,
  origin: Origin,
  alias: Name?,
  table_span: Span,
  condition: Condition,
}

pub type Origin = named(Name) | derived(Box<Query>)

pub table JoinKind | keeps_left: Bool | keeps_right: Bool {
  inner            | false            | false
  left             | true             | false
  right            | false            | true
  full             | true             | true
}

pub type Condition = always | on(Expression) | using(List<Name>, Span) | natural(Span)

// The pairs of parentheses between a query's own WITH and the next SELECT or WITH. Returns none if
// one of them holds just a part of the query.
pub fn Query.outer_parentheses(self) -> List<Span>? {
  if @body.begins_with_select() { return [] }
  :nested(inner) = @body.form else return none
  if @span != @body.span { return none }
  further_in: List<Span> = if inner.common is none {
    try inner.value.outer_parentheses()
  } else {
    []
  }

  further_in + [@span]
}

fn Body.begins_with_select(self) -> Bool {
  match @form {
    :select(_) => true
    :nested(_) => false
    :combine(first, _) => first.value.begins_with_select()
  }
}

// The tables and views that the query names. A name from WITH hides one, once it's been defined.
pub fn Query.reads(self) -> List<Name> {
  var names = @body.reads() + @order.flat_map(written => written.key.reads())
  clause = @common else return names
  for _, common in reverse clause.tables {
    names = common.query.value.reads() + names.filter(name => name.text != common.name.text)
  }

  names
}

fn Body.reads(self) -> List<Name> {
  match @form {
    :select(select) => select.value.reads()
    :nested(query) => query.value.reads()
    :combine(first, others) => first.value.reads() + others.flat_map(((_, arm)) => arm.reads())
  }
}

fn Select.reads(self) -> List<Name> {
  var names = List<Name>()
  for join in @joins {
    match join.origin {
      :named(name) => names.push(name)
      :derived(query) => names.append(query.value.reads())
    }

    if join.condition is :on(condition) { names.append(condition.reads()) }
  }

  if @filter is some(condition) { names.append(condition.reads()) }
  for item in @items {
    if item.form is :value(value, _) { names.append(value.reads()) }
  }

  if @group_by is some(keys) { names.append(keys.flat_map(key => key.reads())) }
  if @having is some(condition) { names.append(condition.reads()) }
  names
}

fn Expression.reads(self) -> List<Name> {
  max_depth 1000

  match @form {
    :literal(_) | :column(_, _) => []
    :apply(_, operands) | :aggregate(_, _, operands) => operands.flat_map(each => each.reads())
    :subquery(_, query, operands) => operands.flat_map(each => each.reads()) + query.value.reads()
  }
}
