// Works out what each name in a query means, checks the types, and turns the query into a plan.
part resolve_groups, resolve_order, resolve_terms

import ./parse_query
import ./plan { Arrange, Block, BlockForm, Id, Join, Plan, Select, Slot, SortKey, Source, Term }
import ./refusal { Refusal, refuse_at }
import ./scope { Field, Scope, find_field }
import ./syntax { Body, Expression, Item, Name, Query }
import ./tokens { spell }
import ./values { Column, Type, common_type }

// What a query can see of a table or a view.
pub data Heading { id: Id, columns: List<Column> }
pub type Headings = Map<Text, Heading>

pub data Resolved { plan: Plan, columns: List<Column> }

// The name of an output that's neither a column nor a call, and has no alias.
const no_name = "?column?"

type Resolver {
  headings: read Headings,
  plan: Plan = Plan {},
  block_columns: List<List<Column>> = [],
  scopes: List<Scope> = [],  // The innermost is last.
  // The names from WITH that are in view, with their blocks.
  common_tables: List<(Text, Int)> = [],
}

pub fn resolve(query: Query, headings: Headings) -> Resolved {
  var resolver = Resolver { headings }
  root = resolver.query(query)
  Resolved { plan: resolver.plan, columns: resolver.block_columns[root] }
}

pub fn resolve_text(sql: Str, headings: Headings) -> Resolved {
  resolve(parse_query.parse(sql), headings)
}

// Whatever is read in a FROM needs names that tell its columns apart.
pub fn check_unique(columns: [Column], at: Int) {
  var names = Set<Text>()
  for column in columns {
    if not names.add(column.name) {
      fail refuse_at(at, "more than one column is called {spell(column.name)}")
    }
  }
}

fn Resolver.add_block(edit self, take form: BlockForm, take columns: List<Column>) -> Int {
  @plan.add_block(form, columns.size)
  @block_columns.push(columns)
  @plan.root()
}

// Returns the block that gives the query's rows.
fn Resolver.query(edit self, query: Query) -> Int {
  around = @common_tables.size
  if query.common is some(clause) { @with_clause(clause) }
  sorted = if query.body.form is :select(select) {
    @select(select.value, query.order, query.span.start)
  } else {
    @sort_by_outputs(@body(query.body), query.order)
  }

  @common_tables.truncate(around)

  if sorted.keys.is_empty() and query.limit is none and query.offset == 0 { return sorted.block }
  arrange = Arrange {
    input: sorted.block,
    keys: sorted.keys,
    limit: query.limit,
    offset: query.offset,
  }

  @add_block(:arrange(arrange), @block_columns[sorted.block][..sorted.width])
}

fn Resolver.with_clause(edit self, clause: syntax.WithClause) {
  var names = Set<Text>()
  for common in clause.tables {
    if not names.add(common.name.text) {
      fail refuse_at(common.name.span.start, "this WITH defines {spell(common.name.text)} twice")
    }

    block = @table_query(common.query.value)
    @common_tables.push((common.name.text, block))
  }
}

fn Resolver.body(edit self, body: Body) -> Int {
  match body.form {
    :select(select) => @select(select.value, [], body.span.start).block
    :nested(query) => @query(query.value)
    :combine(first, others) => {
      var left = @body(first.value)
      for (operation, arm) in others {
        right = @body(arm)
        columns = combined_columns(@block_columns[left], @block_columns[right], arm.span.start)
        left = @add_block(:combine(operation, left, right), columns)
      }

      left
    }
  }
}

// The two sides are matched by position, and the left one gives the names.
fn combined_columns(left: [Column], right: [Column], at: Int) -> List<Column> {
  if left.size != right.size {
    fail refuse_at(at, "this side has {right.size.with_noun("column", "columns")}, not {left.size}")
  }

  var columns = List<Column>()
  for position, column in left {
    kind = common_type(column.kind, right[position].kind)
      else fail refuse_at(at, "the two sides have different types for {spell(column.name)}")
    columns.push(Column { name: column.name, kind })
  }

  columns
}

fn Resolver.select(edit self, written: syntax.Select, order: [syntax.SortKey], at: Int) -> Sorted {
  @scopes.push(Scope())
  var joins = List<Join>(), outputs = List<Field>()
  for join in written.joins { joins.push(@join(join)) }
  filters = @row_conditions(written.filter)
  for item in written.items { outputs.append(@item(item)) }

  group_keys = @group_keys(written.group_by, outputs)
  having = @conditions(written.having)
  width = outputs.size
  keys = @sort_keys(order, edit outputs)
  if written.is_distinct and outputs.size > width {
    fail refuse_at(at, "SELECT DISTINCT can only be ordered by its own columns")
  }

  var select = Select {
    joins,
    filters,
    group_keys,
    having,
    outputs: outputs.map(output => output.term),
    is_distinct: written.is_distinct,
  }

  aggregates = written.having is not none or select.outputs.any(term => term.has_aggregate())
  if aggregates and select.group_keys is none { select.group_keys = List<Term>() }
  @check_grouping(select, at)

  _ = @scopes.pop()
  block = @add_block(:select(select), outputs.map(output => output.column()))
  Sorted { block, keys, width }
}

fn Resolver.scope(self) -> edit Scope { @scopes[@scopes.size - 1] }

fn Resolver.join(edit self, join: syntax.Join) -> Join {
  (origin, columns) = @origin(join.origin)
  source = @plan.sources.size
  @plan.sources.push(origin)
  var fields = List<Field>()
  for at, column in columns {
    term = Term.slot(Slot { source, column: at })
    fields.push(Field { name: column.name, kind: column.kind, term })
  }

  shared: List<Name> = match join.condition {
    :using(names, _) => names
    :natural(span) => @scope().fields
      .filter(left => fields.any(right => right.name == left.name))
      .map(field => Name { text: field.name, span })
    :always | :on(_) => []
  }

  pairs = @scope().join(known_as(join), fields, join.kind, shared)
  conditions = if join.condition is :on(condition) {
    @row_conditions(condition)
  } else {
    pairs.map(((left, right)) => Term.apply(:equal, [left, right]))
  }

  Join { source, kind: join.kind, conditions }
}

fn known_as(join: syntax.Join) -> Name {
  if join.alias is some(alias) { return alias }
  :named(name) = join.origin else panic("the parser gives every subquery an alias")
  name
}

fn Resolver.origin(edit self, origin: syntax.Origin) -> (Source, List<Column>) {
  match origin {
    :named(name) => {
      if @common_tables.last_where(((common, _)) => common == name.text) is some((_, block)) {
        return (:block(block), @block_columns[block])
      }

      heading = @headings.get(name.text)
        else fail refuse_at(name.span.start, "there's no table or view called {spell(name.text)}")
      (:relation(heading.id), heading.columns)
    }
    :derived(query) => {
      block = @table_query(query.value)
      (:block(block), @block_columns[block])
    }
  }
}

// A query that's read as a table can't see the columns of the queries around it.
fn Resolver.table_query(edit self, query: Query) -> Int {
  around = replace(edit @scopes, [])
  block = @query(query)
  @scopes = around
  check_unique(@block_columns[block], query.span.start)
  block
}

fn Resolver.item(edit self, item: Item) -> List<Field> {
  match item.form {
    :wildcard(none) => {
      if @scope().fields.is_empty() { fail refuse_at(item.entry.span.start, "* needs a FROM") }
      copy @scope().fields
    }
    :wildcard(some(alias)) => copy @scope().table(alias.text) else fail unknown_alias(alias)
    :value(expression, alias) => {
      (term, kind) = @term(expression)
      [Field { name: alias?.text else default_name(expression), kind, term }]
    }
  }
}

fn default_name(expression: Expression) -> Text {
  match expression.form {
    :column(_, name) => name.text
    :apply(operator, _) if operator.is_function => operator.label
    :aggregate(aggregate, _, _) => aggregate.name
    else => no_name
  }
}
