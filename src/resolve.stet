// Works out what each name in a query means, checks the types, and turns the query into a plan.
part resolve_groups, resolve_order, resolve_terms

import ./outline {
  BlockSite, CommonSite, ImplicitJoin, ItemSite, Outline, OutputKey, Reference, TableSite,
  ValueSite, WithRemoval, WithSite,
}
import ./output_names { default_name, nameless, no_name }
import ./parse_query
import ./plan { Arrange, Block, BlockForm, Id, Join, Plan, Select, Slot, SortKey, Source, Term }
import ./refusal { Refusal, refuse_at }
import ./scope { Field, Scope, find_field }
import ./syntax { Body, Expression, Item, Name, Query, Test }
import ./tokens { Span, spell }
import ./values { Column, Type, common_type }

// What a query can see of a table or a view.
//
// A plan normally calls a column by its position. To compare a plan with one from before columns
// were added or moved, `slots` gives the number that each had then, or an unused one.
pub data Heading { id: Id, columns: List<Column>, slots: List<Int>? = none }
pub type Headings = Map<Text, Heading>

pub data Resolved { plan: Plan, columns: List<Column>, outline: Outline }

type Resolver {
  headings: read Headings,
  plan: Plan = Plan {},
  outline: Outline = Outline {},
  scopes: List<Scope> = [],  // The innermost is last.
  // The names from WITH that are in view, with their blocks.
  common_tables: List<(Text, Int)> = [],
}
  claim reads_only(@plan.sources, @headings)

pub spec fn reads_only(sources: [Source], headings: Headings) -> Bool {
  every source in sources {
    if source is :relation(id) {
      any _, heading in headings { heading.id == id }
    }
  }
}

pub fn resolve(query: Query, headings: Headings) -> Resolved {
  claim if succeeds { reads_only(result.plan.sources, headings) }

  var resolver = Resolver { headings }
  root = resolver.query(query)
  columns = copy resolver.columns(root)
  Resolved { plan: take resolver.plan, columns, outline: take resolver.outline }
}

// This is for the text of a view, which has already been accepted.
pub fn resolve_text(sql: Str, headings: Headings) -> Resolved {
  resolve(parse_query.parse(sql, :lenient), headings)
}

// Whatever is read in a FROM needs names that tell its columns apart.
pub fn check_unique(columns: [Column], at: Int) {
  var names = Set<Text>()
  for column in columns {
    if not names.add(column.name) {
      fail refuse_at(at, "more than one column is called {spell(column.name)}")
    }
  }
}

fn Resolver.add_block(edit self, take form: BlockForm, take site: BlockSite) -> Int {
  @plan.add_block(form, site.columns.size)
  @outline.blocks.push(site)
  @plan.root()
}

fn Resolver.columns(self, block: Int) -> [Column] { @outline.blocks[block].columns }

// Returns the block that gives the query's rows. It has a `test` if an expression uses it.
fn Resolver.query(edit self, query: Query, test: Test? = none) -> Int {
  around = @common_tables.size
  if query.common is some(clause) { @with_clause(clause, with_removal(query, test)) }
  sorted = if query.body.form is :select(select) {
    @select(select.value, query.order, query.body.span)
  } else {
    @sort_by_outputs(@body(query.body, test), query.order)
  }

  @common_tables.truncate(around)

  if sorted.keys.is_empty() and query.limit is none and query.offset == 0 { return sorted.block }
  arrange = Arrange {
    input: sorted.block,
    keys: sorted.keys,
    limit: query.limit,
    offset: query.offset,
  }

  columns = copy @columns(sorted.block)[..sorted.width]
  @add_block(:arrange(arrange), BlockSite { span: query.span, columns })
}

// A second pair of parentheses does no harm around a value, but after IN it makes a list of one.
fn with_removal(query: Query, test: Test?) -> WithRemoval {
  if test is none or test == :exists { return :with_parentheses([]) }
  pairs = query.outer_parentheses() else return :leaves_stub
  :with_parentheses(if test == :member { pairs } else { [] })
}

fn Resolver.with_clause(edit self, clause: syntax.WithClause, take removal: WithRemoval) {
  var names = Set<Text>(), tables = List<CommonSite>()
  for common in clause.tables {
    if not names.add(common.name.text) {
      fail refuse_at(common.name.span.start, "this WITH defines {spell(common.name.text)} twice")
    }

    block = @table_query(common.query.value)
    @common_tables.push((common.name.text, block))
    tables.push(CommonSite { name: common.name, entry: common.entry, block })
  }

  @outline.with_clauses.push(WithSite { span: clause.span, tables, removal })
}

fn Resolver.body(edit self, body: Body, test: Test? = none) -> Int {
  match body.form {
    :select(select) => @select(select.value, [], body.span).block
    :nested(query) => @query(query.value, test)
    :combine(first, others) => {
      var left = @body(first.value)
      for (operation, arm) in others {
        right = @body(arm)
        span = Span { start: body.span.start, end: arm.span.end }
        columns = combined_columns(@columns(left), @columns(right), arm.span.start)
        left = @add_block(:combine(operation, left, right), BlockSite { span, columns })
      }

      left
    }
  }
}

// The two sides are matched by position, and the left one gives the names.
fn combined_columns(left: [Column], right: [Column], at: Int) -> List<Column> {
  if left.size != right.size {
    fail refuse_at(at, "this side has {right.size.with_noun("column", "columns")}, not {left.size}")
  }

  var columns = List<Column>()
  for position, column in left {
    kind = common_type(column.kind, right[position].kind)
      else fail refuse_at(at, "the two sides have different types for {spell(column.name)}")
    columns.push(Column { name: column.name, kind })
  }

  columns
}

fn Resolver.select(
  edit self,
  written: syntax.Select,
  order: [syntax.SortKey],
  span: Span,
) -> Sorted {
  at = span.start
  @scopes.push(Scope())
  var joins = List<Join>(), outputs = List<Field>()
  for join in written.joins { joins.push(@join(join)) }
  filters = @row_conditions(written.filter)
  var site = BlockSite { span, columns: [] }
  if written.group_by is none and written.having is none { site.group_at = written.group_at }
  for item in written.items {
    fields = @item(item)
    site.items.push(ItemSite {
      form: item_form(item),
      entry: item.entry,
      first: outputs.size,
      fields,
    })

    outputs.extend(fields)
  }

  group_keys = @group_keys(written.group_by, outputs, edit site.keys)
  having = @conditions(written.having)
  width = outputs.size
  keys = @sort_keys(order, edit outputs, edit site.keys)
  if written.is_distinct and outputs.size > width {
    fail refuse_at(at, "SELECT DISTINCT can only be ordered by its own columns")
  }

  var select = Select {
    joins,
    filters,
    group_keys,
    having,
    outputs: outputs.map(output => output.term),
    is_distinct: written.is_distinct,
  }

  aggregates = written.having is not none or select.outputs.any(term => term.has_aggregate())
  if aggregates and select.group_keys is none { select.group_keys = List<Term>() }
  @check_grouping(select, at)

  _ = @scopes.pop()
  site.columns = outputs.map(output => output.column())
  block = @add_block(:select(select), site)
  Sorted { block, keys, width }
}

fn Resolver.scope(self) -> edit Scope { @scopes[@scopes.size - 1] }

fn Resolver.join(edit self, join: syntax.Join) -> Join {
  (origin, columns, slots) = @origin(join.origin)
  source = @plan.sources.size
  @plan.sources.push(origin)
  var fields = List<Field>()
  for at, column in columns {
    term = Term.slot(Slot { source, column: if slots is some(numbers) { numbers[at] } else { at } })
    fields.push(Field { name: column.name, kind: column.kind, term })
  }

  shared: List<Name> = match join.condition {
    :using(names, _) => names
    :natural(span) => @scope().fields
      .filter(left => fields.any(right => right.name == left.name))
      .map(field => Name { text: field.name, span })
    :always | :on(_) => []
  }

  @outline.tables.push(table_site(join, columns, shared))
  pairs = @scope().join(known_as(join), fields, join.kind, shared)
  conditions = if join.condition is :on(condition) {
    @row_conditions(condition)
  } else {
    pairs.map(((left, right)) => Term.apply(:equal, [left, right]))
  }

  Join { source, kind: join.kind, conditions }
}

fn table_site(join: syntax.Join, columns: [Column], shared: [Name]) -> TableSite {
  implicit_join: ImplicitJoin? = match join.condition {
    :using(names, span) => ImplicitJoin.using(names, span)
    :natural(span) => ImplicitJoin.natural(span)
    :always | :on(_) => none
  }

  TableSite {
    name: if join.origin is :named(name) { name } else { none },
    alias: join.alias,
    known_as: known_as(join).text,
    end: join.table_span.end,
    columns,
    shared: shared.map(name => name.text),
    implicit_join,
  }
}

fn known_as(join: syntax.Join) -> Name {
  if join.alias is some(alias) { return alias }
  :named(name) = join.origin else panic("the parser gives every subquery an alias")
  name
}

fn Resolver.origin(edit self, origin: syntax.Origin) -> (Source, List<Column>, List<Int>?) {
  match origin {
    :named(name) => {
      if @common_tables.last_where(((common, _)) => common == name.text) is some((_, block)) {
        return (:block(block), @columns(block), none)
      }

      heading = @headings.get(name.text)
        else fail refuse_at(name.span.start, "there's no table or view called {spell(name.text)}")
      (:relation(heading.id), heading.columns, heading.slots)
    }
    :derived(query) => {
      // It can see the queries around this one, but not the tables beside it.
      beside = @scopes.pop() else panic("a FROM is inside a select")
      block = @table_query(query.value)
      @scopes.push(beside)
      (:block(block), @columns(block), none)
    }
  }
}

fn Resolver.table_query(edit self, query: Query) -> Int {
  block = @query(query)
  check_unique(@columns(block), query.span.start)
  block
}

fn Resolver.item(edit self, item: Item) -> List<Field> {
  match item.form {
    :wildcard(none) => {
      if not @scope().has_tables() { fail refuse_at(item.entry.span.start, "* needs a FROM") }
      copy @scope().fields
    }
    :wildcard(some(alias)) => copy @scope().table(alias.text) else fail unknown_alias(alias)
    :value(expression, alias) => {
      (term, kind) = @term(expression)
      [Field { name: alias?.text else default_name(expression), kind, term }]
    }
  }
}

fn item_form(item: Item) -> outline.ItemForm {
  match item.form {
    :wildcard(qualifier) => :wildcard(qualifier)
    :value(expression, alias) => {
      column: Name? = if expression.form is :column(_, name) { name } else { none }
      is_nameless = nameless(item) is not none
      :value(ValueSite { end: expression.span.end, alias, column, is_nameless })
    }
  }
}
