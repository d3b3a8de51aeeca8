// Rewrites a view so that it means what it did, after a name that it can see has changed.
//
// It starts with the fewest edits, and spells more out until the new text resolves to the very
// plan that the old one had. So a collision can make the text longer, but never wrong.
part respell_collisions, respell_items, respell_sparingly

import ./cascade { Cascade, Output, naming_output }
import ./dialect { Dialect, null_test }
import ./edits { Edit, insertion, removal, replacement }
import ./operators
import ./scope { Field }
import ./outline { BlockSite, ItemSite, Outline, Reference, TableSite, ValueSite }
import ./parse_query { parse }
import ./plan { Id, Plan, Select, Slot, Term }
import ./refusal { Refusal }
import ./resolve { Headings, Resolved, resolve }
import ./spelling { Naming, spelled, spelled_item }
import ./tokens { spell }
import ./syntax
import ./values { Column }

// `headings` are those after the change, and `changed` are the names there of the relations that
// changed. `outputs` are the names that the view's own columns are to have. With a `cascade`, the
// columns of a WITH or a subquery follow it too.
pub data Goal {
  headings: read Headings,
  changed: List<Text>,
  outputs: List<Text>,
  cascade: read Cascade? = none,
}

// Each style does all that the one before it does:
// - `plain` changes the names that changed.
// - `qualified` puts a table's alias before each name that could collide, and a renamed table
//   keeps its old name as its alias.
// - `explicit_joins` turns USING and NATURAL into ON.
// - `unique_aliases` renames an alias that hides another, and a WITH that hides a renamed table.
// - `safe_sorting` also qualifies a name wherever spelling out the rest could get an ORDER BY
//   refused. `exposed_names` has an example.
table Style      | qualifies: Bool | spells_joins: Bool | renames_aliases: Bool | safe_sorts: Bool {
  plain          | false           | false              | false                 | false
  qualified      | true            | false              | false                 | false
  explicit_joins | true            | true               | false                 | false
  unique_aliases | true            | true               | true                  | false
  safe_sorting   | true            | true               | true                  | true
}

// `was` is what `sql` resolved to before the change. Returns none if no style keeps its plan.
pub fn respell(sql: Str, was: Resolved, goal: Goal) -> Text? {
  // A rewrite mustn't bring in what a script can't say, since `show` prints it.
  dialect = dialect_of_query(sql)
  for style in Style.all {
    rewriter = Rewriter(sql, was, goal, style, spared: Set())
    text = rewriter.checked_text(dialect) else continue
    if goal.cascade is none or style == :plain { return text }
    return sparingly(text, rewriter.spelled_sites(), spared => {
      Rewriter(sql, was, goal, style, spared).checked_text(dialect)
    })
  }

  none
}

// The new text, if it has the old plan and the names that it's meant to.
fn Rewriter.checked_text(self, dialect: Dialect) -> Text? {
  text = edits.apply(@sql, @edits())
  now = resolve(parse(text, dialect), @goal.headings) catch Refusal(_) { return none }
  if now.plan != @plan or now.columns.map(column => column.name) != @goal.outputs { return none }
  text
}

// The strictest dialect that accepts the text as a query. That leaves out the check on a view's own
// column names, which is CREATE VIEW's. A rewrite never takes away an alias that they need.
fn dialect_of_query(sql: Str) -> Dialect {
  _ = parse(sql, :strict) catch Refusal(_) { return :lenient }
  :strict
}

type Rewriter {
  sql: Str,
  plan: read Plan,
  outline: read Outline,
  goal: Goal,
  style: Style,
  spared: Set<Site>,             // These are written in the plain style.
  aliases: List<Text> = [],      // For each source, after the change.
  new_names: Set<Text> = Set(),  // Column names that mean something that they didn't.
  unshared: Set<Text> = Set(),   // Names that were joined on, and now stand for two columns.
  named_blocks: Set<Int>,        // Those whose outputs are looked up by name.
  top_blocks: Set<Int>,          // Those that name the view's own columns.
  carried: Map<Output, Text>,    // The names that a cascade gives to outputs.
}

fn Rewriter.new(
  sql: Str,
  was: Resolved,
  goal: Goal,
  style: Style,
  take spared: Set<Site>,
) -> Rewriter {
  var rewriter = Rewriter {
    sql,
    plan: was.plan,
    outline: was.outline,
    goal,
    style,
    spared,
    named_blocks: named_blocks(was),
    top_blocks: Set.of(was.plan.naming_chain(was.plan.root())),
    carried: carried_names(was, goal),
  }

  // Each alias has to differ from those before it.
  for source, site in was.outline.tables { rewriter.aliases.push(rewriter.new_alias(source, site)) }
  rewriter.new_names = rewriter.find_new_names(was.columns)
  rewriter.unshared = rewriter.find_unshared()
  rewriter
}

fn carried_names(was: Resolved, goal: Goal) -> Map<Output, Text> {
  cascade = goal.cascade else return Map()
  Map.of(cascade.outputs_in(was, goal.outputs).keys(), output => (output, cascade.new_name))
}

// A WITH counts even if nothing reads it, since its names still have to differ.
fn named_blocks(was: Resolved) -> Set<Int> {
  var blocks: List<Int> = [was.plan.root()]
  for source in was.plan.sources {
    if source is :block(block) { blocks.push(block) }
  }

  for clause in was.outline.with_clauses {
    blocks.append(clause.tables.map(common => common.block))
  }

  for block, site in was.outline.blocks {
    if not site.keys.is_empty() { blocks.push(block) }
  }

  Set.of(blocks.flat_map(block => was.plan.naming_chain(block)))
}

fn Rewriter.new_alias(self, source: Int, site: TableSite) -> Text {
  if @spared.has(:alias(source)) { return site.known_as }
  if site.alias is none and @is_changed(source) and not @style.qualifies {
    return @table_name(source, site.known_as)
  }

  first_free(
    site.known_as,
    alias => @style.renames_aliases and @aliases.any(other => other == alias),
  )
}

// What the source's relation is called after the change, if it's one that changed.
fn Rewriter.changed_name(self, source: Int) -> read Text? {
  :relation(id) = @plan.sources[source] else return none
  @goal.changed.first_where(name => @goal.headings.get(name)?.id == id)
}

fn Rewriter.is_changed(self, source: Int) -> Bool { @changed_name(source) is not none }

fn Rewriter.new_heading(self, source: Int) -> read resolve.Heading? {
  @goal.headings.get(try @changed_name(source))
}

// What a name in a FROM has to become.
fn Rewriter.table_name(self, source: Int, written: Str) -> Text {
  if @plan.sources[source] is :block(_) { return @common_name(written) }
  if @changed_name(source) is some(name) { name } else { written }
}

// What a name from a WITH has to become.
fn Rewriter.common_name(self, written: Str) -> Text {
  if @goal.cascade is not none { return written }  // No table has a new name for it to hide.
  if not @style.renames_aliases or @goal.changed.all(name => name != written) { return written }
  first_free(written, name => {
    @goal.headings.has(name)
      or @outline.with_clauses.any(clause => clause.tables.any(common => common.name.text == name))
  })
}

fn first_free(name: Str, is_taken: fn(Str) -> Bool) -> Text {
  var free = copy name, number = 1
  while is_taken(free) {
    number += 1
    free = "{name}_{number}"
  }

  free
}

// What a block's output is called after the change.
fn Rewriter.output_name(self, block: Int, position: Int) -> Text {
  if @top_blocks.has(block) { return @goal.outputs[position] }
  @carried.get(naming_output(@plan, block, position))
    else @outline.blocks[block].columns[position].name
}

// Whether the source is a WITH or a subquery that has a column renamed.
fn Rewriter.is_carrier(self, source: Int) -> Bool {
  :block(block) = @plan.sources[source] else return false
  select = @plan.naming_select(block)
  @carried.any((output, _) => output.block == select)
}

fn Rewriter.spells_joins_of(self, select: Select) -> Bool {
  @style.spells_joins
    and select.joins.any(join => @is_changed(join.source) or @is_carrier(join.source))
    and select.joins.any(join => @can_spell(join))
}

fn Rewriter.can_spell(self, join: plan.Join) -> Bool {
  @outline.tables[join.source].implicit_join is not none and not @spared.has(:join(join.source))
}

// What a column is called after the change.
fn Rewriter.name_of(self, slot: Slot) -> Text {
  if @new_heading(slot.source) is some(heading) {
    position = if heading.slots is some(slots) { slots.find(slot.column) } else { slot.column }
    heading.columns[position else panic("a column that's in use is kept")].name
  } else if @plan.sources[slot.source] is :block(block) {
    @output_name(block, slot.column)
  } else {
    @outline.tables[slot.source].columns[slot.column].name
  }
}

// What the name that stood for this term has to become. A cascade also renames the column that a
// FULL join merges, if both its sides follow.
fn Rewriter.term_name(self, term: Term, was: Str) -> Text {
  if term is :slot(slot) { @name_of(slot) } else { @shared_name(term.operands(), was) }
}

// What the name that a join found on both these sides has to become.
fn Rewriter.shared_name(self, sides: [Term], was: Str) -> Text {
  cascade = @goal.cascade else return was
  if sides.all(side => @term_name(side, was) == cascade.new_name) { cascade.new_name } else { was }
}

Rewriter is Naming {
  fn table_alias(self, source: Int) -> Text { @aliases[source] }
  fn column_name(self, slot: Slot) -> Text { @name_of(slot) }
}

fn Rewriter.edits(self) -> List<Edit> {
  var all = List<Edit>()
  for reference in @outline.references { all.append(@reference_edits(reference)) }
  for source, site in @outline.tables { all.append(@table_edits(source, site)) }
  for clause in @outline.with_clauses {
    for common in clause.tables {
      all.append(renaming(common.name, @common_name(common.name.text)))
    }
  }

  for number, block in @plan.blocks {
    all.append(@key_edits(number))
    :select(select) = block.form else continue
    for item in @outline.blocks[number].items { all.append(@item_edits(number, select, item)) }
    spells_joins = @spells_joins_of(select)
    for join in select.joins {
      is_spelled = spells_joins and @can_spell(join)
      all.append(if is_spelled { @join_edits(join) } else { @using_edits(join) })
    }
  }

  all
}

fn renaming(written: syntax.Name, name: Str) -> List<Edit> {
  if name == written.text { [] } else { [replacement(written.span, spell(name))] }
}

fn Rewriter.needs_qualifier(self, written: syntax.Name, term: Term) -> Bool {
  if not @style.qualifies or @spared.has(:name(written.span.start)) { return false }
  names = [written.text, @term_name(term, written.text)]
  names.any(name => @new_names.has(name) or @unshared.has(name))
}

fn Rewriter.reference_edits(self, reference: Reference) -> List<Edit> {
  var all = List<Edit>()
  name = @term_name(reference.term, reference.name.text)
  if reference.qualifier is some(qualifier) {
    all.append(@qualifier_edits(qualifier, reference.term))
  } else if @needs_qualifier(reference.name, reference.term) {
    return [replacement(reference.name.span, spelled(self, reference.term))]
  }

  all + renaming(reference.name, name)
}

fn Rewriter.qualifier_edits(self, qualifier: syntax.Name, term: Term) -> List<Edit> {
  :slot(slot) = term else panic("a qualified name is one table's column")
  renaming(qualifier, @aliases[slot.source])
}

fn Rewriter.table_edits(self, source: Int, site: TableSite) -> List<Edit> {
  var all = List<Edit>()
  alias = @aliases[source]
  if site.alias is some(written) { all.append(renaming(written, alias)) }
  if site.name is some(written) {
    name = @table_name(source, written.text)
    all.append(renaming(written, name))
    if site.alias is none and alias != name { all.push(insertion(site.end, " AS {spell(alias)}")) }
  }

  all
}

fn Rewriter.join_edits(self, join: plan.Join) -> List<Edit> {
  site = @outline.tables[join.source]
  implicit = site.implicit_join else return []
  tests = join.conditions.map(condition => spelled(self, condition))
  condition = "ON {if tests.is_empty() { "TRUE" } else { tests.join(" AND ") }}"
  match implicit {
    :using(_, span) => [replacement(span, condition)]
    :natural(span) => [removal(@sql, span), insertion(site.end, " {condition}")]
  }
}

// A USING has a condition for each of its names.
fn Rewriter.using_edits(self, join: plan.Join) -> List<Edit> {
  some(:using(names, _)) = @outline.tables[join.source].implicit_join else return []
  var all = List<Edit>()
  for at, name in names {
    all.append(renaming(name, @shared_name(join.conditions[at].operands(), name.text)))
  }

  all
}
