// Rewrites a view so that it means what it did, after a name that it can see has changed.
//
// It starts with the fewest edits, and spells more out until the new text resolves to the very
// plan that the old one had. So a collision can make the text longer, but never wrong.
part respell_items

import ./edits { Edit, insertion, removal, replacement }
import ./outline { BlockSite, ItemSite, Outline, Reference, TableSite, ValueSite }
import ./plan { Id, Plan, Select, Slot, Term }
import ./refusal { Refusal }
import ./resolve { Headings, Resolved, resolve_text }
import ./tokens { spell }
import ./syntax

// `headings` are those after the change, in which `relation` is called `name`.
pub data Goal { headings: read Headings, relation: Id, name: Text }

// Each style does all that the one before it does:
// - `plain` changes the names that changed.
// - `qualified` puts a table's alias before each name that could collide.
// - `explicit_joins` turns USING and NATURAL into ON.
// - `unique_aliases` renames an alias that hides another.
table Style      | qualifies: Bool | spells_joins: Bool | renames_aliases: Bool {
  plain          | false           | false              | false
  qualified      | true            | false              | false
  explicit_joins | true            | true               | false
  unique_aliases | true            | true               | true
}

// `was` is what `sql` resolved to before the change. Returns none if no style keeps its plan.
pub fn respell(sql: Str, was: Resolved, goal: Goal) -> Text? {
  for style in Style.all {
    text = edits.apply(sql, Rewriter(sql, was, goal, style).edits())
    now = resolve_text(text, goal.headings) catch Refusal(_) { continue }
    if now.plan == was.plan and now.columns == was.columns { return text }
  }

  none
}

type Rewriter {
  sql: Str,
  plan: read Plan,
  outline: read Outline,
  goal: Goal,
  style: Style,
  aliases: List<Text> = [],        // For each source, after the change.
  new_names: Set<Text> = Set(),    // Column names that mean something that they didn't.
  unshared: Set<Text> = Set(),     // Names that were joined on, and now stand for two columns.
  named_blocks: Set<Int> = Set(),  // Those whose outputs are looked up by name.
}

fn Rewriter.new(sql: Str, was: Resolved, goal: Goal, style: Style) -> Rewriter {
  var rewriter = Rewriter { sql, plan: was.plan, outline: was.outline, goal, style }
  rewriter.named_blocks.extend(naming_chain(was.plan, was.plan.root()))
  for source, site in was.outline.tables {
    rewriter.aliases.push(rewriter.new_alias(site))
    if was.plan.sources[source] is :block(block) {
      rewriter.named_blocks.extend(naming_chain(was.plan, block))
    }

    for column, before in site.columns {
      name = rewriter.name_of(Slot { source, column })
      if name != before.name { rewriter.new_names.add(name) }
    }
  }

  for block in was.plan.blocks {
    if block.form is :select(select) and rewriter.spells_joins_of(select) {
      for join in select.joins {
        rewriter.unshared.extend(was.outline.tables[join.source].shared)
      }
    }
  }

  rewriter
}

// The block, and those that its outputs get their names from.
fn naming_chain(plan: Plan, block: Int) -> List<Int> {
  var chain: List<Int> = [block]
  loop {
    match plan.blocks[chain[chain.size - 1]].form {
      :select(_) => return chain
      :combine(_, left, _) => chain.push(left)
      :arrange(how) => chain.push(how.input)
    }
  }
}

fn Rewriter.new_alias(self, site: TableSite) -> Text {
  var alias = site.known_as, number = 1
  while @style.renames_aliases and @aliases.has(alias) {
    number += 1
    alias = "{site.known_as}_{number}"
  }

  alias
}

fn Rewriter.is_changed(self, source: Int) -> Bool {
  @plan.sources[source] == :relation(@goal.relation)
}

fn Rewriter.spells_joins_of(self, select: Select) -> Bool {
  @style.spells_joins
    and select.joins.any(join => @is_changed(join.source))
    and select.joins.any(join => @outline.tables[join.source].implicit_join is not none)
}

// What a column is called after the change.
fn Rewriter.name_of(self, slot: Slot) -> Text {
  if not @is_changed(slot.source) {
    return @outline.tables[slot.source].columns[slot.column].name
  }

  heading = @goal.headings.get(@goal.name) else panic("the goal's headings have the relation")
  heading.columns[slot.column].name
}

// Spells, with qualifiers, one of the terms that a name or an implicit join can stand for.
fn Rewriter.spelled(self, term: Term) -> Text {
  match term {
    :slot(slot) => "{spell(@aliases[slot.source])}.{spell(@name_of(slot))}"
    :apply(:coalesce, [left, right]) => "COALESCE({@spelled(left)}, {@spelled(right)})"
    :apply(:equal, [left, right]) => "{@spelled(left)} = {@spelled(right)}"
    else => panic("no name stands for such a term")
  }
}

fn Rewriter.edits(self) -> List<Edit> {
  var all = List<Edit>()
  for reference in @outline.references { all.append(@reference_edits(reference)) }
  for source, site in @outline.tables { all.append(@table_edits(source, site)) }
  for number, block in @plan.blocks {
    all.append(@key_edits(number))
    :select(select) = block.form else continue
    for item in @outline.blocks[number].items { all.append(@item_edits(number, select, item)) }
    if @spells_joins_of(select) {
      for join in select.joins { all.append(@join_edits(join)) }
    }
  }

  all
}

fn Rewriter.needs_qualifier(self, name: Str) -> Bool {
  @style.qualifies and (@new_names.has(name) or @unshared.has(name))
}

fn Rewriter.reference_edits(self, reference: Reference) -> List<Edit> {
  var all = List<Edit>()
  name = if reference.term is :slot(slot) { @name_of(slot) } else { reference.name.text }
  if reference.qualifier is some(qualifier) {
    all.append(@qualifier_edits(qualifier, reference.term))
  } else if @needs_qualifier(name) or @needs_qualifier(reference.name.text) {
    return [replacement(reference.name.span, @spelled(reference.term))]
  }

  if name != reference.name.text { all.push(replacement(reference.name.span, spell(name))) }
  all
}

fn Rewriter.qualifier_edits(self, qualifier: syntax.Name, term: Term) -> List<Edit> {
  :slot(slot) = term else panic("a qualified name is one table's column")
  alias = @aliases[slot.source]
  if alias == qualifier.text { [] } else { [replacement(qualifier.span, spell(alias))] }
}

fn Rewriter.table_edits(self, source: Int, site: TableSite) -> List<Edit> {
  alias = @aliases[source]
  if alias == site.known_as { return [] }
  if site.alias is some(written) {
    [replacement(written.span, spell(alias))]
  } else {
    [insertion(site.end, " AS {spell(alias)}")]
  }
}

fn Rewriter.join_edits(self, join: plan.Join) -> List<Edit> {
  site = @outline.tables[join.source]
  implicit = site.implicit_join else return []
  tests = join.conditions.map(condition => @spelled(condition))
  condition = "ON {if tests.is_empty() { "TRUE" } else { tests.join(" AND ") }}"
  match implicit {
    :using(span) => [replacement(span, condition)]
    :natural(span) => [removal(@sql, span), insertion(site.end, " {condition}")]
  }
}
