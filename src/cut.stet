// Takes out of a view's text all that depends on what's being removed, and leaves its rows as they
// were. The view's own rows mustn't depend on any of that.
import ./edits { Edit, insertion, list_removals, replacement }
import ./lineage { Part, trace }
import ./outline { BlockSite, ItemSite, Outline }
import ./plan { Plan, Select, Slot }
import ./resolve { Resolved }
import ./spelling { Naming, spelled_item }
import ./tokens { Span, spell }

type Cutter {
  sql: Str,
  plan: read Plan,
  outline: read Outline,
  uncomputable: List<Set<Int>>,  // For each block, the outputs that depend on what's gone.
  wrapped: Set<Int> = Set(),     // The selects that come to name the columns of a subquery in FROM.
  edits: List<Edit> = [],
}

Cutter is Naming {
  fn table_alias(self, source: Int) -> Text { @outline.tables[source].known_as }
  fn column_name(self, slot: Slot) -> Text {
    @outline.tables[slot.source].columns[slot.column].name
  }
}

// `gone` is all that's being removed. `gone_columns` are the positions of the view's own columns
// among that, which go even if they could still be computed.
pub fn cut(sql: Str, was: Resolved, gone: Set<Part>, gone_columns: Set<Int>) -> Text {
  traced = trace(was.plan)
  uncomputable = traced.map(lineage => {
    Set.of(
      indexes(lineage.outputs.size).filter(at => lineage.outputs[at].any(part => gone.has(part)))
    )
  })

  // A block whose rows can't be decided is inside an output that goes, or a WITH that's unused.
  is_broken = traced.map(lineage => lineage.rows.any(need => gone.has(need.part)))
  var cutter = Cutter { sql, plan: was.plan, outline: was.outline, uncomputable }
  for clause in was.outline.with_clauses { cutter.cut_with(clause, is_broken) }

  var asked = List.filled(traced.size, Set<Int>()), closings = List<Edit>()
  asked[was.plan.root()] = gone_columns
  for number, block in reverse was.plan.blocks {
    if is_broken[number] { continue }
    site = was.outline.blocks[number]
    var gone_outputs = uncomputable[number].union(asked[number])
    if not gone_outputs.all(at => uncomputable[number].has(at) or cutter.is_loose(number, at)) {
      (opening, closing) = wrapper(site, uncomputable[number], gone_outputs)
      cutter.edits.push(insertion(site.span.start, opening))
      closings.push(insertion(site.span.end, closing))
      cutter.wrapped.add(was.plan.naming_select(number))
      gone_outputs = copy uncomputable[number]
    }

    cutter.renumber_keys(site, gone_outputs)
    match block.form {
      :select(select) => {
        if cutter.wrapped.has(number) { cutter.add_aliases(site, gone_outputs) }
        cutter.cut_select(number, select, gone_outputs)
      }
      :arrange(how) => asked[how.input] = gone_outputs
      :combine(_, left, right) => {
        asked[left] = gone_outputs
        asked[right] = gone_outputs
      }
    }
  }

  edits.apply(sql, cutter.edits + closings.reversed())
}

// Whether an output can be left out without changing the block's rows. If it can't, as under
// DISTINCT, the block stays whole, and goes inside a select of the other outputs.
fn Cutter.is_loose(self, block: Int, position: Int) -> Bool {
  if @outline.blocks[block].keys.any(key => key.position == position) { return false }
  match @plan.blocks[block].form {
    :select(select) => not select.is_distinct
    :combine(operation, _, _) => operation == :union_all
    :arrange(how) => @is_loose(how.input, position)
  }
}

// The text to put before and after a block that only has its `uncomputable` outputs cut out, to
// hide the others that are `gone`. The right side of a UNION ALL may repeat a name, so it gets new
// ones from an empty select.
fn wrapper(site: BlockSite, uncomputable: Set<Int>, gone: Set<Int>) -> (Text, Text) {
  inner = indexes(site.columns.size).filter(at => not uncomputable.has(at))
  has_repeats = Set.of(inner.map(at => site.columns[at].name)).size < inner.size
  names = List.filled_by(site.columns.size, at => {
    if has_repeats { "column_{at + 1}" } else { spell(site.columns[at].name) }
  })

  kept = inner.filter(at => not gone.has(at)).map(at => names[at])
  opening = "SELECT {if kept.is_empty() { placeholder(site) } else { kept.join(", ") }} FROM ("
  if not has_repeats { return (opening, ") AS kept") }
  header = inner.map(at => "NULL AS {names[at]}").join(", ")
  ("{opening}SELECT {header} WHERE FALSE UNION ALL (", ")) AS kept")
}

// A select needs an output, even where only its rows matter. A name that it had can't collide.
fn placeholder(site: BlockSite) -> Text { "NULL AS {spell(site.columns[0].name)}" }

fn Cutter.cut_with(edit self, clause: outline.WithSite, is_broken: [Bool]) {
  is_kept = clause.tables.map(common => not is_broken[common.block])
  if is_kept.has(true) {
    @edits.append(list_removals(@sql, clause.tables.map(common => common.entry), is_kept))
    return
  }

  match clause.removal {
    :with_parentheses(pairs) => {
      @edits.push(edits.removal(@sql, clause.span))
      for pair in pairs {
        @edits.push(replacement(Span { start: pair.start, end: pair.start + 1 }, ""))
        @edits.push(replacement(Span { start: pair.end - 1, end: pair.end }, ""))
      }
    }
    :leaves_stub => {
      stub = "WITH {spell(clause.tables[0].name.text)} AS (SELECT NULL)"
      @edits.push(replacement(clause.span, stub))
    }
  }
}

fn Cutter.renumber_keys(edit self, site: BlockSite, gone: Set<Int>) {
  for key in site.keys {
    shift = gone.count(at => at < key.position)
    if shift > 0 and not key.is_name {
      @edits.push(replacement(key.span, "{key.position + 1 - shift}"))
    }
  }
}

fn Cutter.add_aliases(edit self, site: BlockSite, gone: Set<Int>) {
  for item in site.items {
    if not gone.has(item.first) and item.missing_alias() is some(alias) { @edits.push(alias) }
  }
}

fn Cutter.cut_select(edit self, block: Int, select: Select, gone: Set<Int>) {
  if gone.is_empty() { return }
  site = @outline.blocks[block]
  var is_kept = site.items.map(item => positions(item).any(at => not gone.has(at)))
  for at, item in site.items {
    if is_kept[at] and not @shrinks_by_itself(block, select, item, gone) {
      list = positions(item)
        .filter(each => not gone.has(each))
        .map(
          each => spelled_item(self, select.outputs[each], site.columns[each].name, is_bare: false)
        )
      @edits.push(replacement(item.entry.span, list.join(", ")))
    }
  }

  if not is_kept.has(true) {
    is_kept[0] = true
    @edits.push(replacement(site.items[0].entry.span, placeholder(site)))
  }

  @edits.append(list_removals(@sql, site.items.map(item => item.entry), is_kept))

  // Without its last aggregate, a select would give a row for each row, and not just one.
  has_aggregate =
    indexes(select.outputs.size).any(at => not gone.has(at) and select.outputs[at].has_aggregate())
  if site.group_at is some(at) and select.group_keys is not none and not has_aggregate {
    @edits.push(insertion(at, " GROUP BY ()"))
  }
}

fn indexes(count: Size) -> List<Int> { List.filled_by(count, at => at) }

fn positions(item: ItemSite) -> List<Int> {
  List.filled_by(item.fields.size, at => item.first + at)
}

// A wildcard needs no edit if what it loses is gone from its tables, with no placeholder left.
fn Cutter.shrinks_by_itself(
  self,
  block: Int,
  select: Select,
  item: ItemSite,
  gone: Set<Int>,
) -> Bool {
  own = positions(item).filter(at => gone.has(at))
  has_placeholder = select.joins.any(join => {
    if item.form is :wildcard(some(alias)) and alias.text != @outline.tables[join.source].known_as {
      return false
    }

    @plan.sources[join.source] is :block(inner)
      and @uncomputable[inner].size == @plan.blocks[inner].width
  })

  own.is_empty() or (own.all(at => @uncomputable[block].has(at)) and not has_placeholder)
}
