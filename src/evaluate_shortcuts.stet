// Takes a shortcut to a join's rows, once trying them all has turned out to cost more.
part of evaluate

// For each key, the rows that have it, in order.
type Index = Map<Row, Frozen<List<Int>>>

// What's known about a source, for as long as its rows stay the same.
type Experience {
  tried: Int = 0,  // How many of its rows have been tried, in all the searches together.
  indexes: Map<(ShortcutId, Int), Index> = Map(),  // By how many of the hop's keys they have.
}

// One pass over the rows that a join tries. With no list, that's all of the table's.
type Search { rows: Frozen<List<Int>>?, at: Int = 0, is_narrowed: Bool = false }

data ShortcutId { step: Int, number: Int }

// A shortcut is first allowed this many look-ups, and then twice as many whenever the search has
// tried as many rows. So an EXISTS that soon finds a row never pays for a long one.
const least_effort = 8
const rows_per_look_up = 16  // About how many can be listed in the time of one.

fn Evaluator.next_row(
  edit self,
  select: Select,
  order: Schedule,
  step: Int,
  edit search: Search,
) -> Int? {
  source = select.joins[step].source
  size = @tables[source].value.size
  effort = least_effort + search.at
  is_due = effort.is_power_of_two() and effort < (search.rows?.value.size else size) - search.at

  // An index can't pay for a table that's only gone through once.
  if is_due and not search.is_narrowed and @experience[source].tried >= size {
    if @worth_trying(select, order, step, effort) is some(rows) { search.narrow_to(rows) }
  }

  row = if search.rows is some(rows) { try rows.value.get(search.at) } else { search.at }
  if row == size { return none }
  search.at += 1
  @experience[source].tried += 1
  row
}

// Of the rows that are still to be tried, keeps just these.
fn Search.narrow_to(edit self, proposed: [Int]) {
  kept = proposed.filter(row => {
    rows = @rows else return row >= @at
    left = rows.value[@at..]
    left.get(left.partition_point(other => other < row)) == row
  })

  self = Search { rows: Frozen.of(kept), is_narrowed: true }
}

// Returns in order the rows that a shortcut proposes, if one can with this much effort.
fn Evaluator.worth_trying(
  edit self,
  select: Select,
  order: Schedule,
  step: Int,
  effort: Int,
) -> List<Int>? {
  plan = @plan
  source = select.joins[step].source
  known =
    copy @shortcuts.get_or_insert_by(source, () => Frozen.of(shortcuts(plan, select, order, step)))
  for number, shortcut in known.value {
    if @follow(ShortcutId { step, number }, shortcut, effort) is some(rows) { return rows }
  }

  none
}

fn Evaluator.follow(edit self, id: ShortcutId, shortcut: Shortcut, effort: Int) -> List<Int>? {
  var rows = List<Int>()
  for at, hop in shortcut {
    if rows.size > effort { return none }

    // Starting from no row finds those whose keys fail, even if the hop before found nothing.
    starts = replace(edit rows, []) + [no_row]
    for start in starts {
      if at > 0 { @cursor[shortcut[at - 1].source] = start }
      for listed in @proposed(id, hop) {
        if rows.size + listed.value.size > effort * rows_per_look_up { return none }
        rows.extend(listed.value)
      }
    }

    rows.sort()
    rows.dedup()
  }

  rows
}

// The lists of the rows that a hop finds. A row whose key fails is listed under the keys before it.
fn Evaluator.proposed(edit self, id: ShortcutId, hop: Hop) -> List<Frozen<List<Int>>> {
  var probe = @leading_values(hop.probes)
  name = (id, probe.size)
  if not @experience[hop.source].indexes.has(name) {
    var index = Index()
    for row in 0..@tables[hop.source].value.size {
      @cursor[hop.source] = row
      add_to(edit index, @leading_values(hop.keys[..probe.size]), row)
    }

    @experience[hop.source].indexes[name] = index
  }

  index = @experience[hop.source].indexes.get(name) else panic("it has just been stored")
  var lists = List<Frozen<List<Int>>>()
  loop {
    if index.get(probe) is some(rows) { lists.push(rows) }
    if probe.pop() is none { return lists }
  }
}

// The values as far as the first NULL, or else those before the first term that fails. These rows
// may never be reached, so a failure isn't the query's unless it comes again when they're tried.
fn Evaluator.leading_values(edit self, terms: [Term]) -> Row {
  depth = @groups.size
  var row = Row()
  for term in terms {
    if row.has(:null) { break }
    value = @value(term) catch _ { break }
    row.push(value)
  }

  @groups.truncate(depth)  // A subquery may have failed in the middle of a group.
  row
}

// NULL equals nothing, so a key that has one is left out.
fn add_to(edit index: Index, key: Row, row: Int) {
  if key.has(:null) { return }
  index.get_or_insert_by(key, () => Frozen.of(List<Int>())).edit_value(rows => rows.push(row))
}
