// Takes a shortcut to a join's rows, once trying them all has turned out to cost more.
part of evaluate

// For each key, the rows that have it, in order.
type Index = Map<Row, Frozen<List<Int>>>

// What's known about a source, for as long as its rows stay the same.
type Experience {
  tried: Int = 0,  // How many of its rows have been tried, in all the searches together.
  indexes: Map<(ShortcutId, Int), Index> = Map(),  // By how many of the hop's keys they have.
}

// One pass over the rows that a join tries. With no list, that's all of the table's. It goes a
// stretch at a time, from `start` to `end`, and may take a shortcut before each.
type Search { rows: Frozen<List<Int>>?, start: Int = 0, end: Int = 0 }

data ShortcutId { step: Int, number: Int }

// Each stretch is twice as long as the last, and a shortcut is given up if it would take longer
// than the stretch. So an EXISTS that soon finds a row never pays for a long one.
const first_stretch = 8

// About how the time to try a row compares with that to hop from one, and to list one.
const tries_per_hop = 4
const listed_per_try = 16

// Moves the search on, and returns whether it has any rows left.
fn Evaluator.next_stretch(
  edit self,
  select: Select,
  order: Schedule,
  step: Int,
  edit search: Search,
) -> Bool {
  source = select.joins[step].source
  size = @tables[source].value.size
  count = search.rows?.value.size else size
  @experience[source].tried += search.end - search.start
  search.start = search.end
  search.end = min(2 * search.start + first_stretch, count)

  // An index can't pay for a table that's only gone through once.
  if search.end < count and @experience[source].tried >= size {
    effort = search.end - search.start
    if @worth_trying(select, order, step, effort, count) is some(rows) { search.narrow_to(rows) }
  }

  search.start < search.end
}

// Of the rows that are still to be tried, keeps just these, as one last stretch.
fn Search.narrow_to(edit self, proposed: [Int]) {
  kept = proposed.filter(row => {
    rows = @rows else return row >= @start
    left = rows.value[@start..]
    left.get(left.partition_point(other => other < row)) == row
  })

  self = Search { end: kept.size, rows: Frozen.of(kept) }
}

// Returns in order the rows that a shortcut proposes, if one can in the time of `effort` tries.
// The search has `count` rows in all.
fn Evaluator.worth_trying(
  edit self,
  select: Select,
  order: Schedule,
  step: Int,
  effort: Int,
  count: Int,
) -> List<Int>? {
  plan = @plan
  source = select.joins[step].source
  known =
    copy @shortcuts.get_or_insert_by(source, () => Frozen.of(shortcuts(plan, select, order, step)))
  for number, shortcut in known.value {
    if count < shortcut.min_rows { continue }
    if @follow(ShortcutId { step, number }, shortcut.hops, effort) is some(rows) { return rows }
  }

  none
}

fn Evaluator.follow(edit self, id: ShortcutId, hops: [Hop], effort: Int) -> List<Int>? {
  var rows = List<Int>()
  for at, hop in hops {
    if rows.size * tries_per_hop > effort { return none }

    // Starting from no row finds those whose keys fail, even if the hop before found nothing.
    starts = replace(edit rows, []) + [no_row]
    for start in starts {
      if at > 0 { @cursor[hops[at - 1].source] = start }
      for listed in @proposed(id, hop) {
        if rows.size + listed.value.size > effort * listed_per_try { return none }
        rows.extend(listed.value)
      }
    }

    rows.sort()
    rows.dedup()
  }

  rows
}

// The lists of the rows that a hop finds. A row whose key fails is listed under the keys before it.
fn Evaluator.proposed(edit self, id: ShortcutId, hop: Hop) -> List<Frozen<List<Int>>> {
  var probe = @leading_values(hop.probes)
  name = (id, probe.size)
  if not @experience[hop.source].indexes.has(name) {
    var index = Index()
    for row in 0..@tables[hop.source].value.size {
      @cursor[hop.source] = row
      add_to(edit index, @leading_values(hop.keys[..probe.size]), row)
    }

    @experience[hop.source].indexes[name] = index
  }

  index = @experience[hop.source].indexes.get(name) else panic("it has just been stored")
  var lists = List<Frozen<List<Int>>>()
  loop {
    if index.get(probe) is some(rows) { lists.push(rows) }
    if probe.pop() is none { return lists }
  }
}

// The values as far as the first NULL, or else those before the first term that fails. These rows
// may never be reached, so a failure isn't the query's unless it comes again when they're tried.
fn Evaluator.leading_values(edit self, terms: [Term]) -> Row {
  depth = @groups.size
  var row = Row()
  for term in terms {
    if row.has(:null) { break }
    value = @value(term) catch _ { break }
    row.push(value)
  }

  @groups.truncate(depth)  // A subquery may have failed in the middle of a group.
  row
}

// NULL equals nothing, so a key that has one is left out.
fn add_to(edit index: Index, key: Row, row: Int) {
  if key.has(:null) { return }
  index.get_or_insert_by(key, () => Frozen.of(List<Int>())).edit_value(rows => rows.push(row))
}
