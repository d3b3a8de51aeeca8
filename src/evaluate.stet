// Runs a plan. The rows of a join aren't copied: a cursor says which row of each source is current.
part evaluate_shortcuts, evaluate_terms

import ./operators { Aggregate, is_among }
import ./plan { Id, Plan, Select, Term }
import ./refusal { refuse }
import ./schedule { Schedule, Step, schedule }
import ./shortcuts { Hop, Shortcut, shortcuts }
import ./syntax { Test }
import ./row_sets { arrange, combine, distinct }
import ./values { Row, Rows, Value }

// The rows of each table and view that a plan reads.
pub type Inputs = Map<Id, Frozen<Rows>>

// The cursor's value for the side of an outer join that has no match.
const no_row = -1

type Evaluator {
  plan: read Plan,
  inputs: read Inputs,
  schedules: [Schedule],       // For each block.
  tables: List<Frozen<Rows>>,  // For each source. It's filled in when its select starts.
  cursor: List<Int>,
  experience: List<Experience>,
  indexes: Map<Int, Index> = Map(),  // By source, each built when it's first used.
  shortcuts: Map<Int, Frozen<List<Shortcut>>> = Map(),  // The same.
  results: Map<Int, Frozen<Rows>> = Map(),  // Of the blocks that are read as tables.
  members: Map<(Int, Row), Set<Value>> = Map(),  // Of each IN, by the outer values that it reads.
  member_room: Int,  // How many more can be kept for those that read any.
  answers: Map<(Int, Row), Value> = Map(),  // Of other subqueries, by the values that they read.
  groups: List<Group> = [],  // The group that each select is summing up. The innermost is last.
}

type Group { sources: List<Int>, positions: List<Int> = [], count: Int = 0 }

// The combinations of rows that a FROM and its WHERE let through.
type Matches {
  one_is_enough: Bool,
  count: Int = 0,
  positions: List<Int> = [],     // One for each join, for each match in turn.
  is_matched: List<List<Bool>>,  // For each row of each table that's kept by a RIGHT or FULL join.
}

// A search that stops early leaves `is_matched` incomplete.
fn Matches.has_enough(self) -> Bool { @one_is_enough and @count > 0 }

pub fn evaluate(plan: Plan, inputs: Inputs) -> Rows {
  schedules = schedules_of(plan)
  var evaluator = Evaluator(plan, inputs, schedules)
  evaluator.rows(plan.root())
}

fn schedules_of(plan: Plan) -> List<Schedule> {
  plan.blocks.map(block => {
    if block.form is :select(select) { schedule(plan, select) } else { Schedule {} }
  })
}

fn Evaluator.new(plan: Plan, inputs: Inputs, schedules: [Schedule]) -> Evaluator {
  Evaluator {
    plan,
    inputs,
    schedules,
    tables: List.filled(plan.sources.size, Frozen.of(Rows())),
    cursor: List.filled(plan.sources.size, no_row),
    experience: List.filled(plan.sources.size, Experience {}),
    // That's room for sets that don't overlap. Keeping any number could take quadratic memory.
    member_room: plan.sources.sum(source => {
      if source is :relation(id) and inputs.get(id) is some(rows) { rows.value.size } else { 0 }
    }),
  }
}

fn Evaluator.rows(edit self, block: Int) -> Rows {
  max_depth 2000

  plan = @plan
  schedules = @schedules
  match plan.blocks[block].form {
    :select(select) => @select(select, schedules[block])
    :combine(operation, left, right) => combine(operation, @rows(left), @rows(right))
    :arrange(how) => arrange(@rows(how.input), how, plan.blocks[block].width)
  }
}

fn Evaluator.select(edit self, select: Select, order: Schedule) -> Rows {
  matches = @matches(select, order)
  var rows = Rows()
  if select.group_keys is some(keys) {
    for group in take @grouped(select, keys, matches) {
      if group.count > 0 { @move_to(select, group.positions, 0) }
      @groups.push(group)
      if @all_hold(select.having) { rows.push(@values(select.outputs)) }
      _ = @groups.pop()
    }
  } else {
    for at in 0..matches.count {
      @move_to(select, matches.positions, at)
      rows.push(@values(select.outputs))
    }
  }

  if select.is_distinct { distinct(rows) } else { rows }
}

// Groups come in the order of their first rows. With no keys there's one, even if it's empty.
fn Evaluator.grouped(edit self, select: Select, keys: [Term], matches: Matches) -> List<Group> {
  sources = select.joins.map(join => join.source)
  if keys.is_empty() {
    return [Group { sources, positions: matches.positions, count: matches.count }]
  }

  var numbers = Map<Row, Int>(), groups = List<Group>()
  for at in 0..matches.count {
    @move_to(select, matches.positions, at)
    number = numbers.get_or_insert(@values(keys), groups.size)
    if number == groups.size { groups.push(Group { sources }) }
    groups[number].positions.extend(matches.positions[at * sources.size..(at + 1) * sources.size])
    groups[number].count += 1
  }

  groups
}

fn Evaluator.move_to(edit self, select: Select, positions: [Int], at: Int) {
  for step, join in select.joins {
    @cursor[join.source] = positions[at * select.joins.size + step]
  }
}

fn Evaluator.load(edit self, source: Int) {
  @tables[source] = match @plan.sources[source] {
    :relation(id) => @inputs.get(id) else panic("the caller supplies all that the plan reads")
    :block(block) if not @plan.blocks[block].outer.is_empty() => {
      _ = @indexes.swap_remove(source)  // The rows differ for each row of the query around it.
      @experience[source] = Experience {}
      Frozen.of(@rows(block))
    }
    :block(block) => {
      if not @results.has(block) {
        rows = @rows(block)
        @results[block] = Frozen.of(rows)
      }

      @results.get(block) else panic("it has just been stored")
    }
  }
}

// Stops at the first match where it can, since EXISTS needs no more.
fn Evaluator.has_rows(edit self, block: Int) -> Bool {
  plan = @plan
  schedules = @schedules
  if plan.blocks[block].form is :select(select) and select.group_keys is none {
    return @matches(select, schedules[block], one_is_enough: true).count > 0
  }

  not @rows(block).is_empty()
}

fn Evaluator.matches(
  edit self,
  select: Select,
  order: Schedule,
  one_is_enough: Bool = false,
) -> Matches {
  var matches = Matches { is_matched: [], one_is_enough }
  for join in select.joins {
    @load(join.source)
    size = if join.kind.keeps_right { @tables[join.source].value.size } else { 0 }
    matches.is_matched.push(List.filled(size, false))
  }

  @join_from(select, order, 0, edit matches)
  for step, join in select.joins {
    for row in 0..matches.is_matched[step].size {
      if matches.has_enough() { return matches }
      if matches.is_matched[step][row] { continue }
      for earlier in select.joins[..step] { @cursor[earlier.source] = no_row }
      @cursor[join.source] = row
      @go_on(select, order, step, edit matches)
    }
  }

  matches
}

// Finds every way to go on from the rows that are current for the joins before `step`.
fn Evaluator.join_from(
  edit self,
  select: Select,
  order: Schedule,
  step: Int,
  edit matches: Matches,
) {
  max_depth 2000

  if step == select.joins.size {
    if not @all_hold(order.last_filters) { return }
    for join in select.joins { matches.positions.push(@cursor[join.source]) }
    matches.count += 1
    return
  }

  join = select.joins[step]
  var search = Search { rows: @look_up(join.source, order.steps[step]) }, has_match = false
  while @next_stretch(select, order, step, edit search) {
    for at in search.start..search.end {
      row = if search.rows is some(rows) { rows.value[at] } else { at }
      @cursor[join.source] = row
      if not @all_hold(order.steps[step].conditions) { continue }
      has_match = true
      if join.kind.keeps_right { matches.is_matched[step][row] = true }
      @go_on(select, order, step, edit matches)
      if matches.has_enough() { return }
    }
  }

  if join.kind.keeps_left and not has_match {
    @cursor[join.source] = no_row
    @go_on(select, order, step, edit matches)
  }
}

fn Evaluator.go_on(edit self, select: Select, order: Schedule, step: Int, edit matches: Matches) {
  if @all_hold(order.steps[step].filters) { @join_from(select, order, step + 1, edit matches) }
}

// Returns the rows whose keys match, or none if the step has no keys and has to try every row.
fn Evaluator.look_up(edit self, source: Int, step: Step) -> Frozen<List<Int>>? {
  if step.keys.is_empty() { return none }
  if not @indexes.has(source) {
    var index = Index()
    for row in 0..@tables[source].value.size {
      @cursor[source] = row
      add_to(edit index, @values(step.keys), row)
    }

    @indexes[source] = index
  }

  probe = @values(step.probes)
  index = @indexes.get(source) else panic("it has just been stored")
  copy index.get(probe) else Frozen.of(List<Int>())
}
