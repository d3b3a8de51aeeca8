// Finds ways to pick out the rows of a table that are worth trying, by an `=` that the schedule
// can't look up, or by a condition on just one side of the join. A shortcut only proposes rows.
// Each is then tested as it would have been anyway, in the table's order, so a guard still comes
// before what it guards.
import ./operators { Operator }
import ./plan { Join, Plan, Select, Slot, Term }
import ./schedule { Schedule, key_and_probe, needs_guard }

// A row of the source is worth trying if each of its `keys` equals that probe, as far as the first
// one that fails. They're in the order that they're tested in, so such a row may be about to make
// the query fail, and mustn't be skipped.
pub data Hop { source: Int, keys: List<Term>, probes: List<Term> }

// The last hop is to the table whose rows are wanted. Any before it are to tables that are joined
// later, and each hop's probes may read the rows that the one before it found. The shortcut isn't
// worth taking in a search of fewer than `min_rows`.
pub data Shortcut { hops: List<Hop>, min_rows: Int = 0 }

// A condition, and whether every row that the select finds has to pass it.
data Check { term: Term, is_required: Bool }

// The check at `position`, written as `key = probe`. Unless it `reads_both_sides` of the join, one
// of those is just TRUE.
data Equation { position: Int, key: Term, probe: Term, reads_both_sides: Bool }

// A sieve often lets most rows through, and then it would slow a short search down.
const min_rows_to_sieve = 32

// The operators of a key or an `=` that are NULL if any operand is.
const passes_null_on: List<Operator> = [
  :equal,
  :add,
  :subtract,
  :multiply,
  :divide,
  :remainder,
  :concatenate,
  :to_integer,
  :to_text,
  :to_boolean,
  :abs,
  :lower,
  :upper,
  :trim,
  :length,
  :substr,
]

// The shortcuts to the rows of the select's join number `at`.
pub fn shortcuts(plan: Plan, select: Select, order: Schedule, at: Int) -> List<Shortcut> {
  checks = checks_from(select, order, at)
  unknown = Set.of(select.joins[at..].map(join => join.source))
  var found = List<Shortcut>()
  for path in paths_to(plan, checks, select.joins[at..]) {
    chain = equations_along(plan, checks, path, unknown) else continue
    hops = List.filled_by(path.size, step => Hop(path[step], chain[step]))
    is_of_use = if chain is [equations] {
      hops[0].keys != order.steps[at].keys and safe_part(checks, equations).size == equations.size
    } else {
      // Only the key of a correlated subquery rules out the rows of earlier tables.
      hops[0].probes.flat_map(probe => plan.slots_in(probe)).any(slot => not select.owns(slot))
    }

    if is_of_use { found.push(Shortcut { hops }) }
  }

  // This comes last, since a key usually leaves fewer rows.
  hop = sieve(plan, checks, select.joins[at].source, unknown)
  is_new = not found.any(other => other.hops is [keyed] and keyed.keys == hop.keys)
  if is_new and hop.keys.size > order.steps[at].keys.size {
    found.push(Shortcut { hops: [hop], min_rows: min_rows_to_sieve })
  }

  found
}

fn Hop.new(source: Int, equations: [Equation]) -> Hop {
  Hop { source, keys: equations.map(each => each.key), probes: equations.map(each => each.probe) }
}

// Skipping a row mustn't hide a failure. So these are the equations that come before the first of
// the other checks that could fail.
fn safe_part(checks: [Check], equations: [Equation]) -> [Equation] {
  from equations

  var count = 0
  for position, check in checks {
    if equations.get(count)?.position == position {
      count += 1
    } else if needs_guard(check.term) {
      break
    }
  }

  equations[..count]
}

// A hop that needs no `=` between the two sides. So it tests a condition such as `c.id = 3` once
// for each row of c, and not for each pair of rows.
fn sieve(plan: Plan, checks: [Check], source: Int, unknown: Set<Int>) -> Hop {
  equations = equations_for(plan, checks, source, slot => not unknown.has(slot.source))
  safe = safe_part(checks, equations)

  // A correlated subquery may be slow, and the checks before it may spare it most rows.
  slow = safe.find_where(each => {
    each.position > 0 and has_correlated_subquery(plan, checks[each.position].term)
  })

  Hop(source, safe[..slow else safe.size])
}

fn has_correlated_subquery(plan: Plan, term: Term) -> Bool {
  (term is :subquery(_, block, _) and not plan.blocks[block].outer.is_empty())
    or term.operands().any(operand => has_correlated_subquery(plan, operand))
}

// What's tested of a row of this join and may rule it out, in order.
fn checks_from(select: Select, order: Schedule, at: Int) -> List<Check> {
  // An outer join has to see each match, even one that's dropped later, or it would pad a row.
  if select.joins[at].kind != :inner or select.joins[at..].any(join => join.kind.keeps_right) {
    return required(order.steps[at].matching())
  }

  var checks = required(order.last_filters)
  for step in reverse at..select.joins.size {
    checks = required(order.steps[step].filters) + checks
    is_required = has_to_match(select.joins[step], checks)
    checks = order.steps[step].matching().map(term => Check { term, is_required }) + checks
  }

  checks
}

fn required(terms: [Term]) -> List<Check> { terms.map(term => Check { term, is_required: true }) }

// A LEFT join has to match too, if a later check drops the rows that it pads.
fn has_to_match(join: Join, checks: [Check]) -> Bool {
  join.kind == :inner
    or checks.any(check => check.is_required and is_null_without(check.term, join.source))
}

fn is_null_without(term: Term, source: Int) -> Bool {
  if term is :slot(slot) { return slot.source == source }
  term is :apply(operator, operands)
    and passes_null_on.has(operator)
    and operands.any(operand => is_null_without(operand, source))
}

// The first join's source alone, and the shortest chain of `=` to it from each later one.
fn paths_to(plan: Plan, checks: [Check], joins: [Join]) -> List<List<Int>> {
  var unreached =
    Set.of(joins[1..].filter(join => has_to_match(join, checks)).map(join => join.source))
  var paths: List<List<Int>> = [[joins[0].source]], next = 0
  while next < paths.size {
    path = copy paths[next]
    next += 1
    for check in checks {
      if not check.is_required { continue }
      (_, probe) = key_and_probe(plan, path[0], check.term) else continue
      for slot in plan.slots_in(probe) {
        if unreached.swap_remove(slot.source) { paths.push(List.filled(1, slot.source) + path) }
      }
    }
  }

  paths
}

// The equations for a hop to each source of the path, as far as the last that reads both sides.
// Returns none if a source has no such equation.
fn equations_along(
  plan: Plan,
  checks: [Check],
  path: [Int],
  unknown: Set<Int>,
) -> List<List<Equation>>? {
  var chain = List<List<Equation>>(), previous: Int? = none
  for source in path {
    var equations = equations_for(
      plan,
      checks,
      source,
      slot => slot.source == previous or not unknown.has(slot.source),
    )
    last = try equations.find_last_where(each => each.reads_both_sides)
    equations.truncate(last + 1)
    chain.push(equations)
    previous = source
  }

  chain
}

// The required checks that can be written with a key on the source, and a probe that only reads
// what's known.
fn equations_for(
  plan: Plan,
  checks: [Check],
  source: Int,
  is_known: fn(Slot) -> Bool,
) -> List<Equation> {
  var equations = List<Equation>()
  for position, check in checks {
    if not check.is_required { continue }
    slots = plan.slots_in(check.term)
    yes = Term.constant(:boolean(true))
    holds = Term.apply(:case_when, [check.term, yes, :constant(:null)])
    if slots.all(is_known) {
      equations.push(Equation { position, key: yes, probe: holds, reads_both_sides: false })
    } else if slots.all(slot => slot.source == source) {
      equations.push(Equation { position, key: holds, probe: yes, reads_both_sides: false })
    } else if key_and_probe(plan, source, check.term) is some((key, probe))
        and plan.slots_in(probe).all(is_known) {
      equations.push(Equation { position, key, probe, reads_both_sides: true })
    }
  }

  equations
}
