// Finds ways to pick out the rows of a table that are worth trying, by an `=` that the schedule
// can't look up, or by a condition on just one side of the join. A shortcut only proposes rows.
// Each is then tested as it would have been anyway, in the table's order, so a guard still comes
// before what it guards.
import ./operators { Operator }
import ./plan { Join, Plan, Select, Slot, Term }
import ./schedule { Schedule, key_and_probe, needs_guard }

// A row of the source is worth trying if each of its `keys` equals that probe, as far as the first
// one that fails. They're in the order that they're tested in, so such a row may be about to make
// the query fail, and mustn't be skipped.
// Most hops end at an `=`. A sieve needn't have one, so it tests a condition such as `c.id = 3`
// once for each row of c, and not for each pair of rows.
pub data Hop { source: Int, keys: List<Term> = [], probes: List<Term> = [], is_sieve: Bool = false }

// The last hop is to the table whose rows are wanted. Any before it are to tables that are joined
// later, and each hop's probes may read the rows that the one before it found.
pub type Shortcut = List<Hop>

// A condition, and whether every row that the select finds has to pass it.
data Check { term: Term, is_required: Bool }

// The operators of a key or an `=` that are NULL if any operand is.
const passes_null_on: List<Operator> = [
  :equal,
  :add,
  :subtract,
  :multiply,
  :divide,
  :remainder,
  :concatenate,
  :to_integer,
  :to_text,
  :to_boolean,
  :abs,
  :lower,
  :upper,
  :trim,
  :length,
  :substr,
]

// The shortcuts to the rows of the select's join number `at`.
pub fn shortcuts(plan: Plan, select: Select, order: Schedule, at: Int) -> List<Shortcut> {
  checks = checks_from(select, order, at)
  unknown = Set.of(select.joins[at..].map(join => join.source))
  var found = paths_to(plan, checks, select.joins[at..]).filter_map(path => {
    (hops, used) = try hops_along(plan, checks, path, unknown)
    is_of_use = if hops is [hop] {
      hop.keys != order.steps[at].keys and not hides_failure(checks, used)
    } else {
      // Only the key of a correlated subquery rules out the rows of earlier tables.
      hops[0].probes.flat_map(probe => plan.slots_in(probe)).any(slot => not select.owns(slot))
    }

    if is_of_use { hops } else { none }
  })

  // This comes last, since a key usually leaves fewer rows.
  hop = sieve(plan, checks, select.joins[at].source, unknown)
  is_new = not found.any(other => other is [keyed] and keyed.keys == hop.keys)
  if is_new and hop.keys.size > order.steps[at].keys.size { found.push([hop]) }
  found
}

fn sieve(plan: Plan, checks: [Check], source: Int, unknown: Set<Int>) -> Hop {
  (hop, used) = hop_to(plan, checks, source, slot => not unknown.has(slot.source), is_sieve: true)
  var width = 0
  for position, check in checks {
    if not used.has(position) {
      if needs_guard(check.term) { break }  // Skipping a row could hide its failure here.
    } else if position > 0 and has_correlated_subquery(plan, check.term) {
      break  // That may be slow, and the checks before it may spare it most rows.
    } else {
      width += 1
    }
  }

  hop.leading(width)
}

fn has_correlated_subquery(plan: Plan, term: Term) -> Bool {
  (term is :subquery(_, block, _) and not plan.blocks[block].outer.is_empty())
    or term.operands().any(operand => has_correlated_subquery(plan, operand))
}

fn Hop.leading(self, width: Int) -> Hop {
  Hop { ..self, keys: @keys[..width], probes: @probes[..width] }
}

// What's tested of a row of this join and may rule it out, in order.
fn checks_from(select: Select, order: Schedule, at: Int) -> List<Check> {
  // An outer join has to see each match, even one that's dropped later, or it would pad a row.
  if select.joins[at].kind != :inner or select.joins[at..].any(join => join.kind.keeps_right) {
    return required(order.steps[at].matching())
  }

  var checks = required(order.last_filters)
  for step in reverse at..select.joins.size {
    checks = required(order.steps[step].filters) + checks
    is_required = has_to_match(select.joins[step], checks)
    checks = order.steps[step].matching().map(term => Check { term, is_required }) + checks
  }

  checks
}

fn required(terms: [Term]) -> List<Check> { terms.map(term => Check { term, is_required: true }) }

// A LEFT join has to match too, if a later check drops the rows that it pads.
fn has_to_match(join: Join, checks: [Check]) -> Bool {
  join.kind == :inner
    or checks.any(check => check.is_required and is_null_without(check.term, join.source))
}

fn is_null_without(term: Term, source: Int) -> Bool {
  if term is :slot(slot) { return slot.source == source }
  term is :apply(operator, operands)
    and passes_null_on.has(operator)
    and operands.any(operand => is_null_without(operand, source))
}

// The first join's source alone, and the shortest chain of `=` to it from each later one.
fn paths_to(plan: Plan, checks: [Check], joins: [Join]) -> List<List<Int>> {
  var unreached =
    Set.of(joins[1..].filter(join => has_to_match(join, checks)).map(join => join.source))
  var paths: List<List<Int>> = [[joins[0].source]], next = 0
  while next < paths.size {
    path = copy paths[next]
    next += 1
    for check in checks {
      if not check.is_required { continue }
      (_, probe) = key_and_probe(plan, path[0], check.term) else continue
      for slot in plan.slots_in(probe) {
        if unreached.swap_remove(slot.source) { paths.push(List.filled(1, slot.source) + path) }
      }
    }
  }

  paths
}

// Returns a hop to each source of the path, and the positions of the checks that they stand for.
fn hops_along(
  plan: Plan,
  checks: [Check],
  path: [Int],
  unknown: Set<Int>,
) -> (Shortcut, List<Int>)? {
  var hops = Shortcut(), all_used = List<Int>()
  for source in path {
    previous = hops.last()?.source
    (hop, used) =
      hop_to(plan, checks, source, slot => slot.source == previous or not unknown.has(slot.source))
    if used.is_empty() { return none }
    hops.push(hop)
    all_used.append(used)
  }

  (hops, all_used)
}

// Returns a hop whose probes only read what's known, and the positions of the checks that it stands
// for. Unless it's a sieve, it ends at its last `=`, and is empty if it has none.
fn hop_to(
  plan: Plan,
  checks: [Check],
  source: Int,
  is_known: fn(Slot) -> Bool,
  is_sieve: Bool = false,
) -> (Hop, List<Int>) {
  var hop = Hop { source, is_sieve }, used = List<Int>(), width = 0
  for position, check in checks {
    if not check.is_required { continue }
    slots = plan.slots_in(check.term)

    // A check on just one side is written as an `=` with TRUE.
    yes = Term.constant(:boolean(true))
    holds = Term.apply(:case_when, [check.term, yes, :constant(:null)])
    (key, probe) = if slots.all(is_known) {
      (yes, holds)
    } else if slots.all(slot => slot.source == source) {
      (holds, yes)
    } else {
      sides = key_and_probe(plan, source, check.term) else continue
      if not plan.slots_in(sides.1).all(is_known) { continue }
      width = used.size + 1
      sides
    }

    hop.keys.push(key)
    hop.probes.push(probe)
    used.push(position)
  }

  if is_sieve { (hop, used) } else { (hop.leading(width), used[..width]) }
}

// Whether a row could fail on some other check, before it got to the used one that rules it out.
fn hides_failure(checks: [Check], used: [Int]) -> Bool {
  for position, check in checks[..used.max() else 0] {
    if needs_guard(check.term) and not used.has(position) { return true }
  }

  false
}
