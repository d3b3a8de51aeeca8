// Finds ways to pick out the rows of a table that are worth trying, by an `=` that the schedule
// can't look up. A shortcut only proposes rows. Each is then tested as it would have been anyway,
// in the table's order, so a guard still comes before what it guards.
import ./plan { Plan, Select, Term }
import ./schedule { Schedule, key_and_probe, needs_guard }

// A row of the source is worth trying if each of its `keys` equals that probe, as far as the first
// one that fails. They're in the order that they're tested in, so such a row may be about to make
// the query fail, and mustn't be skipped.
pub data Hop { source: Int, keys: List<Term> = [], probes: List<Term> = [] }

pub type Shortcut = Hop

// A condition, and whether every row that the select finds has to pass it.
data Check { term: Term, is_required: Bool }

// The shortcuts to the rows of the select's join number `at`.
pub fn shortcuts(plan: Plan, select: Select, order: Schedule, at: Int) -> List<Shortcut> {
  checks = checks_from(select, order, at)
  unknown = Set.of(select.joins[at..].map(join => join.source))
  (hop, used) = hop_to(plan, checks, select.joins[at].source, unknown)
  if hop.keys == order.steps[at].keys or hides_failure(checks, used) { [] } else { [hop] }
}

// What's tested of a row of this join and may rule it out, in order.
fn checks_from(select: Select, order: Schedule, at: Int) -> List<Check> {
  // An outer join has to see each match, even one that's dropped later, or it would pad a row.
  if select.joins[at].kind != :inner or select.joins[at..].any(join => join.kind.keeps_right) {
    return required(order.steps[at].matching())
  }

  var checks = required(order.last_filters)
  for step in reverse at..select.joins.size {
    checks = required(order.steps[step].filters) + checks
    is_required = select.joins[step].kind == :inner
    checks = order.steps[step].matching().map(term => Check { term, is_required }) + checks
  }

  checks
}

fn required(terms: [Term]) -> List<Check> { terms.map(term => Check { term, is_required: true }) }

// Returns a hop whose probes read none of the `unknown` sources, which include its own, and the
// positions of the checks that it stands for. It ends at its last `=`, and is empty if it has none.
fn hop_to(plan: Plan, checks: [Check], source: Int, unknown: Set<Int>) -> (Hop, List<Int>) {
  yes = Term.constant(:boolean(true))
  var hop = Hop { source }, used = List<Int>(), width = 0
  for position, check in checks {
    if not check.is_required { continue }
    slots = plan.slots_in(check.term)
    holds = Term.apply(:case_when, [check.term, yes, :constant(:null)])
    (key, probe) = if slots.all(slot => not unknown.has(slot.source)) {
      (yes, holds)
    } else if slots.all(slot => slot.source == source) {
      (holds, yes)
    } else {
      sides = key_and_probe(plan, source, check.term) else continue
      if plan.slots_in(sides.1).any(slot => unknown.has(slot.source)) { continue }
      width = used.size + 1
      sides
    }

    hop.keys.push(key)
    hop.probes.push(probe)
    used.push(position)
  }

  (Hop { source, keys: hop.keys[..width], probes: hop.probes[..width] }, used[..width])
}

// Whether a row could fail on some other check, before it got to the used one that rules it out.
fn hides_failure(checks: [Check], used: [Int]) -> Bool {
  for position, check in checks[..used.max() else 0] {
    if needs_guard(check.term) and not used.has(position) { return true }
  }

  false
}
