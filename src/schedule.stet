// Decides when a select tests each of its conditions, and which of them an index can answer.
// Neither changes the rows or their order, since an index lists its rows in the table's order.
// A condition that some values make fail waits for those written before it, which may guard it.
import ./plan { Plan, Select, Term }

pub data Schedule { steps: List<Step> = [], last_filters: List<Term> = [] }

// One join. It only tries the rows whose `keys` equal the `probes`, which read earlier tables.
// `conditions` decide whether a row matches, and `filters` whether the match is kept.
pub data Step {
  keys: List<Term> = [],
  probes: List<Term> = [],
  conditions: List<Term> = [],
  filters: List<Term> = [],
}

// All that decides whether a row matches, in the order that it's tested.
pub fn Step.matching(self) -> List<Term> {
  List.filled_by(@keys.size, at => Term.apply(:equal, [@keys[at], @probes[at]])) + @conditions
}

pub fn schedule(plan: Plan, select: Select) -> Schedule {
  var result = Schedule { steps: List.filled(select.joins.size, Step {}) }
  for at, join in select.joins {
    for position, condition in join.conditions {
      if position > 0 and needs_guard(condition) {
        result.steps[at].conditions.push(condition)
      } else {
        result.steps[at].add(plan, join.source, condition)
      }
    }
  }

  // A filter can't run before a RIGHT or FULL join, whose unmatched rows it would add to.
  earliest = select.joins.find_last_where(join => join.kind.keeps_right) else 0
  has_on = select.joins.any(join => not join.conditions.is_empty())
  for position, filter in select.filters {
    if select.joins.is_empty() or ((has_on or position > 0) and needs_guard(filter)) {
      result.last_filters.push(filter)
      continue
    }

    slots = plan.slots_in(filter)
    latest = select.joins.find_last_where(join => slots.any(slot => slot.source == join.source))
    at = max(earliest, latest else 0)
    if select.joins[at].kind == :inner {
      result.steps[at].add(plan, select.joins[at].source, filter)
    } else {
      result.steps[at].filters.push(filter)
    }
  }

  result
}

pub fn needs_guard(term: Term) -> Bool {
  term is :subquery(_, _, _)
    or term is :apply(:divide | :remainder | :to_integer | :to_boolean | :substr, _)
    or term.operands().any(needs_guard)
}

fn Step.add(edit self, plan: Plan, source: Int, condition: Term) {
  (key, probe) = key_and_probe(plan, source, condition) else return @conditions.push(condition)
  @keys.push(key)
  @probes.push(probe)
}

// The two sides of an `=`, if one reads just this source and the other just other ones.
pub fn key_and_probe(plan: Plan, source: Int, condition: Term) -> (Term, Term)? {
  :apply(:equal, [a, b]) = condition else return none
  if can_look_up(plan, source, a, b) { return (a, b) }
  if can_look_up(plan, source, b, a) { (b, a) } else { none }
}

// A comparison with a constant is left as a test, since one scan is cheaper than an index.
fn can_look_up(plan: Plan, source: Int, key: Term, probe: Term) -> Bool {
  key_slots = plan.slots_in(key)
  probe_slots = plan.slots_in(probe)
  not key_slots.is_empty()
    and not probe_slots.is_empty()
    and key_slots.all(slot => slot.source == source)
    and probe_slots.all(slot => slot.source != source)
}
