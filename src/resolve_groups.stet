// Resolves GROUP BY, and checks that each group has one value for all that's asked of it.
part of resolve

// A bare name means a column of the FROM if there is one, and otherwise an output.
fn Resolver.group_keys(
  edit self,
  keys: List<Expression>?,
  outputs: [Field],
  edit sites: List<OutputKey>,
) -> List<Term>? {
  var terms = List<Term>()
  for key in try keys {
    is_input = key.form is :column(none, name) and find_field(@scope().fields, name) is not none
    position = if is_input { none } else { output_key(key, outputs, edit sites) }
    term = if position is some(at) { outputs[at].term } else { @term(key).0 }
    refuse_aggregate(term, key.span.start)
    terms.push(term)
  }

  terms
}

// Returns the output that a key stands for, if the key is an output's number or its bare name.
fn output_key(key: Expression, outputs: [Field], edit sites: List<OutputKey>) -> Int? {
  position = try output_position(key, outputs)
  sites.push(OutputKey { span: key.span, position, is_name: key.form is :column(_, _) })
  position
}

fn output_position(key: Expression, outputs: [Field]) -> Int? {
  if key.form is :literal(:integer(number)) {
    if not (1 <= number <= outputs.size) {
      fail refuse_at(key.span.start, "there's no column number {number}")
    }

    return number - 1
  }

  :column(none, name) = key.form else return none
  at = try outputs.find_where(output => output.name == name.text)
  if outputs.any(output => output.name == name.text and output.term != outputs[at].term) {
    fail refuse_at(key.span.start, "{spell(name.text)} could mean more than one column")
  }

  at
}

fn refuse_aggregate(term: Term, at: Int) {
  if term.has_aggregate() { fail refuse_at(at, "an aggregate isn't allowed here") }
}

// In standard SQL, an aggregate of outer columns alone belongs to the outer query. That's refused
// here, so that it can't quietly mean something else.
fn Resolver.check_aggregated(self, operand: Term, at: Int) {
  refuse_aggregate(operand, at)
  slots = @plan.slots_in(operand)
  if not slots.is_empty() and slots.all(slot => @scope().describe(:slot(slot)) is none) {
    fail refuse_at(at, "an aggregate has to use a column of its own query")
  }
}

fn Resolver.check_grouping(self, select: Select, at: Int) {
  keys = select.group_keys else return
  for term in select.outputs + select.having {
    slot = @ungrouped(term, keys, select) else continue
    column = @scope().describe(:slot(slot)) else panic("the select owns this slot")
    fail refuse_at(at, "{column} has to be in GROUP BY or inside an aggregate")
  }
}

// Returns a column that may have several values in a group, if the term uses one.
fn Resolver.ungrouped(self, term: Term, keys: [Term], select: Select) -> Slot? {
  if term is :aggregate(_, _, _) or keys.has(term) { return none }
  if term is :slot(slot) and select.owns(slot) { return slot }
  if term is :subquery(_, block, _) {
    for slot in @plan.blocks[block].outer {
      if select.owns(slot) and not keys.has(:slot(slot)) { return slot }
    }
  }

  for operand in term.operands() {
    if @ungrouped(operand, keys, select) is some(slot) { return slot }
  }

  none
}
