// Computes an expression for the rows that are current.
part of evaluate

fn Evaluator.value(edit self, term: Term) -> Value {
  max_depth 3000  // A chain of WITHs can stack one expression on another.

  match term {
    :constant(value) => value
    :slot(slot) => {
      row = @cursor[slot.source]
      if row == no_row { :null } else { @tables[slot.source].value[row][slot.column] }
    }
    :apply(:all_of, operands) => @junction(operands, settled_by: false)
    :apply(:any_of, operands) => @junction(operands, settled_by: true)
    :apply(:case_when, operands) => @case(:boolean(true), operands)
    :apply(:case_of, operands) => @case(@value(operands[0]), operands[1..])
    :apply(:coalesce, operands) => @coalesce(operands)
    :apply(operator, [left, right]) => operator.apply([@value(left), @value(right)])
    :apply(operator, operands) => operator.apply(@values(operands))
    :aggregate(aggregate, is_distinct, operands) => @aggregate(aggregate, is_distinct, operands)
    :subquery(test, block, operands) => @subquery(test, block, @values(operands))
  }
}

fn Evaluator.values(edit self, terms: [Term]) -> Row {
  var row = Row()
  row.reserve(terms.size)
  for term in terms { row.push(@value(term)) }
  row
}

fn Evaluator.all_hold(edit self, conditions: [Term]) -> Bool {
  conditions.all(condition => @comes_out(condition, true))
}

// Where only one answer is of use, a NULL settles as much as the other does, and so guards as much.
fn Evaluator.comes_out(edit self, condition: Term, truth: Bool) -> Bool {
  max_depth 3000

  match condition {
    :apply(:negation, [operand]) => @comes_out(operand, not truth)
    :apply(operator, operands) if operator is :all_of | :any_of => {
      if truth == (operator == :all_of) {
        operands.all(operand => @comes_out(operand, truth))
      } else {
        operands.any(operand => @comes_out(operand, truth))
      }
    }
    else => @value(condition) == :boolean(truth)
  }
}

fn Evaluator.equals(edit self, term: Term, wanted: Value) -> Bool {
  match wanted {
    :null => false
    :boolean(truth) => @comes_out(term, truth)
    else => @value(term) == wanted
  }
}

fn Evaluator.junction(edit self, operands: [Term], settled_by: Bool) -> Value {
  var answer = Value.boolean(not settled_by)
  for operand in operands {
    value = @value(operand)
    if value == :boolean(settled_by) { return value }
    if value == :null { answer = :null }
  }

  answer
}

fn Evaluator.case(edit self, subject: Value, operands: [Term]) -> Value {
  for branch in operands.chunks(2) {
    if branch is [test, chosen] and @equals(test, subject) { return @value(chosen) }
  }

  @value(operands[operands.size - 1])
}

fn Evaluator.coalesce(edit self, operands: [Term]) -> Value {
  for operand in operands {
    value = @value(operand)
    if value != :null { return value }
  }

  :null
}

// This leaves the cursor on the group's last row, which has the same keys as its first.
fn Evaluator.aggregate(
  edit self,
  aggregate: Aggregate,
  is_distinct: Bool,
  operands: [Term],
) -> Value {
  group = @groups.pop() else panic("an aggregate is only resolved in a select that groups")
  var known = List<Value>()
  for at in 0..group.count {
    for step, source in group.sources {
      @cursor[source] = group.positions[at * group.sources.size + step]
    }

    value: Value = if operands is [operand] { @value(operand) } else { :boolean(true) }
    if value != :null { known.push(value) }
  }

  @groups.push(group)
  aggregate.apply(if is_distinct { Set.of(known).keys() } else { known })
}

fn Evaluator.subquery(edit self, test: Test, block: Int, operands: [Value]) -> Value {
  plan = @plan
  outer = plan.blocks[block].outer
  context = (block, outer.map(slot => @value(:slot(slot))))
  if @members.get(context) is some(members) { return membership(operands[0], members) }
  key = (block, context.1 + operands)
  if @answers.get(key) is some(known) { return known }
  answer: Value = match test {
    :exists => :boolean(@has_rows(block))
    :member => {
      members = first_column(@rows(block))
      found = membership(operands[0], members)
      cost = if outer.is_empty() { 0 } else { members.size }
      if cost <= @member_room {
        @member_room -= cost
        @members[context] = members
        return found
      }

      found
    }
    :scalar => match @rows(block) {
      [] => :null
      [row] => row[0]
      else => fail refuse("a subquery that stands for a value gave more than one row")
    }
  }

  @answers[key] = answer
  answer
}

fn first_column(rows: Rows) -> Set<Value> { Set.of(rows.map(row => row[0])) }

fn membership(value: Value, members: Set<Value>) -> Value {
  if members.is_empty() { return :boolean(false) }
  is_among(value, members.has(value), members.has(:null))
}
