// The operators and functions of expressions: the types that they take, and what they compute.
import ./refusal { refuse }
import ./values { Type, Value, common_type, is_less }

pub table Operator | label: Str | is_function: Bool {
  add              | "+"        | false
  subtract         | "-"        | false
  multiply         | "*"        | false
  divide           | "/"        | false
  remainder        | "%"        | false
  concatenate      | "||"       | false
  equal            | "="        | false
  not_equal        | "<>"       | false
  less             | "<"        | false
  at_most          | "<="       | false
  greater          | ">"        | false
  at_least         | ">="       | false
  like             | "LIKE"     | false
  between          | "BETWEEN"  | false
  in_list          | "IN"       | false
  is_null          | "IS NULL"  | false
  negation         | "NOT"      | false
  all_of           | "AND"      | false
  any_of           | "OR"       | false
  case_when        | "CASE"     | false  // Conditions and results in turn, and then the ELSE.
  case_of          | "CASE"     | false  // The same, after a value to compare with.
  to_integer       | "CAST"     | false
  to_text          | "CAST"     | false
  to_boolean       | "CAST"     | false
  coalesce         | "coalesce" | true
  nullif           | "nullif"   | true
  abs              | "abs"      | true
  lower            | "lower"    | true
  upper            | "upper"    | true
  trim             | "trim"     | true
  length           | "length"   | true
  substr           | "substr"   | true
}

pub type Aggregate = count | sum | min | max

// Returns the type of the result, or none if the operator can't take these operands.
pub fn Operator.result_type(self, operands: [Type]) -> Type? {
  match self {
    :add | :subtract | :multiply | :divide | :remainder =>
      signature(operands, [:integer, :integer], :integer)
    :abs => signature(operands, [:integer], :integer)
    :lower | :upper | :trim => signature(operands, [:text], :text)
    :length => signature(operands, [:text], :integer)
    :like => signature(operands, [:text, :text], :boolean)
    :substr => signature(operands, [:text, :integer], :text)
      else signature(operands, [:text, :integer, :integer], :text)
    :concatenate | :to_text => Type.text
    :to_integer => Type.integer
    :is_null | :to_boolean => Type.boolean
    :equal | :not_equal | :less | :at_most | :greater | :at_least | :between | :in_list =>
      shared_type(operands).map(_ => Type.boolean)
    :negation | :all_of | :any_of => common_type(try shared_type(operands), :boolean)
    :coalesce => if operands.is_empty() { none } else { shared_type(operands) }
    :nullif => if operands.size == 2 { shared_type(operands) } else { none }
    :case_when => case_type(:boolean, operands)
    :case_of => case_type(operands[0], operands[1..])
  }
}

// `count(*)` has no operand.
pub fn Aggregate.result_type(self, operand: Type?) -> Type? {
  match self {
    :count => Type.integer
    :sum => common_type(try operand, :integer)
    :min | :max => operand
  }
}

fn signature(operands: [Type], expected: [Type], returned: Type) -> Type? {
  if operands.size != expected.size { return none }
  for at, operand in operands { _ = try common_type(operand, expected[at]) }
  returned
}

fn shared_type(operands: [Type]) -> Type? {
  var kind = Type.unknown
  for operand in operands { kind = try common_type(kind, operand) }
  kind
}

fn case_type(subject: Type, operands: [Type]) -> Type? {
  var tests: List<Type> = [subject], results = List<Type>()
  for branch in operands.chunks(2) {
    if branch.size == 2 { tests.push(branch[0]) }
    results.push(branch[branch.size - 1])
  }

  _ = try shared_type(tests)
  shared_type(results)
}

// Applies an operator to values that have the types that it takes. Operators that skip some of
// their operands, such as CASE, are left to the evaluator.
pub fn Operator.apply(self, operands: [Value]) -> Value {
  match self {
    :is_null => :boolean(operands[0] == :null)
    :nullif => if operands[0] == operands[1] { :null } else { operands[0] }
    :in_list => is_among(operands[0], operands[1..].has(operands[0]), operands[1..].has(:null))
    :between => {
      low = Operator.at_least.apply([operands[0], operands[1]])
      high = Operator.at_most.apply([operands[0], operands[2]])
      if low == :boolean(true) or high == :boolean(false) { high } else { low }
    }
    else => if operands.has(:null) { :null } else { apply_to_known(self, operands) }
  }
}

// The answer of IN for a list that isn't empty. A NULL on either side might have matched.
pub fn is_among(value: Value, is_found: Bool, list_has_null: Bool) -> Value {
  if value == :null or (list_has_null and not is_found) { :null } else { :boolean(is_found) }
}

fn apply_to_known(operator: Operator, operands: [Value]) -> Value {
  match (operator, operands) {
    (:add, [:integer(a), :integer(b)]) => in_range(a.checked_add(b))
    (:subtract, [:integer(a), :integer(b)]) => in_range(a.checked_sub(b))
    (:multiply, [:integer(a), :integer(b)]) => in_range(a.checked_mul(b))
    (:divide | :remainder, [_, :integer(0)]) => fail refuse("division by zero")
    (:divide, [:integer(a), :integer(b)]) => in_range(a.checked_div(b))
    (:remainder, [:integer(a), :integer(b)]) => :integer(if b == -1 { 0 } else { a % b })
    (:abs, [:integer(a)]) => in_range(if a < 0 { a.checked_mul(-1) } else { a })
    (:equal, [a, b]) => :boolean(a == b)
    (:not_equal, [a, b]) => :boolean(a != b)
    (:less, [a, b]) => :boolean(is_less(a, b))
    (:at_most, [a, b]) => :boolean(not is_less(b, a))
    (:greater, [a, b]) => :boolean(is_less(b, a))
    (:at_least, [a, b]) => :boolean(not is_less(a, b))
    (:negation, [:boolean(truth)]) => :boolean(not truth)
    (:concatenate, [a, b]) => :text(known_text(a) + known_text(b))
    (:like, [:text(text), :text(pattern)]) =>
      :boolean(is_like(text.char_list(), pattern.char_list()))
    (:lower, [:text(text)]) => :text(text.lower_ascii())
    (:upper, [:text(text)]) => :text(text.upper_ascii())
    (:trim, [:text(text)]) => :text(text.trim_chars(" "))
    (:length, [:text(text)]) => :integer(text.char_count())
    (:substr, [:text(text), :integer(first)]) => :text(substring(text, first, none))
    (:substr, [:text(text), :integer(first), :integer(count)]) =>
      :text(substring(text, first, count))
    (:to_text, [value]) => :text(known_text(value))
    (:to_integer, [:boolean(truth)]) => :integer(if truth { 1 } else { 0 })
    (:to_integer, [value]) => convert(value, :integer)
    (:to_boolean, [:integer(number)]) => :boolean(number != 0)
    (:to_boolean, [value]) => convert(value, :boolean)
    else => panic("the resolver checked the operands of each operator")
  }
}

fn in_range(number: Int?) -> Value {
  :integer(number else fail refuse("an integer doesn't fit in 64 bits"))
}

fn known_text(value: Value) -> Text { value.as_text() else panic("NULL was handled before") }

fn convert(value: Value, kind: Type) -> Value {
  text = known_text(value)
  kind.read(text) else fail refuse("'{text}' can't be cast to {kind.name}")
}

// Characters count from 1, and positions before the first use up part of `count`.
fn substring(text: Str, first: Int, count: Int?) -> Text {
  if count is some(n) and n < 0 { fail refuse("substr can't take a negative length") }
  var part = ""
  for at, c in text.char_list() {
    distance = i128(at) + 1 - i128(first)
    if distance >= 0 and (count.map(n => distance < n) else true) { part.push_char(c) }
  }

  part
}

// On a mismatch, only the latest % has to take one more character, so this never backtracks far.
fn is_like(text: [Char], pattern: [Char]) -> Bool {
  var at = 0, next = 0
  var retry: (Int, Int)? = none
  while at < text.size {
    wanted = pattern.get(next)
    if wanted == '%' {
      next += 1
      retry = (at + 1, next)
    } else if wanted == '_' or wanted == text[at] {
      at += 1
      next += 1
    } else {
      (retry_at, retry_next) = retry else return false
      at = retry_at
      next = retry_next
      retry = (at + 1, next)
    }
  }

  pattern[next..].all(c => c == '%')
}

// Reduces a group's values, none of which is NULL, to one.
pub fn Aggregate.apply(self, known: [Value]) -> Value {
  if self == :count { return :integer(known.size) }
  var best = known.first() else return :null
  if self == :sum {
    var total: i128 = 0
    for value in known {
      :integer(number) = value else panic("the resolver only lets integers be summed")
      total += number
    }

    return in_range(Int.of(total))
  }

  for value in known {
    if (if self == :min { is_less(value, best) } else { is_less(best, value) }) { best = value }
  }

  best
}
