import ./refusal { Refusal }
import ./values { Type, Value }

const most = Value.integer(Int.max_value())
const least = Value.integer(Int.min_value())

test "arithmetic that doesn't fit is refused" {
  expect Operator.add.apply([most, :integer(1)]) fails Refusal { .. }
  expect Operator.divide.apply([least, :integer(-1)]) fails Refusal { .. }
  expect Operator.abs.apply([least]) fails Refusal { .. }
  expect Operator.remainder.apply([most, :integer(0)]) fails Refusal { .. }
  expect Operator.remainder.apply([least, :integer(-1)]) == :integer(0)
  expect Aggregate.sum.apply([most, most]) fails Refusal { .. }
  expect Aggregate.sum.apply([most, most, least]) == :integer(Int.max_value() - 1)
}

test "NULL makes an answer unknown, unless the other operands settle it" {
  expect Operator.equal.apply([:null, :null]) == :null
  expect Operator.in_list.apply([:integer(1), :null, :integer(1)]) == :boolean(true)
  expect Operator.in_list.apply([:integer(1), :null, :integer(2)]) == :null
  expect Operator.between.apply([:integer(3), :null, :integer(2)]) == :boolean(false)
  expect Operator.between.apply([:integer(1), :null, :integer(2)]) == :null
  expect Operator.between.apply([:integer(1), :integer(2), :null]) == :boolean(false)
}

test "operands are checked" {
  expect Operator.add.result_type([:integer, :text]) is none
  expect Operator.equal.result_type([:unknown, :text]) == Type.boolean
  expect Operator.case_when.result_type([:boolean, :text, :unknown]) == Type.text
  expect Operator.case_of.result_type([:text, :integer, :text, :text]) is none
  expect Operator.lower.result_type([]) is none
  expect Aggregate.sum.result_type(Type.text) is none
}

test "substr counts characters from 1" {
  expect substring("héllo", 2, 3) == "éll"
  expect substring("hello", 0, 2) == "h"
  expect substring("hello", Int.min_value(), none) == "hello"
}

table Letter | char: Char {
  a          | 'a'
  b          | 'b'
  percent    | '%'
  underscore | '_'
}

type Letters = List<Letter> where it.size <= 7

fn slow_like(text: [Char], pattern: [Char]) -> Bool {
  [wanted, ..] = pattern else return text.is_empty()
  if wanted == '%' {
    return slow_like(text, pattern[1..]) or (text.size > 0 and slow_like(text[1..], pattern))
  }

  text.size > 0 and (wanted == '_' or wanted == text[0]) and slow_like(text[1..], pattern[1..])
}

test "LIKE agrees with its definition" (text: Letters, pattern: Letters) {
  chars = text.map(letter => letter.char)
  wanted = pattern.map(letter => letter.char)
  expect is_like(chars, wanted) == slow_like(chars, wanted)
}
