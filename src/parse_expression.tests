import ./parser { Parser }
import ./refusal { Refusal }
import ./syntax { Expression }

fn outline(expression: Expression) -> Text {
  match expression.form {
    :literal(value) => value.as_text() else "null"
    :column(qualifier, name) => if qualifier is some(table) {
      "{table.text}.{name.text}"
    } else {
      name.text
    }
    :apply(operator, operands) => "({operator.label} {operands.map(outline).join(" ")})"
    :subquery(test, _, operands) => "{test.name}[{operands.map(outline).join(" ")}]"
    :aggregate(aggregate, _, operands) => "{aggregate.name}[{operands.map(outline).join(" ")}]"
  }
}

fn parsed(sql: Str) -> Text {
  var input = Parser(sql, :lenient)
  expression = parse_expression(edit input)
  if not input.is_at_end() { fail input.expected("the end") }
  outline(expression)
}

test parsed {
  "EXISTS (SELECT 1) OR a NOT IN (SELECT 1)" => "(OR exists[] (NOT member[a]))"
  "1 + 2 * t.a - 3"                          => "(- (+ 1 (* 2 t.a)) 3)"
  "(1 + 2) * -a"                             => "(* (+ 1 2) (- 0 a))"
  "a OR NOT b = 1 AND c OR d"                => "(OR a (AND (NOT (= b 1)) c) d)"
  "a NOT BETWEEN 1 AND 2 AND b != 3"         => "(AND (NOT (BETWEEN a 1 2)) (<> b 3))"
  "a || 'x' LIKE b IS NOT NULL"              => "(NOT (IS NULL (LIKE (|| a x) b)))"
  "a IN (1, -9223372036854775808)"           => "(IN a 1 -9223372036854775808)"
  "CASE a WHEN 1 THEN CAST(b AS int) END"    => "(CASE a 1 (CAST b) null)"
  "coalesce(sum(DISTINCT a), count(*))"      => "(coalesce sum[a] count[])"
}

test "mistakes are refused where they are" {
  expect parsed("1 + from") fails Refusal {
    message: "expected an expression but found from",
    at: some(4),
  }

  expect parsed("avg(a)") fails Refusal { message: "there's no function called avg", .. }
  expect parsed("9223372036854775808") fails Refusal { .. }
}

test "deep input is refused before it can overflow the stack" {
  expect parsed(each("(", "NOT ", "- ").repeat(5000)) fails TooDeep {}
  expect parsed("1" + " + 1".repeat(5000)) fails Refusal { .. }
}
