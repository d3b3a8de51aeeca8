// The grammar of expressions, from the loosest operator to the tightest.
import ./operators { Aggregate, Operator }
import ./parse_query { finish_subquery, sees_query }
import ./parser { Parser }
import ./refusal { refuse_at }
import ./syntax { Expression, Form }
import ./tokens { Span }
import ./values { Type }

const comparisons: List<Operator> = [:equal, :not_equal, :less, :at_most, :greater, :at_least]

const arithmetic: List<List<Operator>> = [
  [:concatenate],
  [:add, :subtract],
  [:multiply, :divide, :remainder],
]

// Every walk of an expression is recursive, so a longer run of `+` could overflow the stack.
const max_chain = 500

pub fn parse_expression(edit input: Parser) -> Expression {
  max_depth 100

  junction(edit input, :any_of)
}

pub fn parse_expressions(edit input: Parser) -> List<Expression> {
  var expressions: List<Expression> = [parse_expression(edit input)]
  while input.eat(",") { expressions.push(parse_expression(edit input)) }
  expressions
}

table named_type(word: Str) -> Type? {
  "integer" or "int" or "bigint" => Type.integer
  "text" or "varchar"            => Type.text
  "boolean" or "bool"            => Type.boolean
  else                           => none
}

pub fn parse_type(edit input: Parser) -> Type {
  kind = named_type(input.peek().text) else fail input.expected("INTEGER, TEXT or BOOLEAN")
  input.advance()
  kind
}

fn applied(operator: Operator, take operands: List<Expression>, span: Span) -> Expression {
  Expression { form: :apply(operator, operands), span }
}

// A run of ORs or of ANDs becomes one node, however long it is.
fn junction(edit input: Parser, operator: Operator) -> Expression {
  start = input.start()
  var operands = List<Expression>()
  loop {
    operand = if operator == :any_of { junction(edit input, :all_of) } else { negation(edit input) }
    has_more = input.eat(if operator == :any_of { "or" } else { "and" })
    if not has_more and operands.is_empty() { return operand }
    operands.push(operand)
    if not has_more { return applied(operator, operands, input.since(start)) }
  }
}

fn negation(edit input: Parser) -> Expression {
  max_depth 200

  start = input.start()
  if input.eat("not") {
    operand = negation(edit input)
    return applied(:negation, [operand], input.since(start))
  }

  operand = comparison(edit input)
  if not input.eat("is") { return operand }
  is_negated = input.eat("not")
  input.need("null")
  negated_if(is_negated, applied(:is_null, [operand], input.since(start)))
}

fn negated_if(is_negated: Bool, take operand: Expression) -> Expression {
  span = operand.span
  if is_negated { applied(:negation, [operand], span) } else { operand }
}

fn comparison(edit input: Parser) -> Expression {
  start = input.start()
  left = chain(edit input, 0)
  operator = if input.eat("!=") { Operator.not_equal } else { eat_one_of(edit input, comparisons) }
  if operator is some(found) {
    right = chain(edit input, 0)
    return applied(found, [left, right], input.since(start))
  }

  is_negated = input.eat("not")
  var form = Form.literal(:null)
  if input.eat("like") {
    form = :apply(:like, [left, chain(edit input, 0)])
  } else if input.eat("between") {
    low = chain(edit input, 0)
    input.need("and")
    form = :apply(:between, [left, low, chain(edit input, 0)])
  } else if input.eat("in") {
    form = membership(edit input, left, is_negated)
  } else if is_negated {
    fail input.expected("IN, LIKE or BETWEEN")
  } else {
    return left
  }

  negated_if(is_negated, Expression { form, span: input.since(start) })
}

fn membership(edit input: Parser, take left: Expression, is_negated: Bool) -> Form {
  input.need("(")
  if sees_query(input) {
    return :subquery(:member, finish_subquery(edit input), [left])
  }

  var operands: List<Expression> = [left]
  operands.append(parse_expressions(edit input))
  input.need(")")
  input.dialect.check_in_list(operands[1..], is_negated)
  :apply(:in_list, operands)
}

fn eat_one_of(edit input: Parser, operators: [Operator]) -> Operator? {
  operator = try operators.first_where(each => input.sees(each.label))
  input.advance()
  operator
}

fn chain(edit input: Parser, level: Int) -> Expression {
  if level == arithmetic.size { return operand(edit input) }
  start = input.start()
  var left = chain(edit input, level + 1), length = 1
  while eat_one_of(edit input, arithmetic[level]) is some(operator) {
    length += 1
    if length > max_chain { fail refuse_at(start, "this expression is too long") }
    right = chain(edit input, level + 1)
    left = applied(operator, [left, right], input.since(start))
  }

  left
}

fn operand(edit input: Parser) -> Expression {
  max_depth 200

  start = input.start()
  form = operand_form(edit input)
  Expression { form, span: input.since(start) }
}

fn operand_form(edit input: Parser) -> Form {
  start = input.start()
  if input.peek().kind == :number { return :literal(:integer(input.integer())) }
  if input.peek().kind == :string {
    literal = Form.literal(:text(input.peek().text))
    input.advance()
    return literal
  }

  if input.eat("null") { return :literal(:null) }
  if input.eat("true") { return :literal(:boolean(true)) }
  if input.eat("false") { return :literal(:boolean(false)) }
  if input.eat("-") {
    if input.peek().kind == :number { return :literal(:integer(input.integer("-"))) }
    zero = Expression { form: :literal(:integer(0)), span: input.since(start) }
    return :apply(:subtract, [zero, operand(edit input)])
  }

  if input.eat("case") { return case(edit input) }
  if input.eat("cast (") { return cast(edit input) }
  if input.eat("exists (") { return :subquery(:exists, finish_subquery(edit input), []) }
  if input.eat("(") {
    if sees_query(input) { return :subquery(:scalar, finish_subquery(edit input), []) }
    inner = parse_expression(edit input)
    input.need(")")
    return inner.form
  }

  if not input.sees_name() { fail input.expected("an expression") }
  name = input.name()
  if input.eat("(") { return call(edit input, name.text, start) }
  if input.eat(".") { :column(name, input.name()) } else { :column(none, name) }
}

fn case(edit input: Parser) -> Form {
  var operands = List<Expression>()
  has_subject = not input.sees("when")
  if has_subject { operands.push(parse_expression(edit input)) }
  input.need("when")
  loop {
    operands.push(parse_expression(edit input))
    input.need("then")
    operands.push(parse_expression(edit input))
    if not input.eat("when") { break }
  }

  no_else = Expression { form: :literal(:null), span: input.peek().span }
  operands.push(if input.eat("else") { parse_expression(edit input) } else { no_else })
  input.need("end")
  :apply(if has_subject { :case_of } else { :case_when }, operands)
}

fn cast(edit input: Parser) -> Form {
  value = parse_expression(edit input)
  input.need("as")
  operator: Operator = match parse_type(edit input) {
    :integer => :to_integer
    :text => :to_text
    :boolean => :to_boolean
    :unknown => panic("this type has no name in SQL")
  }

  input.need(")")
  :apply(operator, [value])
}

fn call(edit input: Parser, function: Str, start: Size) -> Form {
  if Aggregate.from_name(function) is some(aggregate) {
    if aggregate == :count and input.eat("* )") { return :aggregate(:count, false, []) }
    is_distinct = input.eat("distinct")
    value = parse_expression(edit input)
    input.need(")")
    return :aggregate(aggregate, is_distinct, [value])
  }

  operator = Operator.all.first_where(each => each.is_function and each.label == function)
    else fail refuse_at(start, "there's no function called {function}")
  operands = parse_expressions(edit input)
  input.need(")")
  :apply(operator, operands)
}
