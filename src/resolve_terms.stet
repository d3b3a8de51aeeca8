// Resolves the expressions in a query.
part of resolve

fn Resolver.term(edit self, expression: Expression) -> (Term, Type) {
  max_depth 1000

  at = expression.span.start
  match expression.form {
    :literal(value) => (:constant(value), value.kind())
    :column(qualifier, name) => {
      field = @look_up(qualifier, name)
      @outline.references.push(Reference { qualifier, name, term: field.term })
      (field.term, field.kind)
    }
    :apply(operator, operands) => {
      (terms, kinds) = @terms(operands)
      kind = operator.result_type(kinds) else fail wrong_types(at, operator.label, kinds)
      (:apply(operator, terms), kind)
    }
    :aggregate(aggregate, is_distinct, operands) => {
      (terms, kinds) = @terms(operands)
      for term in terms { @check_aggregated(term, at) }
      kind = aggregate.result_type(kinds.first()) else fail wrong_types(at, aggregate.name, kinds)
      (:aggregate(aggregate, is_distinct, terms), kind)
    }
    :subquery(test, query, operands) => {
      (terms, kinds) = @terms(operands)
      block = @query(query.value, test)
      if test == :exists { @ignore_wildcard(block) }
      (:subquery(test, block, terms), subquery_type(test, @columns(block), kinds, at))
    }
  }
}

// In a plain `EXISTS (SELECT * …)` the wildcard stands for nothing, so it never needs rewriting.
fn Resolver.ignore_wildcard(edit self, block: Int) {
  edit site = @outline.blocks[block]
  :select(select) = edit @plan.blocks[block].form else return
  is_plain = not select.is_distinct and select.group_keys is none and site.keys.is_empty()
  if not (is_plain and site.items is [item] and item.form is :wildcard(none)) { return }
  select.outputs.clear()
  site.items.clear()
  site.columns.clear()
  @plan.blocks[block].width = 0
}

fn subquery_type(test: Test, columns: [Column], operands: [Type], at: Int) -> Type {
  if test == :exists { return :boolean }
  [column] = columns else fail refuse_at(at, "this subquery has to give one column")
  [operand] = operands else return column.kind
  if common_type(operand, column.kind) is none {
    fail wrong_types(at, "IN", [operand, column.kind])
  }

  :boolean
}

fn Resolver.terms(edit self, expressions: [Expression]) -> (List<Term>, List<Type>) {
  var terms = List<Term>(), kinds = List<Type>()
  for expression in expressions {
    (term, kind) = @term(expression)
    terms.push(term)
    kinds.push(kind)
  }

  (terms, kinds)
}

// The innermost scope that has the name, or the qualifier, decides what it means.
fn Resolver.look_up(self, qualifier: Name?, name: Name) -> Field {
  if qualifier is some(alias) {
    for _, scope in reverse @scopes {
      fields = scope.table(alias.text) else continue
      message = "{spell(alias.text)} has no column called {spell(name.text)}"
      return find_field(fields, name) else fail refuse_at(name.span.start, message)
    }

    fail unknown_alias(alias)
  }

  for _, scope in reverse @scopes {
    if find_field(scope.fields, name) is some(field) { return field }
  }

  fail refuse_at(name.span.start, "there's no column called {spell(name.text)}")
}

fn Resolver.conditions(edit self, condition: Expression?) -> List<Term> {
  expression = condition else return []
  (term, kind) = @term(expression)
  if common_type(kind, :boolean) is none {
    fail refuse_at(expression.span.start, "a condition has to be boolean, not {kind.name}")
  }

  conjuncts(term)
}

// A condition on single rows, as in WHERE or ON.
fn Resolver.row_conditions(edit self, condition: Expression?) -> List<Term> {
  expression = condition else return []
  terms = @conditions(expression)
  for term in terms { refuse_aggregate(term, expression.span.start) }
  terms
}

fn conjuncts(term: Term) -> List<Term> {
  match term {
    :apply(:all_of, operands) => operands.flat_map(conjuncts)
    :constant(:boolean(true)) => []
    else => [term]
  }
}

fn unknown_alias(alias: Name) -> Refusal {
  refuse_at(alias.span.start, "no table here is called {spell(alias.text)}")
}

fn wrong_types(at: Int, label: Str, kinds: [Type]) -> Refusal {
  refuse_at(at, "{label} can't be applied to ({kinds.map(kind => kind.name).join(", ")})")
}
