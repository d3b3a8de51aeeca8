// The six things that would mean something else here than in PostgreSQL, and so are refused. Each
// refusal says how to write what was meant. The grammar calls each check as soon as it has read
// enough, so that the refusals come in order among its own.
import ./output_names { nameless, naming_items }
import ./refusal { refuse_at }
import ./syntax { Body, Expression, JoinKind, Query }
import ./tokens { Token, spell }

// Scripts and queries are read strictly. A saved view is read leniently, since an earlier release
// may have accepted it, and it has to keep its meaning.
pub type Dialect = strict | lenient

fn Dialect.refuse(self, at: Int, message: Str) {
  if self == :strict { fail refuse_at(at, message) }
}

// 1. A RIGHT or FULL join after a comma in the same FROM.
pub fn Dialect.check_join_after_comma(self, kind: JoinKind, at: Int) {
  if not kind.keeps_right { return }
  @refuse(
    at,
    "a {kind.name.upper_ascii()} JOIN after a comma would mean something else than in "
      + "PostgreSQL. For its meaning, put this join first in the FROM, or in a subquery. "
      + "To join from left to right, write CROSS JOIN in place of the comma",
  )
}

// 2. ISNULL or NOTNULL as an alias without AS or quotes. `next` is where an alias could begin.
pub fn Dialect.check_bare_alias(self, next: Token) {
  if next.kind != :word { return }
  meaning = null_test(next.text) else return
  @refuse(
    next.span.start,
    "{next.text.upper_ascii()} would be an alias here, unlike in PostgreSQL. "
      + "Write {meaning} for the test, or AS {next.text} for an alias",
  )
}

// The test that a word stands for in PostgreSQL, if it comes right after a value.
pub table null_test(word: Str) -> Str? {
  "isnull"  => "IS NULL"
  "notnull" => "IS NOT NULL"
  else      => none
}

// 3. A nameless output, in a query whose outputs other queries read by name. If the name that they
// use isn't there, it may quietly mean a column of a query around them.
pub fn Dialect.check_column_names(self, query: Query) {
  for item in naming_items(query.body) {
    output = nameless(item) else continue
    @refuse(
      item.entry.span.start,
      "this {output.kind} would name a column differently than in PostgreSQL. "
        + "Give it an alias with AS",
    )
  }
}

// 4. `ORDER BY x` beside a nameless output that PostgreSQL would call x, and so would sort by.
pub fn Dialect.check_sort_key(self, body: Body, key: Expression) {
  :column(none, name) = key.form else return
  for item in naming_items(body) {
    output = nameless(item) else continue
    if output.name_in_postgres != name.text { continue }
    (column, kind) = (spell(name.text), output.kind)
    @refuse(
      key.span.start,
      "ORDER BY {column} could mean the column or its {kind}. Give the {kind} an alias with "
        + "AS, and order by that alias for PostgreSQL's meaning, or by {column} for the column",
    )
  }
}

// 5. An IN whose list is just one subquery, as in `IN ((SELECT ...))`.
pub fn Dialect.check_in_list(self, list: [Expression], is_negated: Bool) {
  [only] = list else return
  if only.form is not :subquery(:scalar, _, _) { return }
  (test, operator) = if is_negated { ("NOT IN", "<>") } else { ("IN", "=") }
  @refuse(
    only.span.start,
    "this would be a list of one value, unlike in PostgreSQL. Write {test} (SELECT ...) for the "
      + "subquery's rows, or {operator} (SELECT ...) for its one value",
  )
}

// 6. A `--` comment with more text after a carriage return that has no line feed.
pub fn Dialect.check_line_comment(self, comment: Str, at: Int) {
  if not comment.trim_end().has('\r') { return }
  @refuse(
    at,
    "this comment goes on after a carriage return, where PostgreSQL would end it. "
      + "Put a line feed after the carriage return",
  )
}
