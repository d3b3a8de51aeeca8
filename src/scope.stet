// The names that a FROM clause brings into view, and what each of them means.
import ./plan { Term }
import ./refusal { refuse_at }
import ./syntax { JoinKind, Name }
import ./tokens { spell }
import ./values { Column, Type, common_type }

pub data Field { name: Text, kind: Type, term: Term }

pub fn Field.column(self) -> Column { Column { name: @name, kind: @kind } }

// `fields` are what `*` and bare names see. There the two sides of a USING count as one.
pub type Scope { tables: Map<Text, List<Field>> = Map(), pub readonly fields: List<Field> = [] }

pub fn Scope.new() -> Scope { Scope {} }

pub fn Scope.has_tables(self) -> Bool { not @tables.is_empty() }

pub fn Scope.table(self, alias: Str) -> read List<Field>? { @tables.get(alias) }

// Returns `alias.column` for a message, if the term is a column of a table in this scope.
pub fn Scope.describe(self, term: Term) -> Text? {
  for alias, fields in @tables {
    field = fields.first_where(each => each.term == term) else continue
    return "{spell(alias)}.{spell(field.name)}"
  }

  none
}

pub fn find_field(fields: [Field], name: Name) -> Field? {
  at = try fields.find_where(field => field.name == name.text)
  if fields[at + 1..].any(field => field.name == name.text) {
    fail refuse_at(name.span.start, "{spell(name.text)} could mean more than one column")
  }

  fields[at]
}

// Adds a table that's joined on the `shared` names, and returns the pair that each one compares.
pub fn Scope.join(
  edit self,
  alias: Name,
  take fields: List<Field>,
  kind: JoinKind,
  shared: [Name],
) -> List<(Term, Term)> {
  if @tables.has(alias.text) {
    fail refuse_at(alias.span.start, "two tables here are called {spell(alias.text)}")
  }

  var pairs = List<(Term, Term)>(), merged = List<Field>()
  for name in shared {
    problem = refuse_at(
      name.span.start,
      "can't join on {spell(name.text)}: it has to be listed "
        + "once, and be a column of both sides, with one type",
    )
    left = find_field(@fields, name) else fail problem
    right = find_field(fields, name) else fail problem
    both = common_type(left.kind, right.kind) else fail problem
    if merged.any(field => field.name == name.text) { fail problem }
    pairs.push((left.term, right.term))
    merged.push(match kind {
      :inner | :left => left
      :right => right
      :full => Field { ..left, kind: both, term: :apply(:coalesce, [left.term, right.term]) }
    })
  }

  others = (@fields + fields).filter(field => not shared.any(name => name.text == field.name))
  @fields = merged + others
  @tables[alias.text] = fields
  pairs
}
