// What an output with no alias is called, here and in PostgreSQL.
//
// Both name a column or a call after itself. They differ on a CAST, a CASE and a `(SELECT ...)`,
// which are nameless here. PostgreSQL names those after something inside them.
import ./syntax { Body, Expression, Item }

pub const no_name = "?column?"

pub fn default_name(value: Expression) -> Text { own_name(value) else no_name }

fn own_name(value: Expression) -> Str? {
  match value.form {
    :column(_, name) => name.text
    :apply(operator, _) if operator.is_function => operator.label
    :aggregate(aggregate, _, _) => aggregate.name
    else => none
  }
}

// `kind` is what a message calls the output. `name_in_postgres` is none if PostgreSQL would take
// that from a `*`, or make it up.
pub data Nameless { kind: Str, name_in_postgres: Str? }

// Describes the item, if it's one that only an alias can name here.
pub fn nameless(item: Item) -> Nameless? {
  :value(value, none) = item.form else return none
  as_nameless(value)
}

// In PostgreSQL, a name passes out through a CAST, the ELSE of a CASE, and a subquery's output.
fn as_nameless(value: Expression) -> Nameless? {
  match value.form {
    :apply(:to_integer | :to_text | :to_boolean, operands) => Nameless {
      kind: "CAST",
      name_in_postgres: passed_out(operands[0]),
    }
    :apply(:case_when | :case_of, operands) => Nameless {
      kind: "CASE",
      name_in_postgres: passed_out(operands[operands.size - 1]),
    }
    :subquery(:scalar, query, _) => {
      name_in_postgres: Str? = match naming_items(query.body)[0].form {
        :value(_, some(alias)) => alias.text
        :value(inner, none) => passed_out(inner)
        :wildcard(_) => none
      }

      Nameless { kind: "subquery", name_in_postgres }
    }
    else => none
  }
}

fn passed_out(value: Expression) -> Str? {
  own_name(value) else as_nameless(value)?.name_in_postgres
}

// The items of the select that names the outputs.
pub fn naming_items(body: Body) -> [Item] {
  match body.form {
    :select(select) => select.items
    :nested(query) => naming_items(query.body)
    :combine(first, _) => naming_items(first.value)
  }
}
