// A slow model of which columns follow a rename. It goes by the SQL as written, and not by a plan.
import ./parse_query { parse }
import ./schema { Schema }
import ./syntax { Body, Query, Select }

// A column's name, and whether it passes on one that's renamed.
data Seen { name: Text, follows: Bool = false }

type Tables = Map<Text, List<Seen>>

// The names of the views whose `column` follows that of `start`.
pub fn followers(schema: Schema, start: Str, column: Str, new_name: Str) -> List<Text> {
  var tables = Tables(), found = List<Text>()
  for _, relation in schema.relations {
    names = relation.columns.map(each => each.name)
    follows = relation.sql() is some(sql)
      and names.all(name => name != new_name)
      and of_query(parse(sql, :lenient), tables).any(seen => seen.follows)
    if follows { found.push(relation.label()) }
    is_renamed = follows or relation.label() == start
    tables[relation.label()] =
      names.map(name => Seen { name, follows: is_renamed and name == column })
  }

  found
}

fn of_query(query: Query, take tables: Tables) -> List<Seen> {
  if query.common is some(clause) {
    for common in clause.tables {
      tables[common.name.text] = of_query(common.query.value, copy tables)
    }
  }

  of_body(query.body, tables)
}

fn of_body(body: Body, tables: Tables) -> List<Seen> {
  match body.form {
    :select(select) => of_select(select.value, tables)
    :nested(query) => of_query(query.value, tables)
    :combine(first, _) => of_body(first.value, tables)
  }
}

fn of_select(select: Select, tables: Tables) -> List<Seen> {
  var bare = List<Seen>(), scope = Tables()
  for join in select.joins {
    (name, right): (Text, List<Seen>) = match join.origin {
      :named(table) => (table.text, tables.get(table.text) else panic("the view resolved"))
      :derived(query) => ("", of_query(query.value, copy tables))
    }

    shared: List<Text> = match join.condition {
      :using(names, _) => names.map(each => each.text)
      :natural(_) =>
        bare.map(seen => seen.name).filter(each => right.any(seen => seen.name == each))
      :always | :on(_) => []
    }

    merged = shared.map(each => Seen {
      name: each,
      follows: join.kind != :full and passes(if join.kind == :right { right } else { bare }, each),
    })

    bare = merged + (bare + right).filter(seen => not shared.has(seen.name))
    scope[join.alias?.text else name] = right
  }

  scope[""] = bare
  select.items.flat_map(item => of_item(item.form, scope))
}

fn of_item(item: syntax.ItemForm, scope: Tables) -> List<Seen> {
  match item {
    :wildcard(qualifier) => under(scope, qualifier)
    :value(value, alias) => {
      own = match value.form {
        :column(qualifier, column) => Seen {
          name: column.text,
          follows: passes(under(scope, qualifier), column.text),
        }
        :apply(operator, _) if operator.is_function => Seen { name: operator.label }
        :aggregate(aggregate, _, _) => Seen { name: aggregate.name }
        else => Seen { name: "?column?" }
      }

      [if alias is some(name) and name.text != own.name { Seen { name: name.text } } else { own }]
    }
  }
}

fn under(scope: Tables, qualifier: syntax.Name?) -> List<Seen> {
  scope.get(qualifier?.text else "") else panic("the view resolved")
}

fn passes(columns: [Seen], name: Str) -> Bool { columns.has(Seen { name, follows: true }) }
