// Keeps the names and the order of each select's outputs, so that a change goes no further.
part of respell

// A name in GROUP BY could now mean a column, but a number can't.
fn Rewriter.key_edits(self, block: Int) -> List<Edit> {
  site = @outline.blocks[block]
  site.keys
    .filter(
      key => @style.qualifies and key.is_name and @new_names.has(site.columns[key.position].name)
    )
    .map(key => replacement(key.span, "{key.position + 1}"))
}

fn Rewriter.item_edits(self, block: Int, select: Select, item: ItemSite) -> List<Edit> {
  names_matter = @named_blocks.has(block) or not @outline.blocks[block].keys.is_empty()
  match item.form {
    :value(value) => if names_matter { @alias_edits(item, value) } else { [] }
    :wildcard(qualifier) => {
      is_renamed =
        item.fields.any(field => field.term is :slot(slot) and @name_of(slot) != field.name)
      if (names_matter and is_renamed) or (qualifier is none and @spells_joins_of(select)) {
        is_bare = qualifier is none and select.joins.size == 1
        list = item.fields.map(field => @spelled_item(field.term, field.name, is_bare))
        return [replacement(item.entry.span, list.join(", "))]
      }

      if qualifier is some(alias) { @qualifier_edits(alias, item.fields[0].term) } else { [] }
    }
  }
}

fn Rewriter.spelled_item(self, term: Term, name: Str, is_bare: Bool) -> Text {
  :slot(slot) = term else return "{@spelled(term)} AS {spell(name)}"
  column = if is_bare { spell(@name_of(slot)) } else { @spelled(term) }
  if @name_of(slot) == name { column } else { "{column} AS {spell(name)}" }
}

// Adds the alias that keeps an output's name, or takes off one that the change makes needless.
fn Rewriter.alias_edits(self, item: ItemSite, value: ValueSite) -> List<Edit> {
  field = item.fields[0]
  column = value.column else return []
  own_name: Text? = if field.term is :slot(slot) {
    @name_of(slot)
  } else if @needs_qualifier(column.text) {
    none
  } else {
    column.text
  }

  if own_name == column.text { return [] }
  alias = value.alias else {
    return if own_name == field.name {
      []
    } else {
      [insertion(value.end, " AS {spell(field.name)}")]
    }
  }

  has_comment = not (@sql[value.end..alias.span.start].trim().lower_ascii() is "" | "as")
  if own_name != field.name or has_comment { return [] }
  [replacement(tokens.Span { start: value.end, end: alias.span.end }, "")]
}
