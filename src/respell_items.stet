// Keeps the order of each select's outputs, and each name that isn't meant to change.
part of respell

// A name in GROUP BY could now mean a column, but a number can't.
fn Rewriter.key_edits(self, block: Int) -> List<Edit> {
  var all = List<Edit>()
  site = @outline.blocks[block]
  for key in site.keys {
    name = @output_name(block, key.position)
    if not key.is_name or not @new_names.has(name) { continue }
    if @style.qualifies and not @spared.has(:name(key.span.start)) {
      all.push(replacement(key.span, "{key.position + 1}"))
    } else if name != site.columns[key.position].name {
      all.push(replacement(key.span, spell(name)))
    }
  }

  all
}

fn Rewriter.item_edits(self, block: Int, select: Select, item: ItemSite) -> List<Edit> {
  names_matter = @named_blocks.has(block)
  outputs = List.filled_by(item.fields.size, at => {
    Field { ..item.fields[at], name: @output_name(block, item.first + at) }
  })

  match item.form {
    :value(value) => if names_matter {
      @alias_edits(value, item.fields[0], outputs[0].name)
    } else {
      []
    }
    :wildcard(qualifier) => {
      implied = item.fields.map(field => @term_name(field.term, field.name))
      if (names_matter and implied != outputs.map(output => output.name))
          or (qualifier is none and @spells_joins_of(select))
          or @covers_new_layout(select, qualifier?.text) {
        is_bare = qualifier is none and select.joins.size == 1
        list = outputs.map(output => spelled_item(self, output.term, output.name, is_bare))
        return [replacement(item.entry.span, list.join(", "))]
      }

      if qualifier is some(alias) { @qualifier_edits(alias, item.fields[0].term) } else { [] }
    }
  }
}

// Whether a wildcard would now bring in more columns, or the same ones in another order.
fn Rewriter.covers_new_layout(self, select: Select, qualifier: Str?) -> Bool {
  select.joins.any(join => {
    @new_heading(join.source) is some(heading)
      and heading.slots is not none
      and (qualifier is none or qualifier == @outline.tables[join.source].known_as)
  })
}

// Adds the alias that gives an output its name, or takes off one that the change makes needless.
fn Rewriter.alias_edits(self, value: ValueSite, was: Field, name: Str) -> List<Edit> {
  implied = value.column.map(column => @implied_name(column, was.term))
  if name == was.name and implied == value.column?.text { return [] }
  alias = value.alias else {
    return if implied == name { [] } else { [insertion(value.end, " AS {spell(name)}")] }
  }

  between = @sql[value.end..alias.span.start].trim().lower_ascii()
  has_comment = not (between is "" | "as")
  if implied == name and not has_comment {
    return [replacement(tokens.Span { start: value.end, end: alias.span.end }, "")]
  }

  needs_quotes = name != alias.text and between != "as" and null_test(name) is not none
  if needs_quotes { [replacement(alias.span, "\"{name}\"")] } else { renaming(alias, name) }
}

// The name that an item which is just a column will have, if it has no alias.
fn Rewriter.implied_name(self, written: syntax.Name, term: Term) -> Text {
  if term is not :slot(_) and @needs_qualifier(written, term) {
    operators.Operator.coalesce.label
  } else {
    @term_name(term, written.text)
  }
}
