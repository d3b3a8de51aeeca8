// Resolves ORDER BY.
part of resolve

// A block, and how to sort it. Its columns after the first `width` are only there to sort by.
data Sorted { block: Int, keys: List<SortKey>, width: Int }

// A bare name means an output if there is one, and otherwise a column of the FROM, which is the
// opposite of GROUP BY. A key that isn't among the outputs is added to them.
fn Resolver.sort_keys(
  edit self,
  order: [syntax.SortKey],
  edit outputs: List<Field>,
  edit sites: List<OutputKey>,
) -> List<SortKey> {
  width = outputs.size
  var keys = List<SortKey>()
  for written in order {
    var column = output_key(written.key, outputs[..width], edit sites)
    if column is none {
      (term, kind) = @term(written.key)
      column = outputs.find_where(output => output.term == term)
      if column is none { outputs.push(Field { name: no_name, kind, term }) }
    }

    keys.push(SortKey { column: column else outputs.size - 1, direction: written.direction })
  }

  keys
}

// After a set operation or parentheses, only the outputs are left to sort by.
fn Resolver.sort_by_outputs(edit self, block: Int, order: [syntax.SortKey]) -> Sorted {
  var outputs = List<Field>(), keys = List<SortKey>()
  for at, column in @columns(block) {
    // The term only has to tell this output from another that has its name.
    outputs.push(Field { name: column.name, kind: column.kind, term: :constant(:integer(at)) })
  }

  for written in order {
    column = output_key(written.key, outputs, edit @outline.blocks[block].keys)
      else fail refuse_at(written.key.span.start, "this ORDER BY needs an output's name or number")
    keys.push(SortKey { column, direction: written.direction })
  }

  Sorted { block, keys, width: outputs.size }
}
