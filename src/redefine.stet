// Changes a relation's columns, without letting the change leak into the views that read it.
import ./plan { Id }
import ./refusal { refuse }
import ./rename { with_readers_following }
import ./resolve { Heading }
import ./schema { Definition, Schema }
import ./values { Column }

// No view gains the column, so each wildcard over the table is spelled out.
pub fn add_column(schema: Schema, id: Id, column: Column) -> Schema {
  table = schema.get(id)
  if not table.is_table() {
    fail refuse("to add a column to a view, use CREATE OR REPLACE")
  }

  table.check_free(column.name)
  columns = table.columns + [column]
  heading = Heading { id, columns, slots: List.filled_by(columns.size, at => at) }
  Schema(
    with_readers_following(
      schema,
      Definition { ..table.definition, form: :table(columns) },
      heading,
    )
  )
}
