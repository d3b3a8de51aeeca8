// What a cell can hold, and the types of columns.

pub type Value = null | integer(Int) | text(Text) | boolean(Bool)
pub type Row = List<Value>
pub type Rows = List<Row>

// `unknown` is the type of a bare NULL, which fits wherever another type is expected.
pub type Type = integer | text | boolean | unknown

pub data Column { name: Text, kind: Type }

pub fn Value.kind(self) -> Type {
  match self {
    :null => :unknown
    :integer(_) => :integer
    :text(_) => :text
    :boolean(_) => :boolean
  }
}

// Returns the type that holds the values of both, or none if they can't be mixed.
pub fn common_type(a: Type, b: Type) -> Type? {
  if a == :unknown { b } else if b == :unknown or a == b { a } else { none }
}

// Returns the value as a cast to text writes it, or none for NULL.
pub fn Value.as_text(self) -> Text? {
  match self {
    :null => none
    :integer(number) => "{number}"
    :text(text) => text
    :boolean(truth) => "{truth}"
  }
}

// Reads text as a value of this type, or returns none if it isn't one.
pub fn Type.read(self, text: Str) -> Value? {
  match self {
    :integer => Value.integer(try text.trim().to_int())
    :text => Value.text(text)
    :boolean => match text.trim().lower_ascii() {
      "true" | "t" | "1" => Value.boolean(true)
      "false" | "f" | "0" => Value.boolean(false)
      else => none
    }
    :unknown => none
  }
}

// Compares two values that have the same type and aren't NULL. Text is ordered by its bytes.
pub fn is_less(left: Value, right: Value) -> Bool {
  if left is :integer(a) and right is :integer(b) { return a < b }
  if left is :text(a) and right is :text(b) { return a < b }
  if left is :boolean(a) and right is :boolean(b) { return a < b }
  panic("the resolver only lets values of one type be compared")
}

test "text is read as each type" {
  expect Type.integer.read(" -12 ") == Value.integer(-12)
  expect Type.integer.read("9223372036854775808") is none
  expect Type.boolean.read("TRUE") == Value.boolean(true)
  expect Type.boolean.read("maybe") is none
}

test "a value's text reads back as that value" (value: Value) {
  if value.as_text() is some(text) { expect value.kind().read(text) == value }
}
