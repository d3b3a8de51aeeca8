// SQL as it was written, before any name has been resolved.
import ./operators { Aggregate, Operator }
import ./tokens { Span }
import ./values { Value }

pub data Name { text: Text, span: Span }

pub data Expression { form: Form, span: Span }

pub type Form =
  | literal(Value)
  | column(qualifier: Name?, name: Name)
  | apply(Operator, List<Expression>)
  | aggregate(Aggregate, is_distinct: Bool, List<Expression>)
