// The values that columns hold, and the operators that combine them.
import big { Integer }
import bytes { Bytes }
import ./meaning { applied, equal_when_exact, exact }

pub type Kind = int | text | bool

// A column holds 64 bits, but arithmetic has no limit. So a rule has an exact answer on any data,
// whichever of its parts a check evaluates. Only nested sums get as far as `huge`.
pub type Value = int(i128) | text(Text) | bool(Bool) | huge(Frozen<Huge>)

// A number has only one form, so that `==` compares values.
pub data Huge { number: Integer } where number.to_i128() is none

pub Value is Bytes

// A value is shown as the literal that a script would write for it.
pub Value is Shown {
  fn text(self) -> Text {
    match self {
      :int(number) => "{number}"
      :text(text) => "'{text.replace("'", "''")}'"
      :bool(truth) => "{truth}"
      :huge(huge) => "{huge.number}"
    }
  }
}

pub fn tuple_text(values: [Value]) -> Text { "({values.map(value => "{value}").join(", ")})" }

pub fn Value.kind(self) -> Kind {
  match self {
    :int(_) | :huge(_) => :int
    :text(_) => :text
    :bool(_) => :bool
  }
}

pub fn Value.is_true(self) -> Bool { self is :bool(true) }

fn Value.number(self) -> Integer {
  match self {
    :int(number) => Integer.from_i128(number)
    :huge(huge) => huge.number
    :text(_) | :bool(_) => panic("arithmetic is only compiled for ints")
  }
}

fn of_number(take number: Integer) -> Value {
  if number.to_i128() is some(small) { :int(small) } else { :huge(Frozen.of(Huge { number })) }
}

pub fn Value.plus(self, other: Value) -> Value {
  if self is :int(a) and other is :int(b) and a.checked_add(b) is some(sum) { return :int(sum) }
  of_number(@number().add(other.number()))
}

fn Value.minus(self, other: Value) -> Value {
  if self is :int(a) and other is :int(b) and a.checked_sub(b) is some(rest) { return :int(rest) }
  of_number(@number().sub(other.number()))
}

// Values of different kinds are in no order.
pub fn Value.is_at_most(self, other: Value) -> Bool {
  match self {
    :int(a) if other is :int(b) => a <= b
    :int(_) | :huge(_) => other.kind() == :int and @number().compare(other.number()) <= 0
    :text(a) => other is :text(b) and a <= b
    :bool(a) => other is :bool(b) and (b or not a)
  }
}

// An operator with a higher precedence binds more tightly. The parser tries them in this order, so
// `<=` has to come before `<`.
pub table Operator | symbol: Str | precedence: Int {
  either           | "or"        | 1
  both             | "and"       | 2
  equal            | "="         | 4
  unequal          | "<>"        | 4
  at_most          | "<="        | 4
  at_least         | ">="        | 4
  less             | "<"         | 4
  greater          | ">"         | 4
  plus             | "+"         | 5
  minus            | "-"         | 5
}

pub const not_precedence = 3

// Returns the comparison that holds just when this one doesn't.
pub table Operator.opposite(self) -> Operator? {
  :equal                              => :unequal
  :unequal                            => :equal
  :at_most                            => :greater
  :greater                            => :at_most
  :at_least                           => :less
  :less                               => :at_least
  :either or :both or :plus or :minus => none
}

// Returns the comparison that says the same with its operands swapped.
pub table Operator.mirror(self) -> Operator? {
  :equal                              => :equal
  :unequal                            => :unequal
  :at_most                            => :at_least
  :at_least                           => :at_most
  :less                               => :greater
  :greater                            => :less
  :either or :both or :plus or :minus => none
}

// Returns none if the operator can't take operands of these kinds.
pub fn Operator.result_kind(self, left: Kind, right: Kind) -> Kind? {
  if left != right { return none }
  match self {
    :either | :both => if left == :bool { :bool } else { none }
    :plus | :minus => if left == :int { :int } else { none }
    :equal | :unequal | :at_most | :at_least | :less | :greater => :bool
  }
}

pub fn Operator.apply(self, left: Value, right: Value) -> Value {
  claim exact(result) == applied(self, exact(left), exact(right)) by {
    equal_when_exact(left, right)
  }

  match self {
    :either => :bool(left.is_true() or right.is_true())
    :both => :bool(left.is_true() and right.is_true())
    :equal => :bool(left == right)
    :unequal => :bool(left != right)
    :at_most => :bool(left.is_at_most(right))
    :at_least => :bool(right.is_at_most(left))
    :less => :bool(not right.is_at_most(left))
    :greater => :bool(not left.is_at_most(right))
    :plus => left.plus(right)
    :minus => left.minus(right)
  }
}
