// Which way an operand has to move, for the result of an operator to move a given way.
import ./values { Operator, Value }

// A condition rises when it goes from false to true.
pub type Trend = rises | falls | changes

pub table Trend.reversed(self) -> Trend {
  :rises   => :falls
  :falls   => :rises
  :changes => :changes
}

pub fn Trend.is_seen(self, before: Value, after: Value) -> Bool {
  match self {
    :rises => not after.is_at_most(before)
    :falls => not before.is_at_most(after)
    :changes => before != after
  }
}

// For the result to follow this trend, the left operand has to follow the first of these, or the
// right operand the second.
pub fn Trend.of_operands(self, operator: Operator) -> (Trend, Trend) {
  match operator {
    :either | :both | :plus => (self, self)
    :at_least | :greater | :minus => (self, @reversed())
    :at_most | :less => (@reversed(), self)
    :equal | :unequal => (:changes, :changes)
  }
}
