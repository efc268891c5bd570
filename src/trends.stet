// Which way an operand has to move, for the result of an operator to move a given way.
import ./meaning { Answer, applied, at_most, equal_when_exact, exact }
import ./values { Operator, Value }

// A condition rises when it goes from false to true.
pub type Trend = rises | falls | changes

pub table Trend.reversed(self) -> Trend {
  :rises   => :falls
  :falls   => :rises
  :changes => :changes
}

pub spec fn follows(trend: Trend, before: Answer, after: Answer) -> Bool {
  match trend {
    :rises => not at_most(after, before)
    :falls => not at_most(before, after)
    :changes => before != after
  }
}

pub fn Trend.is_seen(self, before: Value, after: Value) -> Bool {
  claim result == follows(self, exact(before), exact(after)) by { equal_when_exact(before, after) }

  match self {
    :rises => not after.is_at_most(before)
    :falls => not before.is_at_most(after)
    :changes => before != after
  }
}

// For the result to follow this trend, the left operand has to follow the first of these, or the
// right operand the second.
pub fn Trend.of_operands(self, operator: Operator) -> (Trend, Trend) {
  match operator {
    :either | :both | :plus => (self, self)
    :at_least | :greater | :minus => (self, @reversed())
    :at_most | :less => (@reversed(), self)
    :equal | :unequal => (:changes, :changes)
  }
}

// Each pair is an operand's answer before and after.
pub proof fn result_follows_an_operand(
  trend: Trend,
  operator: Operator,
  left: (Answer, Answer),
  right: (Answer, Answer),
) {
  claim if follows(trend, applied(operator, left.0, right.0), applied(operator, left.1, right.1)) {
    follows(trend.of_operands(operator).0, left.0, left.1)
      or follows(trend.of_operands(operator).1, right.0, right.1)
  }
}
