// A check's join goes through the tables of subqueries, but only the rule's own rows are wanted
// from it. So many routes through the join can end at the same suspects, and one of them is enough.
// This works out where routes can merge, as a rule is compiled.
import ./queries { Cell, Plan, Query, Source, Step }

pub data Place { slot: Size, position: Int }

// For each step of a plan, the places that decide which suspects a route can go on to find from
// there. It's none where that needn't be asked, since no two routes have just come to agree.
pub type Merges = List<List<Place>?>

// The plan begins with a row of `start`, and fills the rest of the rule's slots, among others.
pub fn of_plan(rule: Query, start: Source, plan: Plan) -> Merges {
  steps = [Step { source: start, lookups: [], tests: plan.tests }] + plan.steps
  List.filled_by(plan.steps.size, at => {
    if may_merge(rule, steps[at]) { deciding(rule, steps[..=at], steps[at + 1..]) } else { none }
  })
}

// Routes can come to agree at a step that finds or uses up a subquery's row. A column that's only
// copied into the lookup of one of the rule's rows lives on in that row.
fn may_merge(rule: Query, step: Step) -> Bool {
  used = step.tests + step.keys().filter(expr => expr is not :cell(_))
  step.source.slot >= rule.end_slot()
    or used.any(expr => expr.cells().any(cell => cell.slot >= rule.end_slot()))
}

// Returns the keys of the rule's rows that have been found, and what's yet to be read of the
// others.
fn deciding(rule: Query, done: [Step], left: [Step]) -> List<Place> {
  unread: List<Cell> =
    left.flat_map(step => (step.keys() + step.tests).flat_map(expr => expr.cells()))
  done.flat_map(step => {
    slot = step.source.slot
    if slot < rule.end_slot() {
      step.source.schema.key.map(position => Place { slot, position })
    } else {
      unread.filter(cell => cell.slot == slot).map(cell => Place { slot, position: cell.position })
    }
  })
}
