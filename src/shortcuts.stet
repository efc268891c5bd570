// A check's join runs no subquery, so it can lead to a flood of suspects that the rule lets off by
// just one of their rows. This works out which of the rule's tests can be made sooner.
import ./queries { Expr, Plan, Query, Source, Step }

// The parts of a rule's condition that read only these of its slots. If their rows fail one after
// the batch, then no violation has those rows.
pub data Gate { slots: List<Size>, tests: List<Expr> }

// What can be told of a step's row, whichever route has led to it. There's a plan for each of the
// step's lookups. That has the tests that read no earlier row, and then the later steps that only
// look up a key from this one. The gate is on the rows of those plans.
pub data Sieve { plans: List<Plan>, gate: Gate }

// For a step that may find many rows: a gate on the rows before it, and a sieve for its own.
pub data Shortcut { gate: Gate, sieve: Sieve }

// The plan begins with a row of `start`. There's an answer for each of its steps.
pub fn of_plan(rule: Query, start: Source, plan: Plan) -> List<Shortcut?> {
  // A row that's found by a constant key may be unrelated, so no subquery can be run on it yet.
  var related: List<Size> = [start.slot], shortcuts = List<Shortcut?>()
  for at, step in plan.steps {
    if is_by_key(step) {
      shortcuts.push(none)
      if leads_from(related, step) { related.push(step.source.slot) }
    } else {
      sieve = sieve_for(rule, step, plan.steps[at + 1..])
      shortcuts.push(Shortcut { gate: gate_on(rule, related), sieve })
      related.push(step.source.slot)
    }
  }

  shortcuts
}

fn is_by_key(step: Step) -> Bool {
  step.lookups.all(lookup => lookup.columns == step.source.schema.key)
}

fn leads_from(slots: [Size], step: Step) -> Bool {
  step.lookups.all(lookup => lookup.key.any(expr => expr.cells().any(cell => slots.has(cell.slot))))
}

fn reads_only(slots: [Size], expr: Expr) -> Bool { expr.cells().all(cell => slots.has(cell.slot)) }

fn gate_on(rule: Query, slots: [Size]) -> Gate {
  Gate {
    slots: slots.filter(slot => slot < rule.end_slot()),
    tests: rule.condition.conjuncts().filter(test => reads_only(slots, test)),
  }
}

fn sieve_for(rule: Query, step: Step, later: [Step]) -> Sieve {
  var own: List<Size> = [step.source.slot], followers = List<Step>()
  for next in later {
    if is_by_key(next) and leads_from(own, next) and next.keys().all(key => reads_only(own, key)) {
      own.push(next.source.slot)
      followers.push(Step { ..next, tests: next.tests.filter(test => reads_only(own, test)) })
    }
  }

  tests = step.tests.filter(test => reads_only(own, test))
  plans = step.lookups.map(lookup => {
    Plan { tests: [], steps: [Step { source: step.source, lookups: [lookup], tests }] + followers }
  })

  Sieve { plans, gate: gate_on(rule, own) }
}
