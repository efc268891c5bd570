// A check leads from the rows that fired a trigger to suspects, which are the only matches that the
// rule could have gained by them.
//
// It's one join, of the tables of the trigger's query and of every query around that, and it runs
// on the trigger's side of the batch. The join may miss a suspect whose outer rows were changed by
// the same batch. But then one of those has fired a trigger too, and the outermost one finds it.
import ./batches { Changes }
import ./conditions {
  implied, implied_through_joins, is_within, needs_one_row, only_slot, slots_in_scope,
}
import ./meaning { Suspect, View, has_every_change }
import ./merges { Merges }
import ./planner
import ./queries { Expr, Plan, Query, Source, always }
import ./shortcuts { Shortcut }
import ./simplify { all_once, both }
import ./tables { Row }
import ./triggers { Trigger, joins_all, none_leads_to, sets_off }

pub type Check {
  pub readonly trigger: Trigger,
  pub readonly plan: Plan,
  pub readonly merges: Merges,
  pub readonly shortcuts: List<Shortcut?>,
}

// The view has a row that fires the check, and rows of the other tables that its plan finds from
// that.
pub spec fn Check.finds(self, view: View) -> Bool {
  @trigger.fires_in(view)
    and view.passes(@plan)
    and every step in @plan.steps { view.has_row(step.source) }
}

// Between them, the changed row and the plan give a row to each of the rule's tables.
spec fn Check.fills(self, rule: Query) -> Bool {
  every source in rule.sources {
    (source.slot == @trigger.source.slot) != @plan.steps.map(step => step.source).has(source)
  }
}

// On any database, each violation that a batch adds to the rule is found by one of the checks.
pub spec fn cover(checks: [Check], rule: Query) -> Bool {
  (every check in checks { check.fills(rule) }) and every suspect: Suspect {
    if suspect.newly_violates(rule) {
      any check in checks { check.leads_to(suspect) }
    }
  }
}

pub spec fn Check.leads_to(self, suspect: Suspect) -> Bool {
  any view: View { suspect.is_in(view) and @finds(view) }
}

pub fn of_rule(rule: Frozen<Query>) -> List<Check> {
  claim cover(result, rule)

  var checks = List<Check>()
  all = triggers.of_rule(rule)
  for at, trigger in all {
    invariant every suspect: Suspect {
      none_leads_to(suspect, all[..at]) or any check in checks { check.leads_to(suspect) }
    }

    check = of_trigger(trigger)
    if check.trigger.can_fire() { checks.push(check) }
  }

  checks
}

fn of_trigger(trigger: Trigger) -> Check {
  claim every query in trigger.path { result.fills(query) }
  claim every view: View {
    if trigger.fires_in(view) and joins_all(trigger.path, view) { result.finds(view) }
  }

  start = trigger.source
  (sources, condition) = join_of(trigger.path)
  plan = planner.plan(sources.filter(source => source.slot != start.slot), condition)
  Check {
    // A row that the join would turn away, whatever the tables hold, needn't start it.
    trigger: narrowed(trigger, implied_through_joins(condition, start.slot)),
    plan,
    merges: merges.of_plan(trigger.path[0], start, plan),
    shortcuts: shortcuts.of_plan(trigger.path[0], start, plan),
  }
}

// Returns the tables of these queries, and what their conditions say without running a subquery.
// The innermost come first, so that in a tie the plan finishes with a subquery before leaving it.
fn join_of(path: [Frozen<Query>]) -> (List<Source>, Expr) {
  claim every query in path {
    every source in query.sources { result.0.has(source) }
  }

  claim every view: View {
    if joins_all(path, view) { view.has_rows(result.0) and view.meets(result.1) }
  }

  var sources = List<Source>(), condition = always
  for query in path {
    sources = query.sources + sources
    condition = both(condition, implied(query.condition, true, slots_in_scope(query)))
  }

  (sources, condition)
}

// Adds a condition on the changed row to the trigger's filter.
fn narrowed(trigger: Trigger, condition: Expr) -> Trigger {
  proved require is_within(condition, only_slot(trigger.source.slot))
  claim result.source == trigger.source
  claim every view: View {
    if trigger.fires_in(view) and view.meets(condition) { result.fires_in(view) }
  } by {
    needs_one_row(condition, trigger.source.slot, view)
  }

  filter = all_once([trigger.filter] + condition.conjuncts(), test => copy test)
  Trigger { ..trigger, filter }
}

// No change fires any of these checks.
pub spec fn is_skipped(checks: [Check], changes: Changes) -> Bool {
  every check in checks { not check.is_fired(changes) }
}

pub spec fn Check.is_fired(self, changes: Changes) -> Bool {
  changes.get(@trigger.source.table) is some(of_table)
    and any change in of_table { sets_off(change, @trigger) }
}

// A batch that fires none of a rule's checks adds no violation of it.
pub proof fn skipping_is_safe(checks: [Check], rule: Query, changes: Changes, suspect: Suspect) {
  require cover(checks, rule), has_every_change(changes, suspect.history)
  claim if is_skipped(checks, changes) { not suspect.newly_violates(rule) }
}

// Returns the changed rows that fire the check's trigger, as they are on its side of the batch.
pub fn Check.starts(self, changes: Changes) -> List<Row> {
  claim result.is_empty() == not @is_fired(changes)
  claim every change in changes.get(@trigger.source.table) else [] {
    if sets_off(change, @trigger) { change.row(@trigger.side) is some(row) and result.has(row) }
  }

  of_table = changes.get(@trigger.source.table) else return []
  of_table.filter_map(change => if @trigger.fires(change) {
    change.row(@trigger.side)
  } else {
    none
  })
}
