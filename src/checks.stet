// A check leads from the rows that fired a trigger to suspects, which are the only matches that the
// rule could have gained by them.
//
// It's one join, of the tables of the trigger's query and of every query around that, and it runs
// on the trigger's side of the batch. The join may miss a suspect whose outer rows were changed by
// the same batch. But then one of those has fired a trigger too, and the outermost one finds it.
import ./batches { Changes }
import ./conditions { Slots, both, implied, implied_through_joins }
import ./planner
import ./queries { Plan, Query, Source, always, impossible }
import ./search { Match, Search, prepare }
import ./tables { Row, Table, project }
import ./triggers { Trigger, sets_off }
import ./values { Value }

pub type Check {
  pub readonly trigger: Trigger,
  pub readonly plan: Plan,
  // Changed rows that agree in these columns have the same suspects.
  deciding_columns: List<Int>,
}

pub fn of_rule(rule: Frozen<Query>) -> List<Check> {
  triggers.of_rule(rule)
    .map(of_trigger)
    .filter(check => not check.trigger.filter.conjuncts().has(impossible))
}

fn of_trigger(trigger: Trigger) -> Check {
  var sources = List<Source>(), condition = always
  for query in trigger.path {
    sources.extend(query.sources)
    condition =
      both(condition, implied(query.condition, true, Slots { first: 0, end: sources.size }))
  }

  start = sources.remove(trigger.source.slot)
  is_in_suspects = trigger.path.size == 1
  deciding_columns = if is_in_suspects {
    start.schema.key
  } else {
    condition.cells().filter(cell => cell.slot == start.slot).map(cell => Int(cell.position))
  }

  // A row that the join would turn away, whatever the tables hold, needn't start it.
  var narrowed = trigger
  for part in implied_through_joins(condition, start.slot).conjuncts() {
    if not narrowed.filter.conjuncts().has(part) { narrowed.filter = both(narrowed.filter, part) }
  }

  Check { trigger: narrowed, plan: planner.plan(sources, condition), deciding_columns }
}

// No change fires any of these checks.
pub spec fn is_skipped(checks: [Check], changes: Changes) -> Bool {
  every check in checks { not check.is_fired(changes) }
}

pub spec fn Check.is_fired(self, changes: Changes) -> Bool {
  changes.get(@trigger.source.table) is some(of_table)
    and any change in of_table { sets_off(change, @trigger) }
}

// Returns the changed rows that fire the check's trigger, as they are on its side of the batch.
pub fn Check.starts(self, changes: Changes) -> List<Row> {
  claim result.is_empty() == not @is_fired(changes)

  of_table = changes.get(@trigger.source.table) else return []
  of_table.filter_map(change => if @trigger.fires(change) {
    change.row(@trigger.side)
  } else {
    none
  })
}

// Returns how many rows it read. The tables have to be on the trigger's side of the batch.
pub fn Check.add_suspects(
  self,
  edit tables: List<Table>,
  starts: [Row],
  edit suspects: Set<Match>,
) -> Int {
  prepare(edit tables, @plan)
  rule = @trigger.path[0]
  var finder = Search(tables), tried = Set<List<Value>>()
  for row in starts {
    if not tried.put(project(row, @deciding_columns)) { continue }

    finder.fill(@trigger.source.slot, row)
    finder.for_each(@plan, (edit found) => _ = suspects.put(found.current(rule)))
  }

  finder.rows_read
}
