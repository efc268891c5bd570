// Puts the engine's answers into words.
import ./batches { Changes, DuplicateKey }
import ./evidence { Evidence }
import ./inspection { Work }
import ./rules { Breach }
import ./syntax { Revision }
import ./tables { Row, Schema, project }
import ./values { tuple_text }

// Counts a batch's net changes.
pub fn summary(changes: Changes) -> Text {
  var inserted = 0, updated = 0, deleted = 0
  for _, of_table in changes {
    for change in of_table {
      if change.before is none {
        inserted += 1
      } else if change.after is none {
        deleted += 1
      } else {
        updated += 1
      }
    }
  }

  var parts = List<Text>()
  if inserted > 0 { parts.push("{inserted} inserted") }
  if updated > 0 { parts.push("{updated} updated") }
  if deleted > 0 { parts.push("{deleted} deleted") }
  if parts.is_empty() { "no changes" } else { parts.join(", ") }
}

pub fn revision_line(revision: Revision) -> Text {
  match revision {
    :create_table(definition) => "created table {definition.name.text}"
    :alter_table(name, _) => "altered table {name.text}"
    :drop_table(name) => "dropped table {name.text}"
    :create_rule(definition) => "created rule {definition.name.text}"
    :drop_rule(name) => "dropped rule {name.text}"
  }
}

pub fn work_line(work: Work) -> Text {
  if work.is_full_run { return "checked {work.rule} in full" }
  if work.firings == 0 { return "skipped {work.rule}" }

  firings = work.firings.with_noun("trigger", "triggers")
  suspects = work.suspects.with_noun("suspect", "suspects")
  "checked {work.rule}: {firings}, {suspects}, {work.rows_read.with_noun("row", "rows")} read"
}

pub fn breach_lines(breach: Breach) -> List<Text> {
  violations = breach.evidence.count.with_noun("violation", "violations")
  ["rejected: {breach.rule} has {hedge(breach.evidence)}{violations}"]
    + evidence_lines(breach.evidence)
}

pub fn duplicate_lines(duplicate: DuplicateKey) -> List<Text> {
  schema = duplicate.schema
  key = tuple_text(project(duplicate.repeat, schema.key))
  ["rejected: two rows of {schema.name} would have the key {key}"]
    + [duplicate.holder, duplicate.repeat].map(
      row => "  - {schema.name} {fields_text(schema, row)}"
    )
}

fn hedge(evidence: Evidence) -> Text {
  if evidence.may_have_more() { "at least " } else { "" }
}

// Returns an indented list with an item for each match.
fn evidence_lines(evidence: Evidence) -> List<Text> {
  var lines = List<Text>()
  for witness in evidence.witnesses {
    var item = List<Text>()
    for at, source in evidence.sources {
      item.push("{source} {fields_text(source.schema, witness.rows[at])}")
    }

    for finding in witness.findings {
      item.push("{finding.query.value} is {finding.value}")
      item.append(evidence_lines(finding.evidence))
    }

    for at, line in item {
      lines.push(if at == 0 { "  - {line}" } else { "    {line}" })
    }
  }

  left_out = evidence.count - evidence.witnesses.size
  if left_out > 0 { lines.push("  - and {hedge(evidence)}{left_out} more") }
  lines
}

fn fields_text(schema: Schema, row: Row) -> Text {
  var fields = List<Text>()
  for at, column in schema.columns { fields.push("{column.name} = {row[at]}") }
  "({fields.join(", ")})"
}
