// Puts the engine's answers into words.
import ./batches { Changes }

// Counts a batch's net changes.
pub fn summary(changes: Changes) -> Text {
  var inserted = 0, updated = 0, deleted = 0
  for _, of_table in changes {
    for change in of_table {
      if change.before is none {
        inserted += 1
      } else if change.after is none {
        deleted += 1
      } else {
        updated += 1
      }
    }
  }

  var parts = List<Text>()
  if inserted > 0 { parts.push("{inserted} inserted") }
  if updated > 0 { parts.push("{updated} updated") }
  if deleted > 0 { parts.push("{deleted} deleted") }
  if parts.is_empty() { "no changes" } else { parts.join(", ") }
}
