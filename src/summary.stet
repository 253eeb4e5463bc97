// Tells the user what was found. Holes are numbered from 1, for the least significant bit.
import ./alternatives { Finding }
import ./habits { Fault, Habits }
import ./recovery { Direction, Recovery }
import ./rows { Reader }
import ./slots { kept }

pub fn text(recovery: Recovery) -> Text {
  var lines: List<Text> = [
    "Direction: {describe_direction(recovery.direction)}",
    "Rows: {describe_rows(recovery)}",
    "Unreliable holes: {describe_holes(recovery)}",
    "Faults in the {recovery.habits.rows_checked.with_noun("row")} that could be checked:",
  ]
  for reader in Reader.all {
    lines.push("  {reader.name} reader: {describe_faults(recovery.habits, reader)}")
  }

  lines.push("Blocks: {describe_blocks(recovery)}")
  lines.append(details(recovery))
  lines.push(conclusion(recovery))
  lines.join("\n") + "\n"
}

fn describe_direction(direction: Direction) -> Text {
  found = match (direction.is_reversed(:first), direction.is_reversed(:second)) {
    (false, false) => "neither reading is reversed"
    (false, true) => "the second reading is reversed"
    (true, false) => "the first reading is reversed"
    (true, true) => "both readings are reversed"
  }

  if direction.is_confirmed {
    found
  } else {
    "{found} (assumed: the checksums don't show which end is the start)"
  }
}

fn describe_rows(recovery: Recovery) -> Text {
  aligned = recovery.pieces.flat_map(piece => piece.slots.map(slot => slot.row))
  (agreed, lone) = (aligned.count(row => row.is_agreed()), aligned.count(row => row.is_lone()))
  "{agreed} the same, {aligned.size - agreed - lone} different, {lone} in only one reading"
}

fn describe_holes(recovery: Recovery) -> Text {
  var found = List<Text>()
  for hole, count in recovery.disagreements {
    if ((recovery.unreliable_holes >> hole) & 1) == 1 {
      found.push("hole {hole + 1} (differs in {count} rows)")
    }
  }

  list_or_none(found)
}

// Lists the commonest faults first.
fn describe_faults(habits: Habits, reader: Reader) -> Text {
  var faults: List<Fault> = [:dropped_row, :repeated_row, :invented_row]
  for hole in 0..8 { faults.extend([:missed_hole(hole), :false_hole(hole)]) }
  faults.retain(fault => habits.count(reader, fault) > 0)
  faults.sort_by(fault => -habits.count(reader, fault))
  list_or_none(
    faults.map(fault => describe_fault(fault, habits.count(reader, fault).with_noun("row")))
  )
}

fn describe_fault(fault: Fault, rows: Str) -> Text {
  match fault {
    :dropped_row => "dropped {rows}"
    :repeated_row => "repeated {rows}"
    :invented_row => "invented {rows}"
    :missed_hole(hole) => "missed hole {hole + 1} in {rows}"
    :false_hole(hole) => "added hole {hole + 1} in {rows}"
  }
}

fn list_or_none(items: [Text]) -> Text {
  if items.is_empty() { "none" } else { items.join(", ") }
}

fn describe_blocks(recovery: Recovery) -> Text {
  verdicts = recovery.pieces.filter_map(piece => piece.verdict())
  intact = verdicts.count(verdict => verdict == :intact)
  recovered = verdicts.count(verdict => verdict == :recovered)
  "{intact} intact, {recovered} recovered, {verdicts.size - intact - recovered} unresolved"
}

// Returns a line for each piece that's neither filler nor intact.
fn details(recovery: Recovery) -> List<Text> {
  var lines = List<Text>(), offset = 0, blocks = 0
  for piece in recovery.pieces {
    size = kept(piece.picks).size
    place = "{size.with_noun("byte")} at {offset}"
    offset += size
    match piece.status {
      :filler => {}
      :stray => lines.push("  stray rows, {place}: unresolved, no block could be placed here")
      :block(finding) => {
        blocks += 1
        if finding.verdict != :intact {
          lines.push("  block {blocks}, {place}: {explain(finding)}")
        }
      }
    }
  }

  lines
}

fn explain(finding: Finding) -> Text {
  tried = finding.tried.with_noun("alternative")
  match finding.verdict {
    :intact => "intact"
    :recovered => "recovered, 1 of {tried} passed"
    :ambiguous => "unresolved, {finding.passing.size} of {tried} passed"
    :none_pass if finding.tried == 1 => "unresolved, it fails its checksum"
    :none_pass => "unresolved, 0 of {tried} passed"
    :too_many => "unresolved, too many alternatives to try"
    :wrong_size => "unresolved, no alternative has the size of a block"
    :one_reading => "unresolved, only one reading has it"
    :unsure_ends => "unresolved, 1 of {tried} passed, but where it starts and ends is in doubt"
  }
}

fn conclusion(recovery: Recovery) -> Text {
  wrote = "Wrote {recovery.bytes().size.with_noun("byte")}."
  if recovery.is_complete() {
    "{wrote} Every block passes its checksum."
  } else if recovery.pieces.any(piece => piece.status is :block(_)) {
    "{wrote} Disputed bytes in the unresolved parts are guesses."
  } else {
    "{wrote} No block was found, so check the description."
  }
}
