// Tells the user what was found. Holes are numbered from 1, for the least significant bit.
import unicode
import ./direction { Direction }
import ./habits { Fault, Habits }
import ./origins { Origin, Place }
import ./recovery { Recovery }
import ./rows { Reader }
import ./slots { kept }
import ./statuses { Finding }

// `worklist` has the rows to look at, which are listed under their blocks. `has_answers` is true if
// there's a file of them, even an empty one.
pub fn text(recovery: Recovery, worklist: [Origin] = [], has_answers: Bool = false) -> Text {
  var lines: List<Text> = [
    "Direction: {describe_direction(recovery.direction)}",
    "Rows: {describe_rows(recovery)}",
  ]

  if has_answers { lines.push("Checked by eye: {describe_checked(recovery)}") }
  lines += [
    "Unreliable holes: {describe_holes(recovery)}",
    "Faults in the {recovery.habits.rows_checked} rows that could be checked:{describe_faults(recovery.habits)}",
    "Blocks: {describe_blocks(recovery)}",
  ]

  (lines + details(recovery, worklist) + [conclusion(recovery)]).join("\n") + "\n"
}

// Returns the line that follows the summary if the data was saved. `size` is the data's, in bytes.
pub fn data_line(recovery: Recovery, size: Size) -> Text {
  verdicts = recovery.pieces.filter_map(piece => piece.verdict())
  unresolved = verdicts.count(verdict => not verdict.is_resolved)
  ending = if unresolved == 0 { "" } else { ", {unresolved} unresolved" }
  "Data: {size.with_noun("byte")} from {verdicts.size.with_noun("block")}{ending}\n"
}

fn describe_direction(direction: Direction) -> Text {
  found = match (direction.of(:first), direction.of(:second)) {
    (:forward, :forward) => "neither reading is reversed"
    (:forward, :reversed) => "the second reading is reversed"
    (:reversed, :forward) => "the first reading is reversed"
    (:reversed, :reversed) => "both readings are reversed"
  }

  match direction.basis {
    :checksums => found
    :given => "{found} (as given)"
    :assumed => "{found} (assumed: the checksums don't show which end is the start)"
  }
}

fn describe_rows(recovery: Recovery) -> Text {
  aligned = recovery.pieces.flat_map(piece => piece.slots.map(slot => slot.row))
  (agreed, lone) = (aligned.count(row => row.is_agreed()), aligned.count(row => row.is_lone()))
  "{agreed} the same, {aligned.size - agreed - lone} different, {lone} in only one reading"
}

fn describe_checked(recovery: Recovery) -> Text {
  recovery.pieces.sum(piece => piece.slots.count(slot => slot.is_checked)).with_noun("row")
}

fn describe_holes(recovery: Recovery) -> Text {
  var found = List<Text>()
  for hole, count in recovery.disagreements {
    if ((recovery.unreliable_holes >> hole) & 1) == 1 {
      found.push("hole {hole + 1} (differs in {count} rows)")
    }
  }

  if found.is_empty() { "none" } else { found.join(", ") }
}

// Returns a table with the commonest faults first.
fn describe_faults(habits: Habits) -> Text {
  var faults: List<Fault> = [:dropped_row, :repeated_row, :invented_row]
  for hole in 0..8 { faults.extend([:missed_hole(hole), :false_hole(hole)]) }
  faults.retain(fault => Reader.all.any(reader => habits.count(reader, fault) > 0))
  faults.sort_by(fault => -Reader.all.sum(reader => habits.count(reader, fault)))
  if faults.is_empty() { return " none" }

  var cells: List<List<Text>> = [["", "first reader", "second reader"]]
  for fault in faults {
    cells.push([
      "  {fault_name(fault)}",
      "{habits.count(:first, fault)}",
      "{habits.count(:second, fault)}",
    ])
  }

  "\n{unicode.format_table(cells, [:left, :right, :right]).trim_end()}"
}

fn fault_name(fault: Fault) -> Text {
  match fault {
    :dropped_row => "dropped a row"
    :repeated_row => "repeated a row"
    :invented_row => "invented a row"
    :missed_hole(hole) => "missed hole {hole + 1}"
    :false_hole(hole) => "added hole {hole + 1}"
  }
}

fn describe_blocks(recovery: Recovery) -> Text {
  verdicts = recovery.pieces.filter_map(piece => piece.verdict())
  intact = verdicts.count(verdict => verdict == :intact)
  recovered = verdicts.count(verdict => verdict == :recovered)
  "{intact} intact, {recovered} recovered, {verdicts.size - intact - recovered} unresolved"
}

// Returns a line for each piece that's neither filler nor intact, and for each row to look at.
fn details(recovery: Recovery, worklist: [Origin]) -> List<Text> {
  var lines = List<Text>(), offset = 0, blocks = 0, listed = 0
  for piece in recovery.pieces {
    size = kept(piece.picks).size
    place = "{size.with_noun("byte")} at {offset}"
    offset += size
    match piece.status {
      :filler => {}
      :stray(_) => lines.push("  stray rows, {place}: unresolved, no block could be placed here")
      :block(finding) => {
        blocks += 1
        if finding.verdict != :intact {
          lines.push("  block {blocks}, {place}: {explain(finding)}")
        }

        while worklist.get(listed) is some(row) and row.part == :block(blocks, finding.verdict) {
          lines.push(
            "    look at {name_row(row)}: {name_byte(row.first)} or {name_byte(row.second)}"
          )
          listed += 1
        }
      }
    }
  }

  lines
}

fn name_row(row: Origin) -> Text {
  if row.first is some(place) { return "first {place.offset}" }
  place = row.second else panic("one of the readers saw each row")
  "second {place.offset}"
}

fn name_byte(seen: Place?) -> Text { seen.map(place => place.byte.hex(2)) else "none" }

fn explain(finding: Finding) -> Text {
  tried = finding.tried.with_noun("alternative")
  match finding.verdict {
    :intact => "intact"
    :recovered => "recovered, 1 of {tried} passed"
    :ambiguous => "unresolved, {finding.passing.size} of {tried} passed"
    :none_pass if finding.tried == 1 => "unresolved, it fails its checksum"
    :none_pass => "unresolved, 0 of {tried} passed"
    :too_many => "unresolved, too many alternatives to try"
    :wrong_size => "unresolved, no alternative has the size of a block"
    :one_reading => "unresolved, only one reading has it"
    :unsure_ends => "unresolved, 1 of {tried} passed, but where it starts and ends is in doubt"
    :unsure_order => "unresolved, the order of its rows is in doubt"
  }
}

fn conclusion(recovery: Recovery) -> Text {
  wrote = "Wrote {recovery.bytes().size.with_noun("byte")}."
  if recovery.is_complete() {
    "{wrote} Every block passes its checksum."
  } else if recovery.is_resolved() {
    "{wrote} Every block passes its checksum, but the bytes may be backward, so give --direction."
  } else if recovery.pieces.any(piece => piece.status is :block(_)) {
    "{wrote} Disputed bytes in the unresolved parts are guesses."
  } else {
    "{wrote} No block was found, so check the description."
  }
}
