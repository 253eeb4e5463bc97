// Works out where each byte of a recovery came from, and where it is in each of the three files.
part proofs/origins

import ./answers { Answer, are_applied }
import ./direction { Direction }
import ./layout { Layout }
import ./pieces { Piece }
import ./recovery { Recovery, rows_of, slots_of, turned }
import ./rows { Reader, Row, Way, has_offset, reading, rows_seen }
import ./slots { Pick, Slot }
import ./statuses { Verdict }

// A byte of a file.
pub data Place { offset: Int, byte: u8 }

pub type Source = both | first | second | mixed | omitted | checked

// What a row is part of. Blocks are numbered from 1.
pub type Part = filler | stray | block(number: Int, verdict: Verdict)

// An aligned row. A place is none if that file doesn't have the row.
pub data Origin { output: Place?, source: Source, part: Part, first: Place?, second: Place? }

// These are all the file's bytes, each once and at its true offset, in the order of the tape.
pub spec fn lists(places: [Place], file: [u8], way: Way) -> Bool {
  opaque
  places.size == file.size and every at, place in places {
    place.offset == (if way == :reversed { file.size - 1 - at } else { at })
      and place.byte == file[place.offset]
  }
}

// What the source says is borne out by the three bytes.
pub spec fn has_true_source(origin: Origin) -> Bool {
  (output, first, second) = (origin.output?.byte, origin.first?.byte, origin.second?.byte)
  match origin.source {
    :both => output is not none and output == first and output == second
    :first => output is not none and output == first and output != second
    :second => output is not none and output == second and output != first
    :mixed => output is not none and output != first and output != second
    :omitted => output is none
    :checked => true  // `follows` says which rows have this source.
  }
}

// The part has the status of the piece at `index`, and a block has its number among the blocks.
pub spec fn names(part: Part, settled: [Piece], index: Int) -> Bool {
  require 0 <= index < settled.size

  match settled[index].status {
    :filler => part is :filler
    :stray(_) => part is :stray
    :block(finding) => part is :block(number, verdict)
      and verdict == finding.verdict
      and number == 1 + settled[..index].count(piece => piece.status is :block(_))
  }
}

// There's an origin for each row of each piece, in order, with that row's bytes and status.
pub spec fn follows(origins: [Origin], settled: [Piece]) -> Bool {
  origins.size == slots_of(settled).size and every index, piece in settled {
    every at, slot in piece.slots {
      origins.get(slots_of(settled[..index]).size + at) is some(origin)
        and origin.output?.byte == piece.picks[at]
        and origin.first?.byte == slot.row.first
        and origin.second?.byte == slot.row.second
        and (origin.source == :checked) == slot.is_checked
        and names(origin.part, settled, index)
    }
  }
}

// Whatever the readings are, the origins account truly for both of them and for the output.
pub proof fn origins_are_true(
  first: [u8],
  second: [u8],
  layout: Layout,
  limit: Int,
  given: Way?,
  checked: [Answer],
) {
  claim if recovery.recover(first, second, layout, limit, given, checked) returns recovered
      and origins_of(recovered) returns origins
      and recovered.bytes() returns output {
    accounts_for(origins, output, first, second, recovered.direction)
  }
}

// Whatever the answers are, they're refused or the origins show just them, each as it was given.
pub proof fn answers_are_written(
  first: [u8],
  second: [u8],
  layout: Layout,
  limit: Int,
  given: Way?,
  checked: [Answer],
) {
  claim if recovery.recover(first, second, layout, limit, given, checked) returns recovered
      and origins_of(recovered) returns origins {
    shows_answers(origins, checked)
  }

  if recovery.recover(first, second, layout, limit, given, checked) returns recovered
      and origins_of(recovered) returns origins {
    applied_answers_show(origins, checked, slots_of(recovered.pieces), recovered.direction)
  }
}

pub spec fn shows_answers(origins: [Origin], checked: [Answer]) -> Bool {
  (every answer in checked {
    any origin in origins {
      is_named(origin, answer) and origin.source == :checked and origin.output?.byte == answer.pick
    }
  })
    and every origin in origins {
      origin.source != :checked or any answer in checked { is_named(origin, answer) }
    }
}

spec fn is_named(origin: Origin, answer: Answer) -> Bool {
  place = if answer.reader == :first { origin.first } else { origin.second }
  place?.offset == answer.offset
}

// Each origin has its row's offsets and one of its choices, and is called checked if the row is.
spec fn lies_on(origins: [Origin], tape: [Slot], direction: Direction) -> Bool {
  aligned = tape.map(slot => slot.row)
  origins.size == tape.size and every at, origin in origins {
    (origin.source == :checked) == tape[at].is_checked
      and tape[at].choices.has(origin.output?.byte)
      and is_place_of(origin.first, aligned, at, :first, direction.of(:first))
      and is_place_of(origin.second, aligned, at, :second, direction.of(:second))
  }
}

spec fn is_place_of(place: Place?, aligned: [Row], at: Int, reader: Reader, way: Way) -> Bool {
  require 0 <= at < aligned.size

  found = place else return aligned[at].seen_by(reader) is none
  has_offset(aligned, at, reader, found.offset, way)
}

pub spec fn accounts_for(
  origins: [Origin],
  output: [u8],
  first: [u8],
  second: [u8],
  direction: Direction,
) -> Bool {
  lists(origins.filter_map(origin => origin.output), output, :forward)
    and lists(origins.filter_map(origin => origin.first), first, direction.of(:first))
    and lists(origins.filter_map(origin => origin.second), second, direction.of(:second))
}

pub fn origins_of(recovered: Recovery) -> List<Origin> {
  spec aligned_rows = rows_of(recovered.pieces)
  claim follows(result, recovered.pieces)
  claim lies_on(result, slots_of(recovered.pieces), recovered.direction)
  claim every origin in result { has_true_source(origin) }
  claim accounts_for(
    result,
    recovered.pieces.flat_map(piece => piece.picks.filter_map(pick => pick)),
    turned(reading(aligned_rows, :first), recovered.direction.of(:first)),
    turned(reading(aligned_rows, :second), recovered.direction.of(:second)),
    recovered.direction,
  )

  (settled, direction) = (recovered.pieces, recovered.direction)
  tape = settled.flat_map(piece => piece.slots)
  aligned = tape.map(slot => slot.row)
  picks = settled.flat_map(piece => piece.picks)
  proof pieces_line_up(settled)

  origins = joined(
    places(picks, :forward),
    places(aligned.map(row => row.first), direction.of(:first)),
    places(aligned.map(row => row.second), direction.of(:second)),
    parts_of(settled),
    tape.map(slot => slot.is_checked),
  )

  proof columns_are_readings(aligned)
  proof picks_are_choices(settled)
  prove every at, origin in origins {
    is_place_of(origin.first, aligned, at, :first, direction.of(:first))
      and is_place_of(origin.second, aligned, at, :second, direction.of(:second))
  } by {
    columns_count_rows(aligned, at)
  }

  prove every index, piece in settled {
    every at, slot in piece.slots {
      tape.get(slots_of(settled[..index]).size + at) == slot
        and picks.get(slots_of(settled[..index]).size + at) == some(piece.picks[at])
    }
  } by {
    piece_is_at(settled, index)
  }

  origins
}

// Puts the columns side by side.
fn joined(
  output: [Place?],
  first: [Place?],
  second: [Place?],
  parts: [Part],
  is_checked: [Bool],
) -> List<Origin> {
  proved require output.size == first.size == second.size == parts.size == is_checked.size

  claim result.size == parts.size and every at, origin in result {
    origin.output == output[at]
      and origin.first == first[at]
      and origin.second == second[at]
      and origin.part == parts[at]
      and (origin.source == :checked) == is_checked[at]
      and has_true_source(origin)
  }

  claim result.filter_map(origin => origin.output) == output.filter_map(place => place)
  claim result.filter_map(origin => origin.first) == first.filter_map(place => place)
  claim result.filter_map(origin => origin.second) == second.filter_map(place => place)

  List.filled_by(parts.size, at => Origin {
    output: output[at],
    source: if is_checked[at] {
      :checked
    } else {
      source(output[at]?.byte, first[at]?.byte, second[at]?.byte)
    },
    part: parts[at],
    first: first[at],
    second: second[at],
  })
}

// Gives each byte its offset, which runs backward through a reading that was reversed.
fn places(column: [u8?], way: Way) -> List<Place?> {
  claim result.size == column.size and every at, place in result { place?.byte == column[at] }
  claim lists(result.filter_map(place => place), turned(column.filter_map(seen => seen), way), way)

  claim every at, place in result {
    if place is some(found) {
      found.offset
        == if way == :reversed {
          bytes_in(column) - 1 - bytes_in(column[..at])
        } else {
          bytes_in(column[..at])
        }
    }
  }

  size = column.count(seen => seen is not none)
  var found = List<Place?>(), done = 0
  for at, seen in column {
    invariant done
      == found.filter_map(place => place).size
      == column[..at].filter_map(byte => byte).size
    invariant every index, place in found.filter_map(place => place) {
      place.byte == column[..at].filter_map(byte => byte)[index]
        and place.offset == if way == :reversed { size - 1 - index } else { index }
    }

    invariant done == bytes_in(column[..at])

    offset = if way == :reversed { size - 1 - done } else { done }
    found.push(seen.map(byte => Place { offset, byte }))
    done += Int(seen is not none)
  }

  found
}

fn source(pick: Pick, first: u8?, second: u8?) -> Source {
  match (pick is none, pick == first, pick == second) {
    (true, _, _) => :omitted
    (false, true, true) => :both
    (false, true, false) => :first
    (false, false, true) => :second
    (false, false, false) => :mixed
  }
}

// Returns the part that each row is in.
fn parts_of(settled: [Piece]) -> List<Part> {
  claim are_parts_of(result, settled, settled.size)

  var parts = List<Part>(), blocks = 0
  for index, piece in settled {
    invariant blocks == settled[..index].count(earlier => earlier.status is :block(_))

    blocks += Int(piece.status is :block(_))
    part: Part = match piece.status {
      :filler => :filler
      :stray(_) => :stray
      :block(finding) => :block(blocks, finding.verdict)
    }

    parts.grow_by(piece.slots.size, part)
  }

  parts
}

spec fn are_parts_of(parts: [Part], settled: [Piece], pieces_done: Int) -> Bool {
  require 0 <= pieces_done <= settled.size

  parts.size == slots_of(settled[..pieces_done]).size and every index in 0..pieces_done {
    every at in 0..settled[index].slots.size {
      parts.get(slots_of(settled[..index]).size + at) is some(part) and names(part, settled, index)
    }
  }
}
