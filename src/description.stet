// Reads the description of a tape, which has one setting on each line, as in "size 64".
import ./layout { Checksum, Holes, Layout }

pub data BadDescription { message: Text }

table Setting | takes: Str {
  size        | "one or more numbers above 0"
  checksum    | "one of sum, zero-sum, xor, crc16-arc and crc16-xmodem"
  holes       | "a number from 5 to 8"
  mark        | "one or more bytes of two hex digits, such as 01 00"
  skip        | "a number"
  leader      | "one byte of two hex digits, such as 00"
  gap         | "one byte of two hex digits, such as 00"
}

pub fn parse(text: Str) -> Layout {
  // The size and the checksum are required, so these two values never last.
  var described = Layout { sizes: [], checksum: :sum }, given = List<Setting>()
  for index, line in text.lines() {
    words = line.cut('#').0.words().list()
    name = words.first() else continue
    place = "line {index + 1}"
    setting = Setting.from_name(name) else {
      names = Setting.all.map(known => known.name).join(", ")
      fail BadDescription { message: "{place}: a line has to start with one of {names}" }
    }

    if given.has(setting) {
      fail BadDescription { message: "{place}: {name} is given twice" }
    }

    given.push(setting)
    described = with_setting(described, setting, words[1..])
      else fail BadDescription { message: "{place}: {name} takes {setting.takes}" }
  }

  for required in [Setting.size, Setting.checksum] {
    if not given.has(required) {
      fail BadDescription { message: "{required.name} is missing" }
    }
  }

  if contradiction(described) is some(message) { fail BadDescription { message } }
  described
}

// Returns none if the values don't suit the setting.
fn with_setting(take before: Layout, setting: Setting, values: [Str]) -> Layout? {
  match (setting, values) {
    (:size, [_, ..]) => Layout { ..before, sizes: try parse_sizes(values) }
    (:checksum, [word]) => Layout {
      ..before,
      checksum: try Checksum.all.first_where(kind => kind.word == word),
    }
    (:holes, [word]) => Layout { ..before, holes: try Holes.of(try word.parse_digits(10)) }
    (:mark, [_, ..]) => Layout { ..before, mark: try parse_bytes(values) }
    (:skip, [word]) => Layout { ..before, skip: try parse_size(word) }
    (:leader, [word]) => Layout { ..before, leader: some(try parse_byte(word)) }
    (:gap, [word]) => Layout { ..before, gap: some(try parse_byte(word)) }
    else => none
  }
}

fn parse_size(word: Str) -> Size? { Size.of(try word.parse_digits(10)) }

fn parse_sizes(words: [Str]) -> List<Size>? {
  var sizes = List<Size>()
  for word in words {
    size = try parse_size(word)
    if size == 0 { return none }
    sizes.push_unique(size)
  }

  sizes
}

pub fn parse_byte(word: Str) -> u8? {
  if word.size == 2 { u8.of(try word.parse_digits(16)) } else { none }
}

fn parse_bytes(words: [Str]) -> List<u8>? {
  bytes = words.filter_map(word => parse_byte(word))
  if bytes.size == words.size { bytes } else { none }
}

// Says why no tape could be laid out like this, if that's so.
fn contradiction(described: Layout) -> Text? {
  overhead = max(described.mark.size, described.skip) + described.checksum.rows
  if described.sizes.first_where(size => size <= overhead) is some(size) {
    return "a block of size {size} has no room for data"
  }

  if described.checksum is :crc16_arc | :crc16_xmodem and described.holes != 8 {
    return "{described.checksum.word} needs a tape with 8 holes"
  }

  named = described.mark + [described.leader, described.gap].filter_map(byte => byte)
  wide = try named.first_where(byte => not described.can_punch(byte))
  "the byte {wide.hex(2)} doesn't fit in {described.holes} holes"
}
