fn complaint(text: Str) -> Text {
  _ = parse(text) catch e { return e.message }
  "accepted"
}

test "two settings are enough" {
  expect parse("size 64\nchecksum xor") == Layout { sizes: [64], checksum: :xor }
}

test "every setting is read, around comments and blank lines" {
  text = "# A loader tape\r\n\r\nholes 7\nsize 64 20 64  # the last is short\nchecksum zero-sum\n"
    + "\tmark 01 7F\nskip 2\nleader 7f\ngap 00\n"
  expect parse(text) == Layout {
    sizes: [64, 20],
    checksum: :zero_sum,
    holes: 7,
    mark: [1, 127],
    skip: 2,
    leader: 127,
    gap: 0,
  }
}

test "a bad line is named" {
  expect complaint("size 4\nblocks 3")
    == "line 2: a line has to start with one of size, checksum, holes, mark, skip, leader, gap"
  expect complaint("size 4\n\nsize 5") == "line 3: size is given twice"
  expect complaint(each("size", "size 0", "size -4", "size 4 x", "size 9223372036854775807"))
    == "line 1: size takes one or more numbers above 0"
  expect complaint(each("holes 4", "holes 9", "holes 5 5"))
    == "line 1: holes takes a number from 5 to 8"
}

test "a byte has two hex digits" {
  expect complaint(each("gap 0", "gap 128", "gap 0x", "gap 00 00"))
    == "line 1: gap takes one byte of two hex digits, such as 00"
  expect complaint("mark 01 1")
    == "line 1: mark takes one or more bytes of two hex digits, such as 01 00"
}

test "the complaint about a checksum lists them all" {
  expect complaint("checksum md5").contains(each(Checksum.all).word)
}

test "a description has to be complete and possible" {
  expect complaint("") == "size is missing"
  expect complaint("size 4") == "checksum is missing"
  expect complaint("size 9 3\nchecksum sum\nmark 01 00") == "a block of size 3 has no room for data"
  expect complaint("size 3\nchecksum sum\nskip 2") == "a block of size 3 has no room for data"
  expect complaint("size 9\nchecksum crc16-arc\nholes 7") == "crc16-arc needs a tape with 8 holes"
  expect complaint("size 9\nchecksum sum\nholes 5\n{each("mark", "leader", "gap")} 20")
    == "the byte 20 doesn't fit in 5 holes"
}

test "no text makes the parser panic" (lines: List<(Setting, Text)>) {
  _ = complaint(lines.map(((setting, value)) => "{setting.name} {value}").join("\n"))
}
