// tworeads FIRST SECOND DESCRIPTION --out FILE --record FILE
//
// This is the only module that touches files.
import cli
import io
import system
import ./answers { Answer, BadAnswer }
import ./description
import ./direction { Direction }
import ./layout { Layout }
import ./origins { Origin, origins_of }
import ./payload
import ./record
import ./recovery { Recovery, is_all_resolved }
import ./rows { Way }
import ./summary
import ./worklist

type Limit = Int where it >= 1

// Recovers a punched tape from two faulty readings, which have a byte for each row. Exits with 0 if
// every block passes its checksum, and with 1 if some of the tape is unresolved or it may be
// backward.
data Options {
  first: cli.File,  // one reading
  second: cli.File,  // the other reading
  description: cli.File,  // the tape's blocks, in lines such as "size 64" and "checksum sum"
  out: cli.File,  // where to write the recovered bytes
  record: cli.File,  // where to write the origin of each byte, as CSV
  data: cli.File?,  // where to write the blocks' data alone, without marks and checksums
  max_alternatives: Limit = 4096,  // leave a block unresolved if it has more than this
  direction: Way?,  // which way the first reading ran
  worklist: Bool,  // list the rows to look at in each unresolved block
  checked: cli.File?,  // the rows that you looked at, in lines such as "first 15 54"
}

Options is cli.Cli {
  first as "FIRST",
  second as "SECOND",
  description as "DESCRIPTION",
  out as "-o --out FILE",
  record as "-r --record FILE",
  data as "--data FILE",
  direction as "--direction",
  checked as "--checked FILE"
}

// Each holds the message for the user.
type Failure = bad_input(Text) | write_failed(Text)

// A file to be saved, with the option that named it.
data Output { option: Str, file: cli.File }

fn Options.bytes_output(self) -> Output { Output { option: "--out", file: @out } }

fn Options.record_output(self) -> Output { Output { option: "--record", file: @record } }

fn read_layout(file: cli.File) -> Layout {
  text = io.read_text(file.path()) catch e { fail Failure.bad_input(e.unquoted()) }
  description.parse(text) catch e { fail Failure.bad_input("{file}: {e.message}") }
}

fn read_reading(file: cli.File, described: Layout) -> List<u8> {
  bytes = io.read(file.path()) catch e { fail Failure.bad_input(e.unquoted()) }
  if bytes.is_empty() { fail Failure.bad_input("{file}: the reading is empty") }
  if bytes.find_where(byte => not described.can_punch(byte)) is some(at) {
    fail Failure.bad_input("{file}: the byte at {at} doesn't fit in {described.holes} holes")
  }

  bytes
}

// Bytes that aren't UTF-8 do no harm in a comment, and elsewhere they make their line malformed.
fn read_answers(options: Options, described: Layout) -> List<Answer> {
  file = options.checked else return []
  bytes = io.read(file.path()) catch e { fail Failure.bad_input(e.unquoted()) }
  answers.parse(bytes.utf8_lossy(), described) catch e { fail refused(options, e) }
}

fn refused(options: Options, answer: BadAnswer) -> Failure {
  file = options.checked else panic("only a file has answers")
  :bad_input("{file}: line {answer.line}: {answer.message}")
}

// This is an array, since the proof that none is overwritten is far quicker with a fixed size.
fn inputs(options: Options) -> [cli.File?; 4] {
  [some(options.first), some(options.second), some(options.description), options.checked]
}

// A reading may be the last that its tape will survive, so no output may replace one.
fn refuse_overwriting(options: Options) {
  claim if succeeds {
    is_no_input(options.out.path(), options) and is_no_input(options.record.path(), options)
  }

  // It only refuses if the system says that two paths overlap, or can't tell.
  claim if fails {
    io.is_same_file returned true
      or io.is_within returned true
      or io.is_same_file failed _
      or io.is_within failed _
  }

  if clash([options.bytes_output(), options.record_output()], [], options) is some(message) {
    fail Failure.bad_input(message)
  }

  // A path that can't be looked up mustn't cost the other outputs, so save_data reports that.
  file = options.data else return
  found = data_clash(file, options) catch io.Error(_) { none }
  if found is some(message) { fail Failure.bad_input(message) }
}

fn data_clash(file: cli.File, options: Options) -> Text? {
  clash(
    [Output { option: "--data", file }],
    [options.bytes_output(), options.record_output()],
    options,
  )
}

// Says what one of the outputs would replace, if anything: an input, another of them, or one of
// `others`.
fn clash(outputs: [Output], others: [Output], options: Options) -> Text? {
  for named in inputs(options) {
    input = named else continue
    for output in outputs {
      if is_one_file(output.file, input) { return "{output.option} would overwrite {input}" }
    }
  }

  for at, output in outputs {
    for other in outputs[at + 1..] + others {
      if is_one_file(output.file, other.file) { return same_file(output, other) }
    }
  }

  none
}

fn same_file(output: Output, other: Output) -> Text {
  "{output.option} and {other.option} are the same file"
}

// Only is_within can compare files that don't exist yet, and only is_same_file sees hard links.
fn is_one_file(first: cli.File, second: cli.File) -> Bool {
  (a, b) = (first.path(), second.path())
  io.is_same_file(a, b) or (io.is_within(a, b) and io.is_within(b, a))
}

// The record is saved first, so that recovered bytes never appear without it.
fn write_results(options: Options, recovered: Recovery, described: Layout) {
  io.save(options.record.path(), record.csv(recovered))

  // Two names for a new file, such as a link and its target, only show as one once it exists.
  if io.is_same_file(options.out.path(), options.record.path()) {
    fail Failure.write_failed(same_file(options.bytes_output(), options.record_output()))
  }

  io.save(options.out.path(), recovered.bytes())
  to_check = if options.worklist { worklist.rows_to_check(recovered, described) } else { [] }
  var report = summary.text(recovered, to_check, has_answers: options.checked is not none)
  if options.data is some(file) {
    contents = payload.data_of(recovered.pieces, described)
    save_data(file, contents, options)
    report.add(summary.data_line(recovered, contents.size))
  }

  io.write_stdout(report)
}

// This looks for a clash again, now that the other outputs exist.
fn save_data(file: cli.File, contents: [u8], options: Options) {
  if data_clash(file, options) is some(message) { fail Failure.write_failed("{file}: {message}") }
  io.save(file.path(), contents)
}

// Returns whether the recovery is complete.
fn run(options: Options) -> Bool {
  described = read_layout(options.description)
  first = read_reading(options.first, described)
  second = read_reading(options.second, described)
  checked = read_answers(options, described)
  refuse_overwriting(options) catch io.Error(e) { fail Failure.bad_input(e.unquoted()) }

  recovered = recovery.recover(
    first, second, described, options.max_alternatives, options.direction, checked,
  ) catch e {
    fail refused(options, e)
  }

  write_results(options, recovered, described) catch io.Error(e) {
    fail Failure.write_failed(e.unquoted())
  }

  recovered.is_complete()
}

fn report_error(exit_code: u8, message: Str) -> u8 {
  io.report(exit_code, "tworeads: {system.unquoted_line(message)}")
}

fn main() -> u8 {
  // With 0 or 1 every output was saved, and it's 0 just if the whole tape was resolved, in a
  // direction that isn't in doubt.
  claim result > 1 or cli.read<Options> failed _ or any cli.read<Options> returned options {
    any recovery.recover(_, _, described, _, _, _) returned recovered {
      has_saved_record(options, recovered)
        and has_saved_bytes(options, recovered)
        and has_saved_any_data(options, recovered, described)
        and (result == 0) == (is_all_resolved(recovered.pieces) and is_trusted(recovered.direction))
    }
  }

  // There's at most one recovery, and no save if the input is refused.
  claim recovery.recover.calls.size <= 1
  claim if result == 2 { io.save never called }

  options = cli.read<Options>("tworeads") catch e { return cli.report(e) }
  is_complete = run(options) catch failure {
    return match failure {
      :bad_input(message) => report_error(2, message)
      :write_failed(message) => report_error(3, message)
    }
  }

  if is_complete { 0 } else { 1 }
}

// The readings run the same way, or the checksums or the user said which is forward.
spec fn is_trusted(direction: Direction) -> Bool {
  not direction.are_opposed or direction.basis is :checksums | :given
}

// Saving is the only way that the program changes a file.
claim never uses files except [files.read, io.save]

// A file is only saved once the system has said that it's none of the inputs.
claim before io.save(path, _) {
  any cli.read<Options>(_, _, _, _, _) returned options { is_no_input(path, options) }
}

spec fn is_no_input(output: Path, options: Options) -> Bool {
  is_found_apart(output, options.first.path())
    and is_found_apart(output, options.second.path())
    and is_found_apart(output, options.description.path())
    and if options.checked is some(file) { is_found_apart(output, file.path()) }
}

spec fn is_found_apart(output: Path, input: Path) -> Bool {
  io.is_same_file(output, input) returned false
    and (io.is_within(output, input) returned false or io.is_within(input, output) returned false)
}

// The recovery is made from the files, the limit and the direction that the command line gives.
claim before recovery.recover(first, second, described, limit, given, checked) {
  any cli.read<Options>(_, _, _, _, _) returned options {
    was_read(options.first.path(), first)
      and was_read(options.second.path(), second)
      and was_described(options.description.path(), described)
      and limit == options.max_alternatives
      and given == options.direction
      and if options.checked is some(file) {
        were_answered(file.path(), checked)
      } else {
        checked.is_empty()
      }
  }
}

spec fn was_read(file: Path, reading: [u8]) -> Bool {
  any io.read(path) returned contents { path == file and contents == reading }
}

spec fn was_described(file: Path, described: Layout) -> Bool {
  any io.read_text(path) returned text {
    path == file
      and any description.parse(parsed) returned found { parsed == text and found == described }
  }
}

spec fn were_answered(file: Path, checked: [Answer]) -> Bool {
  any io.read(path) returned contents {
    path == file and any answers.parse(parsed, _) returned found {
      parsed == contents.utf8_lossy() and found == checked
    }
  }
}

// What's saved is its record, then its bytes and then its data if that was asked for, each once and
// in the file that was named for it.
claim before io.save(path, contents) {
  any cli.read<Options>(_, _, _, _, _) returned options {
    any recovery.recover(_, _, described, _, _, _) returned recovered {
      match io.save.calls.size {
        0 => path == options.record.path() and is_record(contents, recovered)
        1 => path == options.out.path()
          and contents == recovered.bytes()
          and has_saved_record(options, recovered)
        2 => options.data is some(file)
          and path == file.path()
          and contents == payload.data_of(recovered.pieces, described)
          and has_saved_bytes(options, recovered)
        else => false
      }
    }
  }
}

// An output is only saved if it was found to differ from each earlier one, once that was there.
claim before io.save(path, _) {
  after io.save(earlier, _) returned _ { io.is_same_file(path, earlier) returned false }
}

// The summary is only printed once every output was saved. All that --data does to it is to add
// the last line.
claim before io.write_stdout(printed) {
  any cli.read<Options>(_, _, _, _, _) returned options {
    any recovery.recover(_, _, described, _, _, _) returned recovered {
      has_saved_bytes(options, recovered)
        and has_saved_any_data(options, recovered, described)
        and any summary.text(summed_up, to_check, has_answers) returned lines {
          summed_up == recovered
            and is_worklist(to_check, options, recovered, described)
            and has_answers == (options.checked is not none)
            and if options.data is none {
              printed == lines.bytes
            } else {
              any summary.data_line(counted, size) returned line {
                counted == recovered
                  and size == payload.data_of(recovered.pieces, described).size
                  and printed == lines.bytes + line.bytes
              }
            }
        }
    }
  }
}

spec fn is_worklist(
  to_check: [Origin],
  options: Options,
  recovered: Recovery,
  described: Layout,
) -> Bool {
  if options.worklist {
    to_check == worklist.rows_to_check(recovered, described)
  } else {
    to_check.is_empty()
  }
}

spec fn is_record(contents: [u8], recovered: Recovery) -> Bool {
  record.spells(contents, origins_of(recovered))
}

spec fn has_saved_record(options: Options, recovered: Recovery) -> Bool {
  any io.save(path, contents) returned _ {
    path == options.record.path() and is_record(contents, recovered)
  }
}

spec fn has_saved_bytes(options: Options, recovered: Recovery) -> Bool {
  any io.save(path, contents) returned _ {
    path == options.out.path() and contents == recovered.bytes()
  }
}

spec fn has_saved_any_data(options: Options, recovered: Recovery, described: Layout) -> Bool {
  if options.data is some(file) {
    any io.save(path, contents) returned _ {
      path == file.path() and contents == payload.data_of(recovered.pieces, described)
    }
  }
}
