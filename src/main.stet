import cli
import io
import system
import ./filter {
  Filter, Output, are_parts_for, is_blocked, is_in_full, is_sound, unmarked_is_sound,
}
import ./markup { Piece }
import ./mistakes { Mistake }
import ./wording { TableError, Wording }

// Numbers a contract's clauses and rewrites its cross-references.
data Options {
  contract: cli.FileOrDash?,  // the contract, if it isn't on standard input
  wording: cli.File,          // a CSV table of the phrases for references
  language: Text = "sv",      // the table's column to use, such as sv or en
  short: Bool,                // cite an item of the same clause by its brackets alone, as in (b)
}

Options is cli.Cli {
  contract as "FILE",
  wording as "-w --wording TABLE",
  language as "-l --language CODE",
  short as "-s --short"
}

const exit_mistakes: u8 = 1
const exit_trouble: u8 = 2

fn main() -> u8 {
  // A run only succeeds if nothing that it released had a mistake.
  claim if result == 0 { released_no_mistake() }
  claim if result == exit_mistakes { not released_no_mistake() }

  // The codes are written out, since scripts rely on them.
  claim result <= 2
  claim if run returned _ {
    result == if released_no_mistake() { 0 } else { 1 }
  }

  // Unless the run broke off or only gave help, it read to the end of the input, and released the
  // right part for every piece.
  claim if result != exit_trouble { (last read_whole_line returned none) or cli.report called }
  claim if result != exit_trouble { are_parts_for(released_parts(), parsed_pieces()) }

  // A run never succeeds with a reference to an omitted clause, or with markup that wasn't read.
  claim if result == 0 { is_sound(parsed_pieces()) }

  options = cli.read<Options>("clauses") catch e { return cli.report(e) }
  is_correct = run(options) catch e {
    message = match e {
      TableError(problem) => "{options.wording}: {problem.message}"
      io.Error(problem) => "{problem.unquoted()}"
    }

    return io.report(exit_trouble, "clauses: {system.unquoted_line(message)}")
  }

  prove if is_correct { is_sound(parsed_pieces()) } by {
    unmarked_is_sound(released_parts(), parsed_pieces())
  }

  if is_correct { 0 } else { exit_mistakes }
}

spec fn parsed_pieces() -> [Piece] {
  markup.parse_line.calls.flat_map(call => call.result else [])
}

spec fn released_parts() -> [Output] {
  Filter.release.calls.filter_map(call => call.result else none)
}

spec fn released_no_mistake() -> Bool {
  every Filter.release returned part {
    if part is some(output) { output.mistakes.is_empty() }
  }
}

// Returns whether the contract had no mistakes.
fn run(options: Options) -> Bool {
  // Each part's text is written once, before any more is read, and nothing else is written.
  claim before Stdout.write(data) { last Output.text returned text and data == text }
  claim before Stdout.write(_) { Stdout.write.calls.size + 1 == released_parts().size }
  claim before Stdout.write(_) { Output.text.calls.size == released_parts().size }
  claim before read_whole_line(_) { Stdout.write.calls.size == released_parts().size }
  claim if succeeds { Stdout.write.calls.size == released_parts().size }
  claim never uses Console except [Stdout.write]

  // Without --short, every reference is given in full.
  claim before Output.text(output, _) { options.short or is_in_full(output) }

  wording = Wording.parse(io.read_text(options.wording.path()), options.language)
  var input = io.reader_or_stdin(options.contract?.path())
  var is_correct = false

  // Buffered output is flushed before each read, so nothing sits here while the input is slow.
  io.with_stdout(add => { is_correct = stream(edit input, wording, options.short, add) })
  is_correct
}

// Returns whether the contract had no mistakes.
fn stream(
  edit input: io.Reader,
  wording: Wording,
  is_short: Bool,
  add: fn([u8]) fails io.Error,
) -> Bool {
  claim if succeeds { result == released_no_mistake() }
  claim if succeeds { are_parts_for(released_parts(), parsed_pieces()) }

  // Each line that's read is parsed once, as it is, until the input ends.
  claim before markup.parse_line(bytes) {
    markup.parse_line.calls.size + 1 == read_whole_line.calls.size
      and last read_whole_line returned some(line)
      and bytes == line
  }

  claim if succeeds {
    last read_whole_line returned none
      and markup.parse_line.calls.size == read_whole_line.calls.size - 1
  }

  // Each part is put into words once, as it's released.
  claim before Output.text(output, used) {
    Output.text.calls.size + 1 == released_parts().size
      and last Filter.release returned some(part)
      and output == part
      and identical(used, wording)
  }

  claim before Output.text(output, _) { is_short or is_in_full(output) }

  // Whenever it waits for input, anything that's held is behind a reference to a later clause.
  claim before read_whole_line(_) {
    released_parts().size == parsed_pieces().size
      or is_blocked(released_parts().size, parsed_pieces())
  }

  var filter = Filter.new(is_short), is_correct = true
  loop {
    invariant is_correct == released_no_mistake()
    invariant filter.pieces == parsed_pieces() and filter.parts == released_parts()
    invariant Output.text.calls.size == released_parts().size

    line = read_whole_line(edit input)
    if line is some(bytes) { filter.add_line(bytes) } else { filter.end() }
    while filter.release() is some(output) {
      invariant filter.pieces == parsed_pieces() and filter.parts == released_parts()
      invariant Output.text.calls.size == released_parts().size

      add(output.text(wording))
      for mistake in output.mistakes { report_mistake(output.line, mistake) }
      if not output.mistakes.is_empty() { is_correct = false }
    }

    if line is none { return is_correct }
  }
}

// Keeps the line ending as it was written, which read_line wouldn't.
fn read_whole_line(edit input: io.Reader) -> List<u8>? {
  start = input.position()
  var line = try input.read_until('\n')
  if input.position() - start > line.size { line.push('\n') }
  line
}

fn report_mistake(line: Size, mistake: Mistake) {
  Log.line("clauses: line {line}: {system.unquoted_line(mistake.explanation())}")
}
