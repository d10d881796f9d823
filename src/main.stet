import cli
import io
import system
import ./filter { Filter }
import ./mistakes { Mistake }
import ./wording { TableError, Wording }

// Numbers a contract's clauses and rewrites its cross-references.
data Options {
  contract: cli.FileOrDash?,  // the contract, if it isn't on standard input
  wording: cli.File,          // a CSV table of the phrases for references
  language: Text = "sv",      // the table's column to use, such as sv or en
}

Options is cli.Cli {
  contract as "FILE", wording as "-w --wording TABLE", language as "-l --language CODE"
}

const exit_mistakes: u8 = 1
const exit_trouble: u8 = 2

fn main() -> u8 {
  // A run only succeeds if nothing that it released had a mistake.
  claim if result == 0 { released_no_mistake() }

  options = cli.read<Options>("clauses") catch e { return cli.report(e) }
  is_correct = run(options) catch e {
    message = match e {
      TableError(problem) => "{options.wording}: {problem.message}"
      io.Error(problem) => "{problem.unquoted()}"
    }

    return io.report(exit_trouble, "clauses: {system.unquoted_line(message)}")
  }

  if is_correct { 0 } else { exit_mistakes }
}

spec fn released_no_mistake() -> Bool {
  every Filter.release returned part {
    if part is some(output) { output.mistakes.is_empty() }
  }
}

// Returns whether the contract had no mistakes.
fn run(options: Options) -> Bool {
  wording = Wording.parse(io.read_text(options.wording.path()), options.language)
  var input = io.reader_or_stdin(options.contract?.path())
  var is_correct = false

  // Buffered output is flushed before each read, so nothing sits here while the input is slow.
  io.with_stdout(add => { is_correct = stream(edit input, wording, add) })
  is_correct
}

// Returns whether the contract had no mistakes.
fn stream(edit input: io.Reader, wording: Wording, add: fn([u8]) fails io.Error) -> Bool {
  claim if succeeds { result == released_no_mistake() }

  var filter = Filter.new(), is_correct = true
  loop {
    invariant is_correct == released_no_mistake()

    line = read_whole_line(edit input)
    if line is some(bytes) { filter.add_line(bytes) } else { filter.end() }
    while filter.release() is some(output) {
      add(output.text(wording))
      for mistake in output.mistakes { report_mistake(output.line, mistake) }
      if not output.mistakes.is_empty() { is_correct = false }
    }

    if line is none { return is_correct }
  }
}

// Keeps the line ending as it was written, which read_line wouldn't.
fn read_whole_line(edit input: io.Reader) -> List<u8>? {
  start = input.position()
  var line = try input.read_until('\n')
  if input.position() - start > line.size { line.push('\n') }
  line
}

fn report_mistake(line: Size, mistake: Mistake) {
  Log.line("clauses: line {line}: {system.unquoted_line(mistake.explanation())}")
}
