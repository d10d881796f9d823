// Runs lines through a Filter, for tests that don't need the whole command.

import ../filter { Filter }
import ../wording { Wording }

pub data Printed { text: Text = "", has_mistake: Bool = false }

// Returns what comes out after each batch of lines. The input ends with the last batch.
pub fn printed_in_batches(
  batches: [List<Text>],
  wording: Wording,
  is_short: Bool = false,
) -> List<Printed> {
  var filter = Filter.new(is_short), steps = List<Printed>()
  for at, lines in batches {
    for line in lines { filter.add_line(line) }
    if at == batches.size - 1 { filter.end() }

    var step = Printed {}
    while filter.release() is some(output) {
      step.text.add(output.text(wording))
      if not output.mistakes.is_empty() { step.has_mistake = true }
    }

    steps.push(step)
  }

  steps
}

// Returns the finished contract.
pub fn printed(lines: [Text], wording: Wording, is_short: Bool = false) -> Printed {
  printed_in_batches([lines], wording, is_short)[0]
}

// Returns what comes out after each line, and then what comes out at the end.
pub fn printed_by_line(lines: [Text], wording: Wording, is_short: Bool = false) -> List<Text> {
  var batches: List<List<Text>> = lines.map(line => [line])
  batches.push([])
  printed_in_batches(batches, wording, is_short).map(step => step.text)
}

// Splits the text as the command would, with each line keeping its ending.
pub fn lines_of(text: Str) -> List<Text> {
  lines = text.split('\n').list()
  lines[..lines.size - 1].map(line => "{line}\n") + ["{lines[lines.size - 1]}"]
}
