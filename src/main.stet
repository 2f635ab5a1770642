// occasions FOLDER
//
// Moves a family chat's saved pictures into folders by occasion.
import cli
import io
import printf
import ./album { Album }
import ./chat { Chat }
import ./export { DateOrder }
import ./plan { Move }
import ./survey { TextFile }

// Moves a chat's saved pictures into folders by occasion. FOLDER holds the pictures, and the text
// export of the messages.
data Options {
  folder: cli.File,
  dates: DateOrder?,  // how to read a date such as 3/4/21, if an export doesn't show that
}

Options is cli.Cli { folder as "FOLDER", dates as "--dates" }

type Refusal = no_export | ambiguous_dates(file: Text)

Refusal is Shown {
  fn text(self) -> LogLine {
    match self {
      :no_export => "there's no chat export (a .txt file) at the top of that folder"
      :ambiguous_dates(file) =>
        "the dates in {file} could be read either way, so pass --dates day-first or month-first"
    }
  }
}

data Outcome { moves: List<Move>, problems: List<io.Error> }

fn import_exports(edit chat: Chat, texts: [TextFile], dates: DateOrder?) {
  for file in texts {
    messages = export.parse(file.text, dates) catch _ { fail Refusal.ambiguous_dates(file.name) }
    chat.merge(messages)
  }

  if chat.entries.is_empty() { fail Refusal.no_export }
}

fn sort(options: Options) -> Outcome {
  var album = Album.open(options.folder.path())
  survey = album.survey()
  var chat = Chat {}
  import_exports(edit chat, survey.texts, options.dates)
  Outcome { moves: plan.make(chat, survey), problems: album.problems }
}

fn print(outcome: Outcome) {
  for move in outcome.moves {
    Console.print(printf.replace_control_chars("{move.from} -> {move.to}"))
  }

  for problem in outcome.problems { io.print_error("occasions: {problem}") }
}

// Exits with 1 if some files were skipped, and with 2 if the run couldn't go on.
fn main() -> u8 {
  options = cli.read<Options>("occasions") catch e { return cli.report(e) }
  outcome = sort(options) catch e { return io.report(2, "occasions: {e}") }
  print(outcome)
  if outcome.problems.is_empty() { 0 } else { 1 }
}
