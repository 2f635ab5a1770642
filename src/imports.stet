// Adds the new exports to the catalog, or refuses the run before it has changed anything.
import io
import ./catalog { Catalog }
import ./chat { Digest }
import ./export { DateOrder, Message }
import ./mixups
import ./names
import ./survey { Survey, TextFile }

pub type Refusal =
  | no_export
  | ambiguous_dates(file: Text)
  | mixed_up(file: Text)
  | name_reused(file: Text)

pub Refusal is Shown {
  fn text(self) -> LogLine {
    match self {
      :no_export => "there's no chat export (a .txt file) at the top of that folder"
      :ambiguous_dates(file) =>
        "the dates in {file} could be read either way, so pass --dates day-first or month-first"
      :mixed_up(file) =>
        "two new exports may mean different pictures by {file}, so unpack the exports one at a time"
      :name_reused(file) =>
        "{file} is an earlier picture, but a new message may mean the numbered file. See README.md"
    }
  }
}

// The exports that are new in this run.
pub data Imported {
  exports: Map<Digest, List<Message>> = Map(),  // each with its messages that send a picture
  just_shown: Set<Message> = Set(),             // all those messages
}

// `problems` has the files that the survey couldn't read, one of which may be the only export.
pub fn add_or_refuse(
  edit catalog: Catalog,
  survey: Survey,
  problems: [io.Error],
  dates: DateOrder?,
) -> Imported {
  imported = import_exports(edit catalog, survey.texts, dates)
  if catalog.chat.entries.is_empty() {
    for problem in problems {
      if names.is_text(problem.path) { fail problem }
    }

    fail Refusal.no_export
  }

  if mixups.between_exports(imported.exports, survey) is some(file) { fail Refusal.mixed_up(file) }
  if mixups.with_earlier_picture(catalog, imported.just_shown, survey) is some(file) {
    fail Refusal.name_reused(file)
  }

  imported
}

// Adds the messages of the exports that are new.
fn import_exports(edit catalog: Catalog, texts: [TextFile], dates: DateOrder?) -> Imported {
  // Only an export that hadn't been imported can show a message as new.
  claim if succeeds {
    every message in result.just_shown {
      any digest, messages in result.exports {
        not (old catalog.exports).has(digest) and messages.has(message)
      }
    }
  }

  var imported = Imported {}
  for file in texts {
    if catalog.exports.has(file.digest) or imported.exports.has(file.digest) { continue }
    messages = export.parse(file.text, dates) catch _ { fail Refusal.ambiguous_dates(file.name) }
    if messages.is_empty() { continue }
    catalog.chat.merge(messages)
    with_pictures = messages.filter(message => message.attachment is not none)
    imported.just_shown.extend(with_pictures)
    imported.exports[file.digest] = with_pictures
  }

  imported
}
