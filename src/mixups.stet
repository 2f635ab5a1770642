// Notices when two pictures at the top have one name, but for a number. Nothing shows which file
// kept the name, and a message that's given the wrong one has it for good.
import ./catalog { Catalog }
import ./chat { Digest }
import ./export { Message }
import ./names
import ./survey { Survey }

// Returns a file in doubt whose name two of these exports give to messages of different minutes.
pub fn between_exports(exports: Map<Digest, List<Message>>, survey: Survey) -> Text? {
  disputed = disputed_names(exports)
  paths_in_doubt(survey).first_where(path => disputed.has(names.without_invisible_marks(path)))
}

// Returns a file in doubt that one of the messages `just_shown` is about to get, though earlier
// runs only matched it with messages of other minutes.
pub fn with_earlier_picture(catalog: Catalog, just_shown: Set<Message>, survey: Survey) -> Text? {
  in_doubt = paths_in_doubt(survey)
  if in_doubt.is_empty() { return none }
  entries = catalog.chat.entries
  by_name = entries.group_by(entry => entry.message.attachment else "")
  sendings = catalog.chat.sendings()
  for path in in_doubt {
    namesakes = by_name.get(names.without_invisible_marks(path)) else continue

    // A file that can't be read may be any picture that has had its name.
    pictures = if survey.files.get(path) is some(file) {
      [file.digest]
    } else {
      namesakes.filter_map(entry => entry.picture)
        + catalog.pictures.keys().filter(digest => catalog.pictures[digest].path == path)
    }

    for entry in namesakes {
      if entry.picture is not none or not just_shown.has(entry.message) { continue }
      for picture in pictures {
        sent = sendings.get(picture) else continue
        if sent.all(at => entries[at].message.minute() != entry.message.minute()) { return path }
      }
    }
  }

  none
}

// Returns the files at the top whose names also have a numbered form there, with other bytes. A
// file that couldn't be read may have any bytes.
fn paths_in_doubt(survey: Survey) -> List<Text> {
  paths = (survey.files.keys() + survey.skipped.keys()).filter(path => names.is_at_top(path))
  paths_by_name = paths.group_by(path => names.without_invisible_marks(path))
  var in_doubt = Set<Text>()
  for numbered in paths {
    name = names.without_number(names.without_invisible_marks(numbered)) else continue
    digest = survey.files.get(numbered)?.digest
    for path in paths_by_name.get(name) else continue {
      if digest is none or survey.files.get(path)?.digest != digest { in_doubt.add(path) }
    }
  }

  in_doubt.keys()
}

// If a name has several exports and several minutes, then two of its messages differ in both.
fn disputed_names(exports: Map<Digest, List<Message>>) -> Set<Text> {
  var sources = Map<Text, Set<Digest>>(), minutes = Map<Text, Set<Int>>()
  for source, messages in exports {
    for message in messages {
      name = message.attachment else continue
      sources.get_or_insert(name, Set()).add(source)
      minutes.get_or_insert(name, Set()).add(message.minute())
    }
  }

  Set.of(sources.keys().filter(name => sources[name].size > 1 and minutes[name].size > 1))
}
