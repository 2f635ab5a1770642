// Notices when exports that were unpacked together use one name for two pictures. Nothing shows
// which export's file kept the name, and a message that's given the wrong one has it for good.
import ./chat { Digest }
import ./export { Message }
import ./names
import ./survey { Survey }

// Returns a file at the top whose name two of these exports give to messages of different minutes,
// if a numbered form of it has other bytes. So may a file that couldn't be read.
pub fn find(exports: Map<Digest, List<Message>>, survey: Survey) -> Text? {
  disputed = disputed_names(exports)
  paths = (survey.files.keys() + survey.skipped.keys()).filter(path => names.is_at_top(path))
  paths_by_name = paths.group_by(path => names.without_invisible_marks(path))
  for numbered in paths {
    name = names.without_number(names.without_invisible_marks(numbered)) else continue
    if not disputed.has(name) { continue }
    digest = survey.files.get(numbered)?.digest
    for path in paths_by_name.get(name) else continue {
      if digest is none or survey.files.get(path)?.digest != digest { return path }
    }
  }

  none
}

// If a name has several exports and several minutes, then two of its messages differ in both.
fn disputed_names(exports: Map<Digest, List<Message>>) -> Set<Text> {
  var sources = Map<Text, Set<Digest>>(), minutes = Map<Text, Set<Int>>()
  for source, messages in exports {
    for message in messages {
      name = message.attachment else continue
      sources.get_or_insert(name, Set()).add(source)
      minutes.get_or_insert(name, Set()).add(message.minute())
    }
  }

  Set.of(sources.keys().filter(name => sources[name].size > 1 and minutes[name].size > 1))
}
