// Brings the catalog up to date with the files that are in the album now.
import ./catalog { Catalog }
import ./chat { Chat, Digest }
import ./names
import ./picture { Picture }
import ./survey { File, Survey }

// Returns the chat, with a picture for each message that has one.
pub fn update(edit catalog: Catalog, survey: Survey) -> Chat {
  var copies = Map<Digest, List<Text>>()
  for path, file in survey.files { copies.get_or_insert(file.digest, []).push(path) }
  for digest, edit picture in catalog.pictures {
    locate(edit picture, copies.get(digest) else continue, catalog.files)
  }

  catalog.files = survey.files
  placed = catalog.placed_paths()
  var loose = Map<Text, Digest>(), filed = Map<Text, Digest>()
  for path, file in survey.files {
    if not names.is_at_top(path) {
      filed[names.file_name(path)] = file.digest
    } else if not placed.has(path) {
      loose[path] = file.digest
    }
  }

  catalog.chat.attach(loose)
  chat = catalog.chat.with_guesses(filed)
  for entry in chat.entries {
    digest = entry.picture else continue
    if catalog.pictures.has(digest) { continue }
    catalog.pictures[digest] = match copies[digest].first_where(path => not names.is_at_top(path)) {
      some(path) => Picture.placed(path)
      none => Picture.arrived(entry.message.attachment else panic("a picture has a name"))
    }
  }

  chat
}

// `copies` has the path of each file with this picture's contents, and `before` the last run's
// files. A copy that was there then, as in a folder of favorites, isn't the one that was moved.
fn locate(edit picture: Picture, copies: [Text], before: Map<Text, File>) {
  path = copies.first_where(path => picture.moving_to == path)
    else copies.first_where(path => path == picture.path)
    else copies.min_by(path => (names.is_at_top(path), before.has(path)))
    else return
  picture.found_at(path)
}
