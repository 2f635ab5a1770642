// Brings the catalog up to date with the files that are in the album now.
import ./catalog { Catalog }
import ./chat { Chat, Digest }
import ./names
import ./picture { Picture }
import ./survey { Survey }

// Returns the chat, with a picture for each message that has one.
pub fn update(edit catalog: Catalog, survey: Survey) -> Chat {
  var copies = Map<Digest, List<Text>>()
  for path, file in survey.files { copies.get_or_insert(file.digest, []).push(path) }
  for digest, edit picture in catalog.pictures {
    locate(edit picture, copies.get(digest) else continue)
  }

  var loose = Map<Text, Digest>()
  for path, file in survey.files {
    if names.is_at_top(path) { loose[path] = file.digest }
  }

  catalog.chat.attach(loose)
  chat = catalog.chat.with_guesses(Map())
  for entry in chat.entries {
    digest = entry.picture else continue
    name = entry.message.attachment else continue
    if not catalog.pictures.has(digest) { catalog.pictures[digest] = Picture.arrived(name) }
  }

  catalog.files = survey.files
  chat
}

// `copies` has the path of each file with this picture's contents.
fn locate(edit picture: Picture, copies: [Text]) {
  path = copies.first_where(path => picture.moving_to == path)
    else copies.first_where(path => path == picture.path)
    else return
  picture.found_at(path)
}
