// All that's remembered from one run to the next.
import bytes { Bytes }
import ./chat { Chat, Digest }
import ./picture { Picture }
import ./survey { File }

pub data Catalog {
  exports: Set<Digest> = Set(),  // those that have been imported in full
  chat: Chat = Chat {},
  pictures: Map<Digest, Picture> = Map(),
  files: Map<Text, File> = Map(),  // This saves reading a file again if it hasn't changed.
}

pub Catalog is Bytes { is_saved = true }

pub fn Catalog.record_move(edit self, from: Str, to: Str) {
  file = @files.swap_remove(from) else panic("only surveyed files are moved")
  if edit @pictures.get(file.digest) is some(picture) and picture.path == from {
    picture.found_at(to)
  }

  @files[to] = file
}
