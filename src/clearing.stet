// Decides which files in the copies' folder may be deleted, without touching the disk.
import ./chat { Digest }
import ./names
import ./survey { File }

// A file in the copies' folder, and a picture in the album that has the same bytes.
pub data Extra { path: Text, file: File, original_path: Text, original: File }

// `kept` has the files that may be the only copy of a picture.
pub data Clearing { extras: List<Extra> = [], kept: List<Text> = [] }

pub fn Clearing.bytes(self) -> Int { @extras.sum(extra => extra.file.stat.size) }

// Having been set aside doesn't make a file extra, since the family may have deleted or edited its
// picture since then.
pub fn choose(copies: Map<Text, File>, pictures: Map<Text, File>) -> Clearing {
  var originals = Map<Digest, Text>()
  for path, file in pictures {
    if not names.is_hidden(path) { originals[file.digest] = path }
  }

  var chosen = Clearing {}
  for path, file in copies {
    if names.folder_of(path) == names.copies_folder
        and originals.get(file.digest) is some(original_path) {
      chosen.extras.push(Extra { path, file, original_path, original: pictures[original_path] })
    } else {
      chosen.kept.push(path)
    }
  }

  chosen
}
