// Decides which files in the copies' folder may be deleted, without touching the disk.
import ./chat { Digest }
import ./names
import ./survey { File }

// A file in the copies' folder, and a picture in the album that has the same bytes.
pub data Extra { path: Text, file: File, original_path: Text, original: File }

// Whether deleting the file leaves its bytes in the album, outside any hidden folder.
pub spec fn Extra.is_spare(self) -> Bool {
  names.folder_of(@path) == ".occasions/copies"
    and not @original_path.starts_with(".")
    and not @original_path.contains("/.")
    and @original.digest == @file.digest
}

// `only_copies` has the files that may be the only copy of a picture.
pub data Clearing { extras: List<Extra> = [], only_copies: List<Text> = [] }

pub fn Clearing.bytes(self) -> Int { @extras.sum(extra => extra.file.stat.size) }

// Having been set aside doesn't make a file extra, since the family may have deleted or edited its
// picture since then.
pub fn choose(copies: Map<Text, File>, pictures: Map<Text, File>) -> Clearing {
  claim every extra in result.extras {
    extra.is_spare()
      and copies.get(extra.path) == extra.file
      and pictures.get(extra.original_path) == extra.original
  }

  // Each file is chosen once or left, and none is left if the album has its bytes.
  claim every j, extra in result.extras {
    every i in 0..j { result.extras[i].path != extra.path }
  }

  claim every path, file in copies {
    result.extras.any(extra => extra.path == path)
      or (result.only_copies.has(path)
        and (names.folder_of(path) != names.copies_folder or every other, picture in pictures {
          names.is_hidden(other) or picture.digest != file.digest
        }))
  }

  var originals = Map<Digest, Text>()
  for path, file in pictures {
    invariant every digest, other in originals {
      not names.is_hidden(other) and pictures.get(other)?.digest == digest
    }

    invariant every other, picture in pictures {
      _rest.has(other) or names.is_hidden(other) or originals.has(picture.digest)
    }

    if not names.is_hidden(path) { originals[file.digest] = path }
  }

  var chosen = Clearing {}
  for path, file in copies {
    invariant every extra in chosen.extras {
      not _rest.has(extra.path)
        and extra.is_spare()
        and copies.get(extra.path) == extra.file
        and pictures.get(extra.original_path) == extra.original
    }

    invariant every j, extra in chosen.extras {
      every i in 0..j { chosen.extras[i].path != extra.path }
    }

    invariant every done, seen in copies {
      _rest.has(done)
        or chosen.extras.any(extra => extra.path == done)
        or (chosen.only_copies.has(done)
          and (names.folder_of(done) != names.copies_folder or not originals.has(seen.digest)))
    }

    if names.folder_of(path) == names.copies_folder
        and originals.get(file.digest) is some(original_path) {
      chosen.extras.push(Extra { path, file, original_path, original: pictures[original_path] })
    } else {
      chosen.only_copies.push(path)
    }
  }

  chosen
}
