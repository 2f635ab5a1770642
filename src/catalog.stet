// All that's remembered from one run to the next.
import bytes { Bytes }
import io
import sha256
import ./chat { Chat, Digest }
import ./names
import ./picture { Dating, Home, Picture }
import ./survey { File }

pub data Catalog {
  exports: Set<Digest> = Set(),  // those that have been imported in full
  chat: Chat = Chat(),
  pictures: Map<Digest, Picture> = Map(),
  greetings_folder: Text = "Greetings",
  files: Map<Text, File> = Map(),  // This saves reading a file again if it hasn't changed.
}

pub Catalog is Bytes { is_saved = true }

const checksum_bytes = 32

// It begins with a checksum, since a catalog that's subtly damaged could misplace pictures.
pub fn Catalog.encode(self) -> List<u8> {
  body = bytes.encode(self)
  concat([sha256.sha256(body), body])
}

pub fn Catalog.decode(saved: [u8]) -> Catalog? {
  checksum = try saved.slice(0, checksum_bytes)
  body = saved[checksum_bytes..]
  if sha256.sha256(body)[..] != checksum { return none }
  bytes.try_decode<Catalog>(body)
}

test "a catalog with any byte changed is refused" {
  var saved = Catalog {}.encode()
  expect Catalog.decode(saved) == Catalog {}
  saved[each(0..saved.size)] ^= 1
  expect Catalog.decode(saved) is none
}

// Whether this file, going by its time or its inode, is one that we had in the album.
pub spec fn Catalog.knows(self, file: File) -> Bool {
  opaque

  @pictures.get(file.digest) is some(picture)
    and ((picture.dating is some(dating) and dating.modified == file.stat.modified)
      or (@files.get(picture.path) is some(was)
        and was.digest == file.digest
        and was.stat.is_same_file(file.stat)))
}

// Whether a file that's found at this path is the program's to move. It is if it's where the
// program left it, or else if it's at the top and hasn't been in the album before.
pub spec fn Catalog.may_move(self, path: Str, file: File) -> Bool {
  (@pictures.get(file.digest) is some(picture) and picture.is_ours_at(path))
    or (names.is_at_top(path) and not @knows(file))
}

// The picture whose own file is at this path, so none for an extra copy.
pub spec fn Catalog.picture_at(self, path: Str) -> Picture? {
  file = @files.get(path) else return none
  picture = @pictures.get(file.digest) else return none
  if picture.path == path { picture } else { none }
}

// Whether the picture is at the path that's recorded for it.
pub spec fn Catalog.has_file(self, digest: Digest) -> Bool {
  @pictures.get(digest) is some(picture) and @files.get(picture.path)?.digest == digest
}

pub spec fn Catalog.home_of(self, digest: Digest) -> Home {
  if @pictures.get(digest) is some(picture) { picture.home } else { :undecided }
}

// Whether a person has put a picture at this path.
pub spec fn Catalog.is_placed(self, path: Str) -> Bool {
  @picture_at(path) is some(picture) and picture.standing is :placed
}

// The same, even if another file is there now.
pub spec fn Catalog.was_placed_at(self, path: Str) -> Bool {
  opaque

  any _, picture in @pictures { picture.standing is :placed and picture.path == path }
}

// Whether every picture that was a person's in the `earlier` catalog still is.
pub spec fn Catalog.keeps_placed(self, earlier: Catalog) -> Bool {
  every digest, was in earlier.pictures {
    if was.standing is :placed {
      @pictures.get(digest) is some(now) and now.standing is :placed
    }
  }
}

// Whether this has each of the `earlier` catalog's pictures, as a person's unless it's where we
// left it. A picture that's new here hasn't been sorted, or given a home.
pub spec fn Catalog.keeps_track(self, earlier: Catalog) -> Bool {
  every digest: Digest {
    match earlier.pictures.get(digest) {
      some(was) =>
        @pictures.get(digest) is some(now) and (now.standing is :placed or was.is_ours_at(now.path))
      none => if @pictures.get(digest) is some(now) {
        now.standing is not :sorted and now.home is :undecided
      }
    }
  }
}

// Whether this has the same messages, files and pictures as `earlier`, all in the same places.
pub spec fn Catalog.has_same_places(self, earlier: Catalog) -> Bool {
  identical(@chat, earlier.chat) and identical(@files, earlier.files) and every digest: Digest {
    match earlier.pictures.get(digest) {
      some(was) =>
        @pictures.get(digest) is some(now) and now.path == was.path and now.standing == was.standing
      none => not @pictures.has(digest)
    }
  }
}

// Whether each picture that's waiting, and had no home in the `earlier` catalog, still has none.
pub spec fn Catalog.keeps_undecided(self, earlier: Catalog) -> Bool {
  every digest, picture in @pictures {
    if picture.standing is :waiting and earlier.home_of(digest) is :undecided {
      picture.home is :undecided
    }
  }
}

// Whether the home of each picture that we sorted is the folder that it's in, greetings aside.
pub spec fn Catalog.sorted_pictures_are_home(self) -> Bool {
  every digest, picture in @pictures {
    folder = names.folder_of(picture.path)
    if picture.standing is :sorted
        and @has_file(digest)
        and folder != ""
        and folder != names.removed_folder {
      picture.home is :greetings or (picture.home is :occasion(home) and home == folder)
    }
  }
}

// Returns none if the picture is no longer in the album.
pub fn Catalog.file_of(self, digest: Digest) -> File? {
  file = try @files.get(@pictures[digest].path)
  if file.digest == digest { file } else { none }
}

// Returns the folder that the picture is in, or none if it's at the top or the family removed it.
pub fn Catalog.folder_of(self, digest: Digest) -> Text? {
  folder = names.folder_of(@pictures[digest].path)
  if @file_of(digest) is none or folder == "" or folder == names.removed_folder {
    none
  } else {
    folder
  }
}

pub fn Catalog.pictures_in(self, folder: Str) -> List<Digest> {
  @pictures.keys().filter(digest => @folder_of(digest) == folder)
}

// This includes the last path of a picture that's gone, since the file there may be an edit of it.
pub fn Catalog.placed_paths(self) -> Set<Text> {
  claim every path in result { @was_placed_at(path) }

  Set.of(@pictures.filter_map((_, picture) => if picture.standing is :placed {
    picture.path
  } else {
    none
  }))
}

pub fn Catalog.record_time(edit self, path: Str, sent: Moment, stat: io.Stat) {
  claim @keeps_placed(old self)

  @files[path].stat = stat
  @pictures[@files[path].digest].dating = Dating { sent, modified: stat.modified }
}

// The file is the picture itself, and not an extra copy, unless it went to a hidden folder.
pub fn Catalog.record_move(edit self, from: Str, to: Str) {
  claim @keeps_placed(old self)

  file = @files.swap_remove(from) else panic("only surveyed files are moved")
  if names.is_hidden(to) { return }
  @files[to] = file
  @pictures[file.digest].found_at(to)
}
