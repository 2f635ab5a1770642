// All that's remembered from one run to the next.
part catalog_terms

import bytes { Bytes }
import io
import sha256
import ./chat { Chat, Digest }
import ./names
import ./picture { Dating, Home, Picture }
import ./survey { File, Survey }

pub data Catalog {
  exports: Set<Digest> = Set(),  // those that have been imported in full
  chat: Chat = Chat(),
  pictures: Map<Digest, Picture> = Map(),
  greetings_folder: Text = "Greetings",
  files: Map<Text, File> = Map(),  // This saves reading a file again if it hasn't changed.
  // Paths at the top whose files are a person's, though no picture is marked as placed there.
  // Either they had put a picture at that path, and another file is there now (`Catalog.hold`), or
  // they took an unrecognized file there from a folder (`top_files.hold_taken_files`).
  held_paths: Set<Text> = Set(),
  // The files at the top that came from the album, whatever time their pictures have got since.
  own_files: Set<File> = Set(),
  made_folders: Set<Text> = Set(),  // the occasions' folders that the program named
  trip_folders: Set<Text> = Set(),  // those of them that a gather made into trips
  vacated: Set<Text> = Set(),  // the folders that a gather has yet to remove, if they're empty
  lists_made_folders: Bool = false,  // An earlier version didn't.
  // The pictures that only seem to be favorites, until they join the occasions of their folders.
  joining: Set<Digest> = Set(),
  stand_ins: Set<Digest> = Set(),           // the pictures of which only a person's copy is left
  out_of_sight: Map<Digest, File> = Map(),  // the last files of the pictures that couldn't be read
}

pub Catalog is Bytes { is_saved = true }

const checksum_bytes = 32

// It begins with a checksum, since a catalog that's subtly damaged could misplace pictures.
pub fn Catalog.encode(self) -> List<u8> {
  body = bytes.encode(self)
  concat([sha256.sha256(body), body])
}

pub fn Catalog.decode(saved: [u8]) -> Catalog? {
  checksum = try saved.slice(0, checksum_bytes)
  body = saved[checksum_bytes..]
  if sha256.sha256(body)[..] != checksum { return none }
  bytes.try_decode<Catalog>(body)
}

test "a catalog with any byte changed is refused" {
  var saved = Catalog {}.encode()
  expect Catalog.decode(saved) == Catalog {}
  saved[each(0..saved.size)] ^= 1
  expect Catalog.decode(saved) is none
}

// Returns none if the picture is no longer in the album.
pub fn Catalog.file_of(self, digest: Digest) -> File? {
  file = try @files.get(@pictures[digest].path)
  if file.digest == digest { file } else { none }
}

// The same, even if the last run couldn't read it.
pub fn Catalog.last_file_of(self, digest: Digest) -> File? {
  if @pictures.has(digest) { @file_of(digest) else @out_of_sight.get(digest) } else { none }
}

// Returns the folder that the picture is in, or none if it's at the top or the family removed it.
pub fn Catalog.folder_of(self, digest: Digest) -> Text? {
  folder = names.folder_of(@pictures[digest].path)
  if @file_of(digest) is none or folder == "" or folder == names.removed_folder {
    none
  } else {
    folder
  }
}

// Whether the file at this path is a picture that the program put there.
pub fn Catalog.is_sorted_at(self, path: Str) -> Bool {
  file = @files.get(path) else return false
  @pictures.get(file.digest) is some(picture)
    and picture.path == path
    and picture.standing is :sorted
}

pub fn Catalog.greetings(self) -> Set<Digest> {
  Set.of(@pictures.keys().filter(digest => @pictures[digest].home is :greetings))
}

pub fn Catalog.pictures_in(self, folder: Str) -> List<Digest> {
  @pictures.keys().filter(digest => @folder_of(digest) == folder)
}

// This includes the last path of a picture that's gone, since the file there may be an edit of it.
pub fn Catalog.placed_paths(self) -> Set<Text> {
  claim every path in result { @was_placed_at(path) }

  @held_paths.union(Set.of(@pictures.filter_map((_, picture) => if picture.standing is :placed {
    picture.path
  } else {
    none
  })))
}

// Whether there may be a file at the top by this name, other than a picture that was placed there.
pub fn Catalog.is_held(self, survey: Survey, path: Text) -> Bool {
  if not names.is_at_top(path) { return false }
  file = survey.files.get(path) else return survey.was_skipped(path)
  picture = @pictures.get(file.digest) else return true
  picture.path != path or picture.standing is not :placed
}

// Remembers each of these paths for as long as another file is there.
pub fn Catalog.hold(edit self, placed: Set<Text>, survey: Survey) {
  claim every path in placed {
    if names.is_at_top(path) and survey.files.has(path) { @was_placed_at(path) }
  }

  @held_paths = Set.of(placed.keys().filter(path => @is_held(survey, path)))
}

pub fn Catalog.record_time(edit self, path: Str, sent: Moment, stat: io.Stat) {
  claim @keeps_placed(old self)

  @files[path].stat = stat
  @pictures[@files[path].digest].dating = Dating { sent, modified: stat.modified }
}

// The file is the picture itself, and not an extra copy, unless it went to a hidden folder.
pub fn Catalog.record_move(edit self, file: File, from: Str, to: Str) {
  claim @keeps_placed(old self)

  _ = @files.swap_remove(from)
  if names.is_hidden(to) { return }
  @files[to] = file
  @pictures[file.digest].found_at(to)
}
