// Decides whose each file at the top of the album is: an export's, which a run may move, or a
// person's, which stays. Whatever this says, a file also stays if its path is one of the catalog's
// `placed_paths`.
part top_files_terms

import ./catalog { Catalog }
import ./chat { Digest }
import ./names
import ./survey { File, Survey }

pub data TopFiles {
  // These seem to have come straight from an export, old or new.
  unpacked: Set<Text> = Set(),
  // A new export names these unpacked files. So they're that export's, even if they look like the
  // album's, and they're in neither of the sets below.
  just_unpacked: Set<Text> = Set(),
  // These show a sign of having been in the album. The catalog keeps them as its `own_files`.
  from_album: Set<File> = Set(),
  // The sign that these show is their time, so no export has written to them.
  untouched: Set<Text> = Set(),
}

// `just_sent` has the attachments of the exports that are new in this run.
pub fn TopFiles.of(catalog: Catalog, survey: Survey, just_sent: Set<Text>) -> TopFiles {
  claim every path in result.unpacked {
    survey.files.get(path) is some(file) and catalog.may_be_unpacked(survey, path, file)
  }

  claim every path in result.unpacked {
    if survey.files.get(path) is some(file) and catalog.pictures.get(file.digest) is some(picture) {
      not survey.was_skipped(picture.path)
    }
  }

  claim every path, file in survey.files {
    if is_from_export(catalog, survey, path, file) { result.unpacked.has(path) }
  }

  claim every path in result.just_unpacked {
    result.unpacked.has(path) and names.is_among(path, just_sent)
  }

  claim every path, file in survey.files {
    if names.is_at_top(path) and not result.untouched.has(path) {
      result.just_unpacked.has(path) or not has_album_time(catalog, file)
    }
  }

  attachments = Set.of(catalog.chat.entries.filter_map(entry => entry.message.attachment))
  intact = intact_pictures(catalog, survey)
  var top = TopFiles {}
  for path, file in survey.files {
    if not names.is_at_top(path) { continue }
    sign = sign_of_album(catalog, file)

    // An export's copy can have its picture's time too, if its files carry their messages' times.
    is_unpacked = names.is_among(path, attachments)
      and (sign is none or is_new_copy(catalog, survey, intact, path, file))
      and not waits_for_picture(catalog, survey, file)
    if is_unpacked { top.unpacked.add(path) }
    if is_unpacked and names.is_among(path, just_sent) {
      top.just_unpacked.add(path)
    } else if sign is not none {
      top.from_album.add(file)
      if sign == :time { top.untouched.add(path) }
    }
  }

  top
}

// What shows that a file has been in the album. A wrong sign only leaves a file at the top.
type Sign =
  | time   // It has the time that we gave it, which a move keeps, or the last run knew it as it is.
  | inode  // It only has its picture's inode, as when an export has been copied over it.

fn sign_of_album(catalog: Catalog, file: File) -> Sign? {
  picture = try catalog.pictures.get(file.digest)
  if picture.dating?.modified == file.stat.modified or catalog.own_files.has(file) { return :time }
  if file.is_same_as(catalog.file_of(file.digest)) { :inode } else { none }
}

// Until its picture can be read again, a file could be an extra copy or the only one.
fn waits_for_picture(catalog: Catalog, survey: Survey, file: File) -> Bool {
  catalog.pictures.get(file.digest) is some(picture) and survey.was_skipped(picture.path)
}

// Whether this file has appeared since the last run, while its picture is `intact` elsewhere, or
// has another file in its place.
fn is_new_copy(
  catalog: Catalog,
  survey: Survey,
  intact: Set<Digest>,
  path: Text,
  file: File,
) -> Bool {
  proved require lists_intact(intact, catalog, survey) and survey.files.get(path) == file
  claim if result { catalog.is_fresh_copy(survey, path, file) }
  claim if catalog.is_second_file(survey, path, file) { result }

  picture = catalog.pictures.get(file.digest) else return false

  // A copy that had to wait for its picture to be readable is still new.
  if file.is_same_as(catalog.files.get(path)) and not catalog.out_of_sight.has(file.digest) {
    return false
  }

  own = catalog.last_file_of(file.digest)
  if intact.has(file.digest) and not file.is_same_as(own) { return true }
  [picture.path, picture.moving_to else picture.path].any(place => {
    in_place = survey.files.get(place) else return false

    // If this is the picture's own file, a person has moved it here and left a copy in its place.
    // But if both are that file, they're hard links, and the picture hasn't moved.
    was_moved_here = own == file and own != in_place
    place != path and in_place.digest == file.digest and not was_moved_here
  })
}

// Returns the pictures whose own files are still somewhere in the album.
fn intact_pictures(catalog: Catalog, survey: Survey) -> Set<Digest> {
  claim lists_intact(result, catalog, survey)

  Set.of(survey.files.filter_map((_, file) => {
    if file.is_same_as(catalog.last_file_of(file.digest)) { file.digest } else { none }
  }))
}

// A file in a folder isn't recognized by a waiting message's undated name. If a person then takes
// it to the top, it's still theirs. This has to come before the new exports' messages are added.
pub fn hold_taken_files(edit catalog: Catalog, survey: Survey) {
  awaited = catalog.chat.awaited_names()
  namesakes = Set.of(catalog.files.filter_map((path, file) => {
    is_unknown = not names.is_at_top(path) and not catalog.pictures.has(file.digest)
    if is_unknown and awaited.has(names.without_invisible_marks(names.file_name(path))) {
      file
    } else {
      none
    }
  }))

  for path, file in survey.files {
    if names.is_at_top(path) and namesakes.has(file) { catalog.held_paths.add(path) }
  }
}
