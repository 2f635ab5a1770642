// Brings the catalog up to date with the files that are in the album now.
part sightings_terms

import ./catalog { Catalog }
import ./chat { Chat, Digest }
import ./export { Message }
import ./names
import ./picture { Picture }
import ./survey { File, Survey }

// Whether the file is at the top under the name that a message gave it, and either hasn't been in
// the album or is new beside its picture. If anything couldn't be read, that leaves out the copies
// of earlier pictures.
pub spec fn is_from_export(catalog: Catalog, survey: Survey, path: Text, file: File) -> Bool {
  opaque

  names.is_at_top(path)
    and (any entry in catalog.chat.entries { entry.message.attachment == path })
    and (not catalog.knows(file) or catalog.is_second_file(survey, path, file))
    and (survey.skipped.is_empty() or not catalog.pictures.has(file.digest))
}

// Returns the paths of the files that seem to have come straight from an export, and not from a
// person's hand.
// `just_sent` has the attachments of the exports that have come since the last run that finished,
// and `just_shown` has the messages that sent them.
pub fn update(
  edit catalog: Catalog,
  survey: Survey,
  just_sent: Set<Text>,
  just_shown: Set<Message>,
) -> Set<Text> {
  claim identical(catalog.files, survey.files)
  claim catalog.chat.keeps_messages(old catalog.chat)
  claim has_sound_matches(catalog.chat, old catalog, survey, just_sent)
  claim catalog.keeps_track(old catalog)
  claim every path in result {
    survey.files.get(path) is some(file) and (old catalog).may_be_unpacked(survey, path, file)
  }

  claim every path, file in survey.files {
    if is_from_export(old catalog, survey, path, file) {
      result.has(path) or catalog.was_placed_at(path)
    }
  }

  // A picture that's in some folder isn't taken for a removed one, or for a new arrival.
  claim every path in result {
    if survey.files.get(path) is some(file)
        and catalog.pictures.has(file.digest)
        and survey.has_filed(file.digest) {
      catalog.has_file(file.digest)
    }
  }

  claim every digest, picture in catalog.pictures {
    if not (old catalog.pictures).has(digest) and survey.has_filed(digest) {
      picture.standing is :placed and catalog.has_file(digest)
    }
  }

  unpacked = unpacked_paths(catalog, survey)
  just_unpacked = unpacked.filter(path => names.is_among(path, just_sent))
  own_files = own_files_at_top(catalog, survey, just_unpacked)
  untouched = untouched_paths(catalog, survey, just_unpacked)
  out_of_sight = files_out_of_sight(catalog, survey)
  copies = paths_by_digest(survey.files)
  find_known_pictures(edit catalog, survey, copies, unpacked, just_sent)
  placed = catalog.placed_paths()
  match_messages(edit catalog, survey, placed, untouched, just_sent, just_shown)
  add_new_pictures(edit catalog, copies)

  // A file at a person's path only counts once its picture is known, which it may be by now.
  if placed.any(path => catalog.is_held(survey, path)) {
    match_messages(edit catalog, survey, placed, untouched, just_sent, just_shown)
  }

  prove has_sound_matches(catalog.chat, old catalog, survey, just_sent) by {
    only_brought_files_match(catalog.chat, old catalog, survey, just_sent, just_unpacked, untouched)
  }

  // The moves and times that follow can wipe out the signs that these files are a person's.
  catalog.hold(placed, survey)
  catalog.own_files = own_files
  catalog.out_of_sight = out_of_sight
  catalog.files = survey.files
  unpacked.difference(placed)
}

// A file in a folder isn't recognized by a waiting message's undated name. If a person then takes
// it to the top, it's still theirs. This has to come before the new exports' messages are added.
pub fn hold_taken_files(edit catalog: Catalog, survey: Survey) {
  awaited = catalog.chat.awaited_names()
  namesakes = Set.of(catalog.files.filter_map((path, file) => {
    is_unknown = not names.is_at_top(path) and not catalog.pictures.has(file.digest)
    if is_unknown and awaited.has(names.without_invisible_marks(names.file_name(path))) {
      file
    } else {
      none
    }
  }))

  for path, file in survey.files {
    if names.is_at_top(path) and namesakes.has(file) { catalog.held_paths.add(path) }
  }
}

// Returns the old paths of the pictures that an interrupted move has left with two names.
pub fn half_moved(catalog: Catalog, survey: Survey) -> Set<Text> {
  claim every path in result { catalog.was_leaving(survey, path) }

  var paths = Set<Text>()
  for path, file in survey.files {
    picture = catalog.pictures.get(file.digest) else continue
    if picture.path != path { continue }
    arrived = survey.files.get(picture.moving_to else continue) else continue
    if arrived == file { paths.add(path) }
  }

  paths
}

// Whether `copies` has the paths of each picture's files, and no others.
spec fn lists_paths(copies: Map<Digest, List<Text>>, files: Map<Text, File>) -> Bool {
  (every path, file in files { copies.get(file.digest) is some(paths) and paths.has(path) })
    and every digest, paths in copies {
      every path in paths { files.get(path)?.digest == digest }
    }
}

fn paths_by_digest(files: Map<Text, File>) -> Map<Digest, List<Text>> {
  claim lists_paths(result, files)

  var paths = Map<Digest, List<Text>>()
  for path, file in files {
    invariant every digest, listed in paths {
      every other in listed { files.get(other)?.digest == digest }
    }

    paths.get_or_insert(file.digest, []).push(path)
  }

  paths
}

fn find_known_pictures(
  edit catalog: Catalog,
  survey: Survey,
  copies: Map<Digest, List<Text>>,
  unpacked: Set<Text>,
  just_sent: Set<Text>,
) {
  proved require lists_paths(copies, survey.files)
  proved require every path in unpacked { names.is_at_top(path) }
  claim catalog.keeps_track(old catalog)
  claim every digest, was in old catalog.pictures {
    if survey.has_filed(digest) and not survey.was_skipped(was.path) {
      catalog.pictures.get(digest) is some(now) and survey.files.get(now.path)?.digest == digest
    }
  }

  claim every digest, _ in catalog.pictures { (old catalog.pictures).has(digest) }

  for digest, edit picture in catalog.pictures {
    invariant catalog.keeps_track(old catalog)
    invariant every other, was in old catalog.pictures {
      if _rest.has(other) { catalog.pictures.get(other) == was }
    }

    invariant every other, was in old catalog.pictures {
      if not _rest.has(other) and survey.has_filed(other) and not survey.was_skipped(was.path) {
        catalog.pictures.get(other) is some(now) and survey.files.get(now.path)?.digest == other
      }
    }

    if survey.was_skipped(picture.path) { continue }
    paths = copies.get(digest) else continue
    own = catalog.files.get(picture.path) else catalog.out_of_sight.get(digest)
    path = locate(picture, own, paths, unpacked, survey.files, catalog.files)
    is_sent_again = names.is_among(path, just_sent) and unpacked.has(path) and path != picture.path
    if not is_sent_again { picture.found_at(path) }
  }
}

// `untouched` has the files at the top that no new export brought, so that only their names could
// match.
fn match_messages(
  edit catalog: Catalog,
  survey: Survey,
  placed: Set<Text>,
  untouched: Set<Text>,
  just_sent: Set<Text>,
  just_shown: Set<Message>,
) {
  claim catalog.chat.keeps_messages(old catalog.chat)
  claim has_matches_from(catalog.chat, old catalog.chat, survey, untouched)

  var loose = Map<Text, Digest>(), filed = Map<Text, Digest>(), spoken_for = Set<Text>()
  for path, file in survey.files {
    invariant every name, digest in loose { may_match(survey, untouched, name, digest) }

    name = names.without_invisible_marks(names.file_name(path))
    if not names.is_at_top(path) {
      filed[name] = file.digest
      continue
    }

    // An unknown file where a person had put a picture is their edit of it, and not a new arrival.
    if placed.has(path) and not catalog.pictures.has(file.digest) { continue }
    if not names.holds_date(name) {
      if untouched.has(path) { continue }
      if just_sent.has(name) or catalog.files.get(path) == file { spoken_for.add(name) }
    }

    loose[name] = file.digest
  }

  // A message that's still waiting may mean another picture that has its undated name. So it
  // doesn't get a file that came with some other export, or that it didn't get in an earlier run.
  matched = catalog.chat.matched_names()
  passed_over = catalog.chat.entries.filter(entry => {
    entry.picture is none
      and entry.message.attachment is some(name)
      and spoken_for.has(name)
      and not just_shown.has(entry.message)
      and (matched.has(name) or (filed.get(name) is some(other) and loose.get(name) != other))
  })

  catalog.chat.attach(loose, Set.of(passed_over.map(entry => entry.message)))
  catalog.chat.guess(filed)
}

fn add_new_pictures(edit catalog: Catalog, copies: Map<Digest, List<Text>>) {
  claim every digest, now in catalog.pictures {
    if not (old catalog.pictures).has(digest)
        and copies.get(digest) is some(paths)
        and paths.any(path => not names.is_at_top(path)) {
      now.standing is :placed and paths.has(now.path)
    }
  }

  claim every digest, was in old catalog.pictures { catalog.pictures.get(digest) == was }
  claim every digest, now in catalog.pictures {
    (old catalog.pictures).has(digest) or (now.standing is not :sorted and now.home is :undecided)
  }

  for entry in catalog.chat.entries {
    digest = entry.picture else continue
    if catalog.pictures.has(digest) { continue }
    catalog.pictures[digest] = match copies[digest].first_where(path => not names.is_at_top(path)) {
      some(path) => Picture.placed(path)
      none => Picture.arrived(
        copies[digest].first_where(
          path => entry.message.attachment == names.without_invisible_marks(path)
        ) else panic("a message is only matched with a file that it names")
      )
    }
  }
}

fn unpacked_paths(catalog: Catalog, survey: Survey) -> Set<Text> {
  claim every path in result {
    survey.files.get(path) is some(file) and catalog.may_be_unpacked(survey, path, file)
  }

  claim every path in result {
    if survey.files.get(path) is some(file) and catalog.pictures.get(file.digest) is some(picture) {
      not survey.was_skipped(picture.path)
    }
  }

  claim every path, file in survey.files {
    if is_from_export(catalog, survey, path, file) { result.has(path) }
  }

  attachments = Set.of(catalog.chat.entries.filter_map(entry => entry.message.attachment))
  intact = intact_pictures(catalog, survey)
  var unpacked = Set<Text>()
  for path, file in survey.files {
    if not names.is_at_top(path) or not names.is_among(path, attachments) { continue }

    // An export's copy can have its picture's time too, if its files carry their messages' times.
    if came_from_album(catalog, file) and not is_new_copy(catalog, survey, intact, path, file) {
      continue
    }

    // Until its picture can be seen again, this could be an extra copy or the only one.
    if catalog.pictures.get(file.digest) is some(picture) and survey.was_skipped(picture.path) {
      continue
    }

    unpacked.add(path)
  }

  unpacked
}

fn own_files_at_top(catalog: Catalog, survey: Survey, unpacked: Set<Text>) -> Set<File> {
  Set.of(survey.files.filter_map((path, file) => {
    is_own = names.is_at_top(path) and came_from_album(catalog, file) and not unpacked.has(path)
    if is_own { file } else { none }
  }))
}

fn untouched_paths(catalog: Catalog, survey: Survey, unpacked: Set<Text>) -> Set<Text> {
  claim every path, file in survey.files {
    if names.is_at_top(path) and not result.has(path) {
      unpacked.has(path) or not has_album_time(catalog, file)
    }
  }

  Set.of(survey.files.filter_map((path, file) => {
    is_own = names.is_at_top(path) and is_untouched(catalog, file) and not unpacked.has(path)
    if is_own { path } else { none }
  }))
}

// A move keeps the time that we gave a file. If an export has since been copied over it, it still
// has its inode. A wrong yes only leaves a file at the top.
fn came_from_album(catalog: Catalog, file: File) -> Bool {
  if not catalog.pictures.has(file.digest) { return false }
  is_untouched(catalog, file) or file.is_same_as(catalog.file_of(file.digest))
}

// Whether the file has the time that we gave its picture, or the last run knew it for the album's.
fn is_untouched(catalog: Catalog, file: File) -> Bool {
  catalog.pictures.get(file.digest)?.dating?.modified == file.stat.modified
    or catalog.own_files.has(file)
}

// Whether this file has appeared since the last run, while its picture has another file in its
// place, or is `intact` elsewhere. The picture's own file doesn't count, even if it left a copy.
fn is_new_copy(
  catalog: Catalog,
  survey: Survey,
  intact: Set<Digest>,
  path: Text,
  file: File,
) -> Bool {
  proved require lists_intact(intact, catalog, survey) and survey.files.get(path) == file
  claim if result { catalog.is_fresh_copy(survey, path, file) }
  claim if catalog.is_second_file(survey, path, file) { result }

  picture = catalog.pictures.get(file.digest) else return false

  // A copy that had to wait for its picture to be readable is still new.
  if file.is_same_as(catalog.files.get(path)) and not catalog.out_of_sight.has(file.digest) {
    return false
  }

  was = catalog.last_file_of(file.digest)
  if intact.has(file.digest) and not file.is_same_as(was) { return true }
  [picture.path, picture.moving_to else picture.path].any(place => {
    place != path
      and survey.files.get(place) is some(other)
      and other.digest == file.digest
      and (was != file or was == other)
  })
}

// Returns the pictures whose own files are still somewhere in the album.
fn intact_pictures(catalog: Catalog, survey: Survey) -> Set<Digest> {
  claim lists_intact(result, catalog, survey)

  Set.of(survey.files.filter_map((_, file) => {
    if file.is_same_as(catalog.last_file_of(file.digest)) { file.digest } else { none }
  }))
}

fn files_out_of_sight(catalog: Catalog, survey: Survey) -> Map<Digest, File> {
  Map.of_pairs(catalog.pictures.filter_map((digest, picture) => {
    if survey.was_skipped(picture.path) { (digest, try catalog.last_file_of(digest)) } else { none }
  }))
}

// Returns which of the files with this picture's contents is the picture itself. A file that's
// moved keeps the inode of the file that it `was`. If none has that, as after a restore, at least a
// copy that was in the last run's files, `before`, isn't the one that has been moved.
fn locate(
  picture: Picture,
  was: File?,
  copies: [Text],
  unpacked: Set<Text>,
  now: Map<Text, File>,
  before: Map<Text, File>,
) -> Text {
  claim copies.has(result)
  claim if copies.any(path => not unpacked.has(path)) {
    not unpacked.has(result) or result == picture.path or picture.moving_to == result
  }

  originals = Set.of(copies.filter(path => now.get(path) is some(file) and file.is_same_as(was)))

  // It may have left its place, and an export or a person may have put another file there.
  is_replaced = copies.any(path => {
    has_left = originals.has(path) and now.get(path) == was and not originals.has(picture.path)
    (has_left or unpacked.has(picture.path)) and not unpacked.has(path) and not before.has(path)
  })

  copies.first_where(path => picture.moving_to == path)
    else copies.first_where(path => path == picture.path and not is_replaced)
    else copies.min_by(path => {
      (unpacked.has(path), not originals.has(path), before.has(path), names.is_at_top(path))
    })
    else panic("only a picture that has a copy is located")
}
