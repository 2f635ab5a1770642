// Brings the catalog up to date with the files that are in the album now.
part sightings_terms

import ./catalog { Catalog }
import ./chat { Chat, Digest }
import ./export { Message, attachments_of }
import ./names
import ./picture { Picture }
import ./survey { File, Survey }
import ./top_files { TopFiles, has_album_time, is_from_export }

// Returns the paths of the files that seem to have come straight from an export, and not from a
// person's hand. `just_shown` has the messages that send a picture in the exports that have come
// since the last run that finished.
pub fn update(edit catalog: Catalog, survey: Survey, just_shown: Set<Message>) -> Set<Text> {
  claim identical(catalog.files, survey.files)
  claim catalog.chat.keeps_messages(old catalog.chat)
  claim has_sound_matches(catalog.chat, old catalog, survey, just_shown)
  claim catalog.keeps_track(old catalog)
  claim every path in result {
    survey.files.get(path) is some(file) and (old catalog).may_be_unpacked(survey, path, file)
  }

  claim every path, file in survey.files {
    if is_from_export(old catalog, survey, path, file) {
      result.has(path) or catalog.was_placed_at(path)
    }
  }

  // A picture that's in some folder isn't taken for a removed one, or for a new arrival.
  claim every path in result {
    if survey.files.get(path) is some(file)
        and catalog.pictures.has(file.digest)
        and survey.has_filed(file.digest) {
      catalog.has_file(file.digest)
    }
  }

  claim every digest, picture in catalog.pictures {
    if not (old catalog.pictures).has(digest) and survey.has_filed(digest) {
      picture.standing is :placed and catalog.has_file(digest)
    }
  }

  top = TopFiles.of(catalog, survey, attachments_of(just_shown))
  out_of_sight = files_out_of_sight(catalog, survey)
  paths_by_picture = paths_by_digest(survey.files)
  find_known_pictures(edit catalog, survey, paths_by_picture, top)
  placed = catalog.placed_paths()
  match_messages(edit catalog, survey, placed, top.untouched, just_shown)
  add_new_pictures(edit catalog, paths_by_picture)

  // A file at a person's path only counts once its picture is known, which it may be by now.
  if placed.any(path => catalog.is_held(survey, path)) {
    match_messages(edit catalog, survey, placed, top.untouched, just_shown)
  }

  prove has_sound_matches(catalog.chat, old catalog, survey, just_shown) by {
    only_brought_files_match(catalog.chat, old catalog, survey, just_shown, top)
  }

  // The moves and times that follow can wipe out the signs that these files are a person's.
  catalog.hold(placed, survey)
  catalog.own_files = top.from_album
  catalog.out_of_sight = out_of_sight
  catalog.files = survey.files
  top.unpacked.difference(placed)
}

// Returns the old paths of the pictures that an interrupted move has left with two names.
pub fn half_moved(catalog: Catalog, survey: Survey) -> Set<Text> {
  claim every path in result { catalog.was_leaving(survey, path) }

  var paths = Set<Text>()
  for path, file in survey.files {
    picture = catalog.pictures.get(file.digest) else continue
    if picture.path != path { continue }
    arrived = survey.files.get(picture.moving_to else continue) else continue
    if arrived == file { paths.add(path) }
  }

  paths
}

// Whether `paths_by_picture` has the paths of each picture's files, and no others.
spec fn lists_paths(paths_by_picture: Map<Digest, List<Text>>, files: Map<Text, File>) -> Bool {
  (every path, file in files {
    paths_by_picture.get(file.digest) is some(paths) and paths.has(path)
  })
    and every digest, paths in paths_by_picture {
      every path in paths { files.get(path)?.digest == digest }
    }
}

fn paths_by_digest(files: Map<Text, File>) -> Map<Digest, List<Text>> {
  claim lists_paths(result, files)

  var paths = Map<Digest, List<Text>>()
  for path, file in files {
    invariant every digest, listed in paths {
      every other in listed { files.get(other)?.digest == digest }
    }

    paths.get_or_insert(file.digest, []).push(path)
  }

  paths
}

fn find_known_pictures(
  edit catalog: Catalog,
  survey: Survey,
  paths_by_picture: Map<Digest, List<Text>>,
  top: TopFiles,
) {
  proved require lists_paths(paths_by_picture, survey.files)
  proved require every path in top.just_unpacked { top.unpacked.has(path) }
  proved require every path in top.unpacked { names.is_at_top(path) }
  claim catalog.keeps_track(old catalog)
  claim every digest, was in old catalog.pictures {
    if survey.has_filed(digest) and not survey.was_skipped(was.path) {
      catalog.pictures.get(digest) is some(now) and survey.files.get(now.path)?.digest == digest
    }
  }

  claim every digest, _ in catalog.pictures { (old catalog.pictures).has(digest) }

  for digest, edit picture in catalog.pictures {
    invariant catalog.keeps_track(old catalog)
    invariant every other, was in old catalog.pictures {
      if _rest.has(other) { catalog.pictures.get(other) == was }
    }

    invariant every other, was in old catalog.pictures {
      if not _rest.has(other) and survey.has_filed(other) and not survey.was_skipped(was.path) {
        catalog.pictures.get(other) is some(now) and survey.files.get(now.path)?.digest == other
      }
    }

    if survey.was_skipped(picture.path) { continue }
    paths = paths_by_picture.get(digest) else continue
    own = catalog.files.get(picture.path) else catalog.out_of_sight.get(digest)
    found = locate(picture, paths.map(path => Candidate {
      path,
      is_unpacked: top.unpacked.has(path),
      is_new_here: not catalog.files.has(path),
      has_inode: survey.files[path].is_same_as(own),
      is_unchanged: own == survey.files[path],
    }))

    // If all that's left is a new export's file, the picture was removed and has come back.
    is_sent_again = top.just_unpacked.has(found) and found != picture.path
    if not is_sent_again { picture.found_at(found) }
  }
}

// `untouched` has the files at the top that no new export brought, so that only their names could
// match.
fn match_messages(
  edit catalog: Catalog,
  survey: Survey,
  placed: Set<Text>,
  untouched: Set<Text>,
  just_shown: Set<Message>,
) {
  claim catalog.chat.keeps_messages(old catalog.chat)
  claim has_matches_from(catalog.chat, old catalog.chat, survey, untouched)

  just_sent = attachments_of(just_shown)
  var loose = Map<Text, Digest>(), filed = Map<Text, Digest>(), spoken_for = Set<Text>()
  for path, file in survey.files {
    invariant every name, digest in loose { may_match(survey, untouched, name, digest) }

    name = names.without_invisible_marks(names.file_name(path))
    if not names.is_at_top(path) {
      filed[name] = file.digest
      continue
    }

    // An unknown file where a person had put a picture is their edit of it, and not a new arrival.
    if placed.has(path) and not catalog.pictures.has(file.digest) { continue }
    if not names.holds_date(name) {
      if untouched.has(path) { continue }
      if just_sent.has(name) or catalog.files.get(path) == file { spoken_for.add(name) }
    }

    loose[name] = file.digest
  }

  // A message that's still waiting may mean another picture that has its undated name. So it
  // doesn't get a file that came with some other export, or that it didn't get in an earlier run.
  matched = catalog.chat.matched_names()
  passed_over = catalog.chat.entries.filter(entry => {
    entry.picture is none
      and entry.message.attachment is some(name)
      and spoken_for.has(name)
      and not just_shown.has(entry.message)
      and (matched.has(name) or (filed.get(name) is some(other) and loose.get(name) != other))
  })

  catalog.chat.attach(loose, Set.of(passed_over.map(entry => entry.message)))
  catalog.chat.guess(filed)
}

fn add_new_pictures(edit catalog: Catalog, paths_by_picture: Map<Digest, List<Text>>) {
  claim every digest, now in catalog.pictures {
    if not (old catalog.pictures).has(digest)
        and paths_by_picture.get(digest) is some(paths)
        and paths.any(path => not names.is_at_top(path)) {
      now.standing is :placed and paths.has(now.path)
    }
  }

  claim every digest, was in old catalog.pictures { catalog.pictures.get(digest) == was }
  claim every digest, now in catalog.pictures {
    (old catalog.pictures).has(digest) or (now.standing is not :sorted and now.home is :undecided)
  }

  for entry in catalog.chat.entries {
    digest = entry.picture else continue
    if catalog.pictures.has(digest) { continue }
    paths = paths_by_picture[digest]
    catalog.pictures[digest] = match paths.first_where(path => not names.is_at_top(path)) {
      some(path) => Picture.placed(path)
      none => Picture.arrived(
        paths.first_where(path => entry.message.attachment == names.without_invisible_marks(path))
          else panic("a message is only matched with a file that it names")
      )
    }
  }
}

fn files_out_of_sight(catalog: Catalog, survey: Survey) -> Map<Digest, File> {
  Map.of_pairs(catalog.pictures.filter_map((digest, picture) => {
    if survey.was_skipped(picture.path) { (digest, try catalog.last_file_of(digest)) } else { none }
  }))
}

// One of the files that have a picture's bytes.
data Candidate {
  path: Str,
  is_unpacked: Bool = false,   // It seems to have come from an export.
  is_new_here: Bool = true,    // The last run saw no file at this path.
  has_inode: Bool = false,     // It has the inode that the picture's own file had.
  is_unchanged: Bool = false,  // It also has that file's time.
}

// Returns the file that's the picture itself.
fn locate(picture: Picture, candidates: [Candidate]) -> Text {
  claim candidates.any(candidate => candidate.path == result)
  claim if candidates.any(candidate => not candidate.is_unpacked) {
    candidates.any(candidate => candidate.path == result and not candidate.is_unpacked)
      or result == picture.path
      or picture.moving_to == result
  }

  // An interrupted run may have moved it. Otherwise it's likeliest to be where it was.
  for candidate in candidates {
    if picture.moving_to == candidate.path { return candidate.path }
  }

  if candidates.first_where(candidate => candidate.path == picture.path) is some(in_place)
      and not candidates.any(other => other.has_moved_from(in_place)) {
    return in_place.path
  }

  // A file that's moved keeps its inode. If none has that, as after a restore, at least a copy that
  // the last run saw isn't the one that has been moved.
  likeliest = candidates.min_by(file => {
    (file.is_unpacked, not file.has_inode, not file.is_new_here, names.is_at_top(file.path))
  })

  likeliest?.path else panic("only a picture that has a file is located")
}

// Whether this is the picture, and the file that's now `in_place` is one that an export or a person
// put there after it left.
fn Candidate.has_moved_from(self, in_place: Candidate) -> Bool {
  @is_new_here
    and not @is_unpacked
    and (in_place.is_unpacked or (@is_unchanged and not in_place.has_inode))
}
