// Decides where each file goes, without touching the disk.
part plan_terms

import ./catalog { Catalog }
import ./chat { Digest }
import ./export { Message }
import ./favorites { Layout }
import ./gathering
import ./homes
import ./moving { Move, ends_up_in_album, keeps_each_once, send_pictures_home, set_aside }
import ./names { Taken }
import ./ownership
import ./picture { Dating }
import ./replies
import ./sightings
import ./survey { File, Survey }
import ./top_files

// The file at `path` should have the time of its first message, which was `sent`.
pub data Redating { path: Text, sent: Moment }

// `unsent` counts the pictures at the top that no message sent.
pub data Plan { redatings: List<Redating>, moves: List<Move>, unsent: Int }

// Returns the times to set once these moves have been `made`. A file that failed to move gets none
// yet, since the next run would take a file at the top that has its picture's time for a person's.
pub fn Plan.redatings_after(self, made: [Move]) -> List<Redating> {
  // Each is a planned time, for a planned file or for the place that it was moved to.
  claim every job in result {
    any planned in @redatings {
      planned.sent == job.sent
        and (planned.path == job.path
          or any move in made { move.from == planned.path and move.to == job.path })
    }
  }

  // None is left out, unless its file failed to move.
  claim every planned in @redatings {
    if @moves.all(move => move.from != planned.path) { result.has(planned) }
  }

  claim every move in made {
    if @redatings.any(planned => planned.path == move.from) {
      any job in result { job.path == move.to }
    }
  }

  leaving = Set.of(@moves.map(move => move.from))
  times = Map.of(@redatings, job => (job.path, job.sent))
  @redatings.filter(job => not leaving.has(job.path))
    + made.filter_map(move => times.get(move.from).map(sent => Redating { path: move.to, sent }))
}

// Returns the work to do. It notes in the catalog where each picture is about to go, and which
// folders a gather may empty.
pub fn make(
  edit catalog: Catalog,
  survey: Survey,
  just_shown: Set<Message>,
  is_gathering: Bool,
) -> Plan {
  // A file that a person has moved or renamed since the last run isn't moved, and nor is a picture
  // that's where they put it earlier.
  claim every move in result.moves {
    survey.files.get(move.from) is some(file) and (old catalog).may_move(survey, move.from, file)
  }

  claim every move in result.moves { not catalog.is_placed(move.from) }
  claim catalog.keeps_placed(old catalog)

  // Each move goes to the folder that was chosen, and is noted before it's made.
  claim every move in result.moves { move.goes_where_it_belongs(catalog) }

  // Nothing is taken out of a folder but a greeting, or what an interrupted move left behind. Only
  // a gather takes more, and never from a folder of the family's.
  claim every move in result.moves {
    names.is_at_top(move.from)
      or (old catalog).was_leaving(survey, move.from)
      or (move.reason is :home
        and catalog.picture_at(move.from) is some(picture)
        and picture.home is :greetings)
      or (is_gathering
        and ownership.is_open(
          names.folder_of(move.from),
          catalog,
          survey,
          sightings.half_moved(old catalog, survey),
        ))
  }

  // A new reply has the same home as the picture that it answers, unless either is a greeting.
  claim every at in 0..catalog.chat.entries.size {
    if replies.pictures_at(catalog.chat, replies.answered(catalog.chat), at)
          is some((reply, original))
        and not (old catalog.pictures).has(reply)
        and catalog.pictures.get(reply) is some(picture)
        and picture.standing is :waiting {
      picture.home is :greetings
        or catalog.home_of(original) is :greetings
        or picture.home == catalog.home_of(original)
    }
  }

  // A sorted picture's home is the folder that it's in, unless a gather moves it.
  claim every digest, picture in catalog.pictures {
    catalog.is_home_if_sorted(digest, picture)
      or (is_gathering
        and any move in result.moves { move.from == picture.path and move.reason is :home })
  }

  // Each picture is added once.
  claim keeps_each_once(result.moves, survey.files)
  claim every move in result.moves { adds_no_second_file(move, old catalog, survey) }

  // A file is only called an extra copy if its picture ends up in the album.
  claim every move in result.moves {
    if move.reason is :extra_copy {
      catalog.picture_at(move.from) is none
        and survey.files.get(move.from) is some(file)
        and ends_up_in_album(file.digest, catalog, result.moves)
    }
  }

  // No picture that's waiting is left at the top.
  claim every digest, picture in catalog.pictures {
    if picture.standing is :waiting and catalog.has_file(digest) {
      any move in result.moves { move.from == picture.path and move.reason is :home }
    }
  }

  // Nor is an export's second file of a picture, unless it's where a person had put one.
  claim every path, file in survey.files {
    if top_files.is_from_export(old catalog, survey, path, file)
        and catalog.pictures.get(file.digest) is some(picture)
        and picture.path != path
        and not catalog.was_placed_at(path) {
      any move in result.moves { move.from == path and move.reason is not :home }
    }
  }

  // No file in a folder, and none that we filed, is matched by an undated name alone.
  claim sightings.has_sound_matches(catalog.chat, old catalog, survey, just_shown)

  // A picture's time is that of its first message.
  claim catalog.chat.keeps_messages(old catalog.chat)
  claim every job in result.redatings { job.is_first_time(catalog) }
  claim every entry in catalog.chat.entries {
    if entry.picture is some(digest) { is_dated(digest, catalog, result.redatings, result.moves) }
  }

  layout = Layout.of(catalog)
  left_behind = sightings.half_moved(catalog, survey)
  unpacked = sightings.update(edit catalog, survey, just_shown)
  spec sighted = catalog
  var taken = copy survey.taken
  homes.find(edit catalog, survey, layout, edit taken)
  homeward = move_pictures(edit catalog, survey, left_behind, is_gathering, edit taken)
  spare = left_behind.union(unpacked)
  prove every path in unpacked { spare.has(path) }
  prove every path in spare {
    unpacked.has(path) or (old catalog).was_leaving(survey, path)
  }

  prove every path in spare {
    survey.files.get(path) is some(file) and (old catalog).may_move(survey, path, file)
  }

  aside = set_aside(catalog, spare, edit taken)
  prove every move in aside {
    names.is_at_top(move.from) or (old catalog).was_leaving(survey, move.from)
  }

  prove catalog.has_same_places(sighted)
  proof places_agree(catalog, sighted)
  prove every move in homeward { adds_no_second_file(move, old catalog, survey) } by {
    only_a_waiting_picture_leaves_the_top(move, old catalog, sighted, catalog, survey)
  }

  prove every move in aside { adds_no_second_file(move, old catalog, survey) }
  prove every path, file in survey.files {
    if top_files.is_from_export(old catalog, survey, path, file)
        and not catalog.was_placed_at(path) {
      spare.has(path)
    }
  }

  moves = homeward + aside
  if is_gathering {
    catalog.vacated = gathering.folders_to_remove(catalog, survey, moves)
  }

  unsent = catalog.files.count((path, file) => {
    names.is_at_top(path) and not catalog.pictures.has(file.digest)
  })

  Plan { redatings: wrong_times(catalog, moves), moves, unsent }
}

// A removed picture that has come back isn't at its own path, but at one that's about to move.
fn wrong_times(catalog: Catalog, moves: [Move]) -> List<Redating> {
  proved require keeps_each_once(moves, catalog.files)
  claim every job in result { job.is_first_time(catalog) }
  claim every entry in catalog.chat.entries {
    if entry.picture is some(digest) { is_dated(digest, catalog, result, moves) }
  }

  returns = moves.filter(move => move.reason is :came_back)
  returned = Map.of(returns, move => (catalog.files[move.from].digest, move.from))
  prove every digest, path in returned { catalog.files.get(path)?.digest == digest }
  prove every _, path in returned {
    any move in moves { move.reason is :came_back and move.from == path }
  }

  prove every move in moves {
    if move.reason is :came_back and catalog.files.get(move.from) is some(file) {
      returned.get(file.digest) == move.from
    }
  }

  sendings = catalog.chat.sendings()
  var redatings = List<Redating>()
  for digest, positions in sendings {
    invariant every job in redatings { job.is_first_time(catalog) }
    invariant every done, _ in sendings {
      _rest.has(done) or is_dated(done, catalog, redatings, moves)
    }

    picture = catalog.pictures[digest]
    path = if catalog.file_of(digest) is none {
      returned.get(digest) else continue
    } else {
      picture.path
    }

    sent = catalog.chat.entries[positions[0]].message.time
    is_right = picture.dating == Dating { sent, modified: catalog.files[path].stat.modified }
    if not is_right { redatings.push(Redating { path, sent }) }
  }

  redatings
}

// Sends the pictures home, after regrouping the occasions if this is a gather.
fn move_pictures(
  edit catalog: Catalog,
  survey: Survey,
  left_behind: Set<Text>,
  is_gathering: Bool,
  edit taken: Taken,
) -> List<Move> {
  proved require catalog.sorted_pictures_are_home()
  claim catalog.has_same_places(old catalog)
  claim catalog.keeps_together(old catalog)
  claim keeps_each_once(result, catalog.files)
  claim every move in result {
    move.reason is :home
      and move.goes_where_it_belongs(catalog)
      and catalog.picture_at(move.from) is some(picture)
      and picture.standing is not :placed
      and (picture.standing is :waiting
        or picture.home is :greetings
        or (is_gathering
          and ownership.is_open(names.folder_of(move.from), catalog, survey, left_behind)))
  }

  claim every digest, picture in catalog.pictures {
    if picture.standing is :waiting and catalog.has_file(digest) {
      any move in result { move.from == picture.path }
    }
  }

  claim every digest, picture in catalog.pictures {
    catalog.is_home_if_sorted(digest, picture)
      or (is_gathering and any move in result { move.from == picture.path })
  }

  if not is_gathering {
    return send_pictures_home(edit catalog, Set(), is_gathering, edit taken)
  }

  open = ownership.open_folders(catalog, survey, left_behind)
  gathering.regroup(edit catalog, gathering.rehearse(catalog, survey, open))
  moves = send_pictures_home(edit catalog, open, is_gathering, edit taken)
  prove every folder in open { ownership.is_open(folder, catalog, survey, left_behind) }
  moves
}
