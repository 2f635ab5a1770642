// The terms that the plan's claims use, and two lemmas. None of this is compiled.
part of plan

// Whether the move adds no picture that's already in some folder, apart from one that an earlier
// run had begun to add.
spec fn adds_no_second_file(move: Move, earlier: Catalog, survey: Survey) -> Bool {
  if not names.is_at_top(move.from) or move.reason is :extra_copy { return true }
  file = survey.files.get(move.from) else return false
  not survey.has_filed(file.digest)
    or (earlier.pictures.get(file.digest) is some(was) and was.standing is :waiting)
}

// Whether the file at `path` is to get the time of its picture's first message, or has had it since
// an earlier run set it.
spec fn gets_its_time(path: Text, catalog: Catalog, redatings: [Redating]) -> Bool {
  (any job in redatings { job.path == path })
    or (catalog.files.get(path) is some(file)
      and catalog.pictures.get(file.digest) is some(picture)
      and picture.dating is some(dating)
      and dating.modified == file.stat.modified
      and catalog.chat.first_sent(file.digest, dating.sent))
}

// Whether the picture gets its time, if it's in the album or one of the moves brings it back.
spec fn is_dated(digest: Digest, catalog: Catalog, work: [Redating], moves: [Move]) -> Bool {
  picture = catalog.pictures.get(digest) else return false
  if catalog.has_file(digest) { return gets_its_time(picture.path, catalog, work) }
  every move in moves {
    if move.reason is :came_back and catalog.files.get(move.from)?.digest == digest {
      gets_its_time(move.from, catalog, work)
    }
  }
}

spec fn Redating.is_first_time(self, catalog: Catalog) -> Bool {
  catalog.files.get(@path) is some(file) and catalog.chat.first_sent(file.digest, @sent)
}

proof fn places_agree(catalog: Catalog, earlier: Catalog) {
  require catalog.has_same_places(earlier)
  claim every digest: Digest { catalog.has_file(digest) == earlier.has_file(digest) }
  claim every path, _ in catalog.files {
    if earlier.was_placed_at(path) { catalog.was_placed_at(path) }
  }
}

proof fn only_a_waiting_picture_leaves_the_top(
  move: Move,
  earlier: Catalog,
  sighted: Catalog,
  catalog: Catalog,
  survey: Survey,
) {
  require sighted.keeps_track(earlier),
    catalog.has_same_places(sighted),
    identical(sighted.files, survey.files)
  require every digest, picture in sighted.pictures {
    if not earlier.pictures.has(digest) and survey.has_filed(digest) { picture.standing is :placed }
  }

  require catalog.picture_at(move.from) is some(picture) and picture.standing is not :placed
  claim adds_no_second_file(move, earlier, survey)
}
