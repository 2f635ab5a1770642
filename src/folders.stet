// Follows what the family does to the folders: renaming, moving, merging and refiling.
// renames.stet judges where a folder has gone, and favorites.stet which pictures are favorites.
import ./catalog { Catalog }
import ./chat { Digest }
import ./favorites { Changes, Layout }
import ./names
import ./picture { OccasionId, Picture }
import ./renames
import ./survey { Survey }

pub fn follow(edit catalog: Catalog, survey: Survey, changes: Changes) {
  claim catalog.has_same_places(old catalog)
  claim catalog.keeps_undecided(old catalog)
  claim catalog.sorted_pictures_are_home()

  follow_greetings(edit catalog, changes.earlier_greetings)
  recall_unmoved(edit catalog, survey)
  traces = find_traces(catalog, survey, changes)
  follow_occasions(edit catalog, survey, traces, :whole_folder)
  follow_occasions(edit catalog, survey, traces, :gathered_occasion)
  adopt_refiled_pictures(edit catalog, changes)
}

// Does what any number of later runs would, if nothing changed. One change of home can lead to
// another. This ends, since each change leaves more pictures in the folders that are their homes.
pub fn follow_fully(edit catalog: Catalog, survey: Survey) {
  changes = Layout.of(catalog).changes(catalog, survey)
  loop {
    before = copy catalog.pictures
    follow(edit catalog, survey, changes)
    if catalog.pictures == before { return }
  }
}

fn follow_greetings(edit catalog: Catalog, greetings: Set<Digest>) {
  claim catalog.has_same_places(old catalog)
  claim catalog.keeps_undecided(old catalog)

  // No folder that has any other picture of the chat becomes the side folder.
  claim if catalog.greetings_folder != old catalog.greetings_folder {
    every digest in (old catalog).pictures_in(catalog.greetings_folder) { greetings.has(digest) }
  }

  catalog.greetings_folder = renames.new_greetings_folder(catalog, greetings) else return
}

// Returns the folder that shows where the picture's occasion is now, if it shows that.
fn trace_of(catalog: Catalog, survey: Survey, digest: Digest) -> Text? {
  path = catalog.pictures[digest].path
  folder = if survey.was_skipped(path) {
    Text(names.folder_of(path))
  } else {
    try catalog.folder_of(digest)
  }

  if folder is "" | names.removed_folder or folder == catalog.greetings_folder {
    none
  } else {
    folder
  }
}

// Returns each picture's trace. An occasion never follows a copy. Nor does it follow the favorites
// that it already had, if its folder was renamed, or a gather has yet to move its new pictures.
fn find_traces(catalog: Catalog, survey: Survey, changes: Changes) -> Map<Digest, Text> {
  awaited = Set.of(catalog.pictures.filter_map((digest, picture) => {
    is_due = picture.bound_for is not none
      and picture.standing is :waiting
      and catalog.file_of(digest) is not none
    if is_due { picture.occasion() } else { none }
  }))

  Map.of_pairs(catalog.pictures.filter_map((digest, picture) => {
    occasion = try picture.occasion()
    folder = try trace_of(catalog, survey, digest)
    ignores_favorites = changes.renamed.has(occasion.folder) or awaited.has(occasion)
    is_ignored = folder != occasion.folder
      and (changes.stand_ins.has(digest)
        or (ignores_favorites and changes.unmoved_favorites.has(digest)))
    if is_ignored { none } else { (digest, folder) }
  }))
}

// If a gather was cut short, what it didn't move of an occasion belongs to the old folder again.
fn recall_unmoved(edit catalog: Catalog, survey: Survey) {
  claim catalog.has_same_places(old catalog)
  claim catalog.keeps_undecided(old catalog)

  var old_folders = Map<OccasionId, Text>()
  for digest, picture in catalog.pictures {
    if picture.bound_for is none { continue }
    folder = trace_of(catalog, survey, digest) else continue
    old_folders[picture.occasion() else continue] = folder
  }

  for _, edit picture in catalog.pictures {
    occasion = picture.occasion() else continue
    if names.folder_of(picture.path) == occasion.folder { continue }
    picture.home = :occasion(old_folders.get(occasion) else continue)
  }
}

// The pictures that the family may have moved as one.
type Group =
  | whole_folder       // all that belong to a folder
  | gathered_occasion  // those of one occasion, which can leave while the others stay in the folder

fn Group.of(self, picture: Picture) -> OccasionId? {
  match self {
    :whole_folder => OccasionId { folder: try picture.home.folder() }
    :gathered_occasion => if picture.gathered_as is none { none } else { picture.occasion() }
  }
}

// Changes the home of each such group that has left its folder.
fn follow_occasions(
  edit catalog: Catalog,
  survey: Survey,
  traces: Map<Digest, Text>,
  group: Group,
) {
  claim catalog.has_same_places(old catalog)
  claim catalog.keeps_undecided(old catalog)

  var whereabouts = Map<OccasionId, List<Text>>()
  for digest, folder in traces {
    whereabouts.get_or_insert(group.of(catalog.pictures[digest]) else continue, []).push(folder)
  }

  new_homes = renames.new_homes(whereabouts)
  for _, edit picture in catalog.pictures {
    if group is :whole_folder and not goes_with_folder(picture, survey) { continue }
    picture.home = :occasion(new_homes.get(group.of(picture) else continue) else continue)
  }
}

// Gathered occasions only move as one if their folder has gone. If a picture is still waiting, that
// folder may never have been made.
fn goes_with_folder(picture: Picture, survey: Survey) -> Bool {
  if picture.gathered_as is none { return true }
  home = picture.home.folder() else return false
  not survey.contents.has(home) and picture.standing is not :waiting
}

// Returns the folders that are some occasion's. One that mostly has pictures from elsewhere, and
// none that we sorted, is a collection instead.
fn occasion_folders(catalog: Catalog) -> Set<Text> {
  claim every digest, picture in catalog.pictures {
    if picture.standing is :sorted and catalog.folder_of(digest) is some(folder) {
      result.has(folder)
    }
  }

  var margins = Map<Text, Int>(), ours = Set<Text>()
  for digest, picture in catalog.pictures {
    invariant every done, earlier in catalog.pictures {
      if not _rest.has(done)
          and earlier.standing is :sorted
          and catalog.folder_of(done) is some(folder) {
        ours.has(folder)
      }
    }

    folder = catalog.folder_of(digest) else continue
    margins.get_or_insert(folder, 0) += if picture.home.folder() == folder { 1 } else { -1 }
    if picture.standing is :sorted { ours.add(folder) }
  }

  ours.union(Set.of(margins.keys().filter(folder => margins[folder] > 0)))
}

// A picture that a person moves into another occasion's folder now belongs to that occasion.
fn adopt_refiled_pictures(edit catalog: Catalog, changes: Changes) {
  claim catalog.has_same_places(old catalog)
  claim catalog.keeps_undecided(old catalog)
  claim catalog.sorted_pictures_are_home()

  occasions = occasion_folders(catalog)
  digests = catalog.pictures.keys()
  for at, digest in digests {
    invariant catalog.has_same_places(old catalog)
    invariant every done in digests[..at] {
      if catalog.pictures.get(done) is some(picture)
          and picture.standing is :sorted
          and catalog.folder_of(done) is some(folder) {
        picture.home is :greetings or picture.home == :occasion(folder)
      }
    }

    prove catalog.folder_of(digest) == (old catalog).folder_of(digest)
    folder = catalog.folder_of(digest) else continue
    if folder == catalog.greetings_folder {
      catalog.pictures[digest].home = :greetings
    } else if occasions.has(folder) {
      edit picture = catalog.pictures[digest]
      is_settled = picture.standing is :placed and changes.is_settled(digest)
      if picture.home.folder() != folder and not is_settled { picture.join(OccasionId { folder }) }
    }
  }
}

// Returns the pictures whose folders have only proved to be other occasions' now that the new
// pictures have homes, as in a first run.
pub fn find_joining(catalog: Catalog, changes: Changes) -> Set<Digest> {
  occasions = occasion_folders(catalog)
  Set.of(catalog.pictures.filter_map((digest, picture) => {
    folder = try catalog.folder_of(digest)
    is_away = picture.standing is :placed and picture.home.folder() != folder
    is_joining = is_away and occasions.has(folder) and not changes.is_settled(digest)
    if is_joining { digest } else { none }
  }))
}
