// Judges whether the family has renamed a folder. Going by where its pictures are now, and not by
// its inode, also works after a restore or a move to another disk.
//
// A run asks three questions, in this order. Each has its own test, and the answers needn't agree.
// 1. `old_names`: is a new folder just an old one by another name? This changes no home. It tells
//    which favorites haven't really moved, and which occasions shouldn't follow their favorites.
// 2. `new_greetings_folder`: have the greetings moved? This is the strictest, since a wrong yes
//    would send every later greeting to a folder of the family's.
// 3. `new_homes`: where has each occasion gone? This is the loosest, since it also follows one that
//    was merged into another folder. The first two answers decide which pictures count for it.
import ./catalog { Catalog }
import ./chat { Digest }
import ./names
import ./picture { OccasionId }
import ./tally { majority, most_common }

// Returns the old names by the new ones, given each picture's folder after the last run. A new
// folder is an old one renamed if over half of its pictures came from that, and left none.
pub fn old_names(catalog: Catalog, earlier_folders: Map<Digest, Text>) -> Map<Text, Text> {
  var origins = Map<Text, List<Text>>()
  for digest, _ in catalog.pictures {
    folder = catalog.folder_of(digest) else continue
    origins.get_or_insert(folder, []).push(earlier_folders.get(digest) else "")
  }

  earlier = Set.of(earlier_folders.values())
  Map.of_pairs(origins.filter_map((folder, from) => {
    was = try majority(from, from.size)
    if earlier.has(folder) or origins.has(was) { none } else { (folder, was) }
  }))
}

// `greetings` has the pictures that were in the greetings' folder after the last run. Most of them
// have to have moved, since people also rescue one greeting and delete the rest.
pub fn new_greetings_folder(catalog: Catalog, greetings: Set<Digest>) -> Text? {
  claim if result is some(folder) {
    every digest in catalog.pictures_in(folder) { greetings.has(digest) }
  }

  if not catalog.pictures_in(catalog.greetings_folder).is_empty() { return none }
  moved = greetings.filter(digest => not catalog.stand_ins.has(digest))
  (folder, count) = try most_common(moved.filter_map(digest => catalog.folder_of(digest)))
  is_occasion = catalog.pictures.any((_, picture) => picture.home.folder() == folder)
  is_mixed = catalog.pictures_in(folder).any(digest => not greetings.has(digest))
  files_there = catalog.files.count((path, _) => names.folder_of(path) == folder)
  is_most = count * 2 > max(greetings.size, files_there)
  if is_most and not is_occasion and not is_mixed { folder } else { none }
}

// `whereabouts` has the folders that each occasion's pictures are in now. One that has none left in
// its own is now wherever most of them are.
pub fn new_homes(whereabouts: Map<OccasionId, List<Text>>) -> Map<OccasionId, Text> {
  Map.of_pairs(whereabouts.filter_map((occasion, folders) => {
    if folders.any(folder => is_still_home(occasion, folder)) { return none }
    (occasion, (try most_common(folders)).0)
  }))
}

// A subfolder is part of an occasion's own folder. But a gathered occasion shares its folder, so a
// subfolder is how the family would set it apart.
fn is_still_home(occasion: OccasionId, folder: Str) -> Bool {
  folder == occasion.folder
    or (occasion.gathered_as is none and folder.starts_with("{occasion.folder}/"))
}
