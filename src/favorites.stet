// Recognizes the pictures that the family keeps away from their occasions.
import ./catalog { Catalog }
import ./chat { Digest }
import ./folders { most_common }
import ./names

// Where the pictures were after the last run.
pub type Layout {
  folders: Map<Digest, Text>,
  favorites: Map<Digest, Text>,  // with their last folders, even if they were out of sight
}

pub fn Layout.of(catalog: Catalog) -> Layout {
  var layout = Layout { folders: Map(), favorites: Map() }
  for digest, picture in catalog.pictures {
    if catalog.folder_of(digest) is some(folder) { layout.folders[digest] = folder }
    last_folder = names.folder_of(picture.path)
    if picture.standing is :placed
        and last_folder is not "" | names.removed_folder
        and last_folder != catalog.greetings_folder
        and picture.home.folder() != last_folder
        and not catalog.joining.has(digest) {
      layout.favorites[digest] = last_folder
    }
  }

  layout
}

// Returns the favorites that are still in the same folders, whatever those are now called.
pub fn Layout.kept_favorites(self, catalog: Catalog) -> Set<Digest> {
  old_names = @old_names(catalog)
  Set.of(@favorites.filter_map((digest, was) => {
    folder = names.folder_of(catalog.pictures[digest].path)
    if folder == was or old_names.get(folder) == was { digest } else { none }
  }))
}

// A new folder is an old one renamed if over half of its pictures came from that, and left none.
fn Layout.old_names(self, catalog: Catalog) -> Map<Text, Text> {
  var origins = Map<Text, List<Text>>()
  for digest, _ in catalog.pictures {
    folder = catalog.folder_of(digest) else continue
    origins.get_or_insert(folder, []).push(@folders.get(digest) else "")
  }

  earlier = Set.of(@folders.values())
  Map.of_pairs(origins.filter_map((folder, from) => {
    (was, count) = try most_common(from)
    is_renamed = count * 2 > from.size and not earlier.has(folder) and not origins.has(was)
    if is_renamed { (folder, was) } else { none }
  }))
}
