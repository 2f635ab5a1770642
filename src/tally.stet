// Counts which folder comes up most.

// Returns the folder that's listed most often, and how often. A tie goes to the first.
pub fn most_common(folders: [Text]) -> (Text, Int)? {
  var counts = Map<Text, Int>()
  for folder in folders { counts.increment(folder) }
  top = try counts.keys().max_by(folder => counts[folder])
  (top, counts[top])
}

// Returns the folder that's listed over half of `total` times.
pub fn majority(folders: [Text], total: Int) -> Text? {
  (folder, count) = try most_common(folders)
  if count * 2 > total { folder } else { none }
}

expect most_common(["a", "b", "b", "a"]) == ("a", 2) and most_common([]) is none
expect majority(["a", "b", "b"], 3) == "b" and majority(["a", "b", "b"], 4) is none
