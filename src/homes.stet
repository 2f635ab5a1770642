// Chooses the folder for each picture's occasion, around the choices that were made earlier.
import ./timeline { Post, Timeline, nearest }

// Returns each post's folder. `kept` has those that are already decided. A reply goes with the post
// that it answers. Another post goes with the nearest kept one in its burst, and if there's none,
// `open` is asked once for that burst's folder.
pub fn choose(timeline: Timeline, kept: [Text?], open: fn(Size) -> Text) -> List<Text> {
  require kept.size == timeline.posts.size
  claim result.size == kept.size

  // What was sorted earlier keeps its folder.
  claim every at, folder in result {
    if kept[at] is some(earlier) { folder == earlier }
  }

  // However late a new reply is, it gets the same folder as the post that it answers.
  claim every at, post in timeline.posts {
    if kept[at] is none and post.answers is some(answered) { result.get(answered) == result[at] }
  }

  var anchors = List.filled(timeline.bursts.size, List<Post>())
  var anchor_folders = List.filled(timeline.bursts.size, List<Text>())
  for at, post in timeline.posts {
    folder = kept[at] else continue
    if post.is_late { continue }
    anchors[post.burst].push(post)
    anchor_folders[post.burst].push(folder)
  }

  var opened = Map<Size, Text>(), folders = List<Text>()
  for at, post in timeline.posts {
    if kept[at] is some(folder) {
      folders.push(folder)
    } else if post.answers is some(answered) {
      folders.push(copy folders[answered])
    } else if nearest(anchors[post.burst], post.time) is some(anchor) {
      folders.push(anchor_folders[post.burst][anchor])
    } else {
      folders.push(opened.get_or_insert_by(post.burst, () => open(post.burst)))
    }
  }

  folders
}
