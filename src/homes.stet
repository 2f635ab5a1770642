// Chooses the folder for each picture's occasion, around the choices that were made earlier.
import ./picture { OccasionId }
import ./timeline { Post, Timeline, nearest }

// Returns each post's occasion. `kept` has those that are already decided. A reply goes with the
// post that it answers. Another post goes with the nearest kept one in its burst, and if there's
// none, `open` is asked once for that burst's occasion.
pub fn choose(
  timeline: Timeline,
  kept: [OccasionId?],
  open: fn(Size) -> OccasionId,
) -> List<OccasionId> {
  require kept.size == timeline.posts.size
  claim result.size == kept.size

  // What was sorted earlier keeps its occasion.
  claim every at, occasion in result {
    if kept[at] is some(earlier) { occasion == earlier }
  }

  // However late a new reply is, it gets the same occasion as the post that it answers.
  claim every at, post in timeline.posts {
    if kept[at] is none and post.answers is some(answered) { result.get(answered) == result[at] }
  }

  var anchors = List.filled(timeline.bursts.size, List<Post>())
  var anchor_occasions = List.filled(timeline.bursts.size, List<OccasionId>())
  for at, post in timeline.posts {
    occasion = kept[at] else continue
    if post.is_late { continue }
    anchors[post.burst].push(post)
    anchor_occasions[post.burst].push(occasion)
  }

  var opened = Map<Size, OccasionId>(), occasions = List<OccasionId>()
  for at, post in timeline.posts {
    if kept[at] is some(occasion) {
      occasions.push(occasion)
    } else if post.answers is some(answered) {
      occasions.push(copy occasions[answered])
    } else if nearest(anchors[post.burst], post.time) is some(anchor) {
      occasions.push(anchor_occasions[post.burst][anchor])
    } else {
      occasions.push(opened.get_or_insert_by(post.burst, () => open(post.burst)))
    }
  }

  occasions
}
