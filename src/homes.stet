// Finds what each picture belongs to: the greetings, or an occasion and its folder.
import ./catalog { Catalog }
import ./favorites { Layout }
import ./folders
import ./greetings
import ./names { Taken }
import ./picture { OccasionId }
import ./replies
import ./survey { Survey }
import ./tally { majority }
import ./timeline { Post, Timeline, nearest }
import ./titles { Vocabulary }

// Follows the family's changes, and then gives each new picture its home.
pub fn find(edit catalog: Catalog, survey: Survey, layout: Layout, edit taken: Taken) {
  claim catalog.has_same_places(old catalog)
  claim catalog.sorted_pictures_are_home()
  claim every at in 0..catalog.chat.entries.size {
    if replies.pictures_at(catalog.chat, replies.answered(catalog.chat), at)
          is some((reply, original))
        and (old catalog.pictures).get(reply) is some(was)
        and was.standing is :waiting
        and was.home is :undecided {
      catalog.home_of(reply) is :greetings
        or catalog.home_of(original) is :greetings
        or catalog.home_of(reply) == catalog.home_of(original)
    }
  }

  changes = layout.changes(catalog, survey)
  catalog.stand_ins = changes.stand_ins
  folders.follow(edit catalog, survey, changes)
  find_greetings(edit catalog)
  find_occasions(edit catalog, edit taken)
  catalog.joining = folders.find_joining(catalog, changes)
}

// If the family keeps a greeting with an occasion, it's part of that occasion.
fn find_greetings(edit catalog: Catalog) {
  claim catalog.has_same_places(old catalog)
  claim every digest, now in catalog.pictures {
    now.home is :greetings or now.home == (old catalog).home_of(digest)
  }

  for digest in greetings.find(catalog.chat) {
    edit picture = catalog.pictures[digest]
    if picture.standing is not :placed or picture.home is :undecided { picture.home = :greetings }
  }
}

fn find_occasions(edit catalog: Catalog, edit taken: Taken) {
  claim catalog.has_same_places(old catalog)

  // A picture that already belongs to an occasion, or is a greeting, keeps that home.
  claim every digest, was in old catalog.pictures {
    was.home is :undecided or catalog.pictures[digest].home == was.home
  }

  // Every picture that was sent gets a home.
  claim every entry in catalog.chat.entries {
    if entry.picture is some(digest) {
      catalog.pictures.get(digest) is some(picture) and picture.home is not :undecided
    }
  }

  // A reply that had no home gets that of the picture that it answers, unless that's a greeting.
  claim every at in 0..catalog.chat.entries.size {
    if replies.pictures_at(catalog.chat, replies.answered(catalog.chat), at)
          is some((reply, original))
        and (old catalog).home_of(reply) is :undecided {
      catalog.home_of(original) is :greetings or catalog.home_of(reply) == catalog.home_of(original)
    }
  }

  timeline = Timeline.of(catalog.chat, catalog.greetings())
  vocabulary = Vocabulary.of(catalog.chat)
  decided = timeline.posts.map(post => catalog.pictures[post.picture].occasion())
  for folder in decided.filter_map(occasion => occasion?.folder) { taken.add(folder) }
  posts_by_burst = timeline.posts.filter(post => not post.is_late).group_by(post => post.burst)
  var made = List<Text>()
  chosen = choose(timeline, decided, burst => {
    if family_folder(catalog, posts_by_burst[burst]) is some(folder) {
      return OccasionId { folder }
    }

    folder = taken.new_folder(vocabulary.title(catalog.chat, timeline.bursts[burst]))
    made.push(folder)
    OccasionId { folder }
  })

  catalog.made_folders.extend(made)
  for at, post in timeline.posts {
    invariant every i in 0..at {
      catalog.pictures.get(timeline.posts[i].picture) is some(picture)
        and picture.home == :occasion(chosen[i].folder)
    }

    catalog.pictures[post.picture].join(chosen[at])
  }
}

// Returns the folder in which the family had already put most of these pictures.
fn family_folder(catalog: Catalog, posts: [Post]) -> Text? {
  majority(posts.filter_map(post => catalog.folder_of(post.picture)), posts.size)
}

// Returns each post's occasion, around those that are already `decided`. A reply goes with the post
// that it answers. Another post goes with the nearest decided one in its burst, and if there's
// none, `open` is asked once for that burst's occasion.
fn choose(
  timeline: Timeline,
  decided: [OccasionId?],
  open: fn(Size) -> OccasionId,
) -> List<OccasionId> {
  require decided.size == timeline.posts.size
  claim result.size == decided.size

  // What was sorted earlier keeps its occasion.
  claim every at, occasion in result {
    if decided[at] is some(earlier) { occasion == earlier }
  }

  // However late a new reply is, it gets the same occasion as the post that it answers.
  claim every at, post in timeline.posts {
    if decided[at] is none and post.answers is some(answered) { result.get(answered) == result[at] }
  }

  var anchors = List.filled(timeline.bursts.size, List<Post>())
  var anchor_occasions = List.filled(timeline.bursts.size, List<OccasionId>())
  for at, post in timeline.posts {
    occasion = decided[at] else continue
    if post.is_late { continue }
    anchors[post.burst].push(post)
    anchor_occasions[post.burst].push(occasion)
  }

  var opened = Map<Size, OccasionId>(), occasions = List<OccasionId>()
  for at, post in timeline.posts {
    if decided[at] is some(occasion) {
      occasions.push(occasion)
    } else if post.answers is some(answered) {
      occasions.push(copy occasions[answered])
    } else if nearest(anchors[post.burst], post.time) is some(anchor) {
      occasions.push(anchor_occasions[post.burst][anchor])
    } else {
      occasions.push(opened.get_or_insert_by(post.burst, () => open(post.burst)))
    }
  }

  occasions
}
