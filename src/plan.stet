// Decides where each file goes, without touching the disk.
import ./catalog { Catalog }
import ./chat { Chat }
import ./homes
import ./names { Taken }
import ./sightings
import ./survey { Survey }
import ./timeline { Timeline }
import ./titles { Vocabulary }

pub data Move { from: Text, to: Text }

pub data Plan { moves: List<Move> }

// Returns the work to do, and notes in the catalog where each picture is about to go.
pub fn make(edit catalog: Catalog, survey: Survey) -> Plan {
  chat = sightings.update(edit catalog, survey)
  var taken = copy survey.taken
  find_occasions(edit catalog, chat, edit taken)
  Plan { moves: send_pictures_home(edit catalog, edit taken) }
}

fn find_occasions(edit catalog: Catalog, chat: Chat, edit taken: Taken) {
  timeline = Timeline.of(chat)
  vocabulary = Vocabulary.of(chat)
  kept = timeline.posts.map(post => catalog.pictures[post.picture].home.folder())
  for folder in kept.filter_map(folder => folder) { taken.add(folder) }
  folders = homes.choose(timeline, kept, burst => {
    taken.new_folder(vocabulary.title(chat, timeline.bursts[burst]))
  })

  for at, post in timeline.posts { catalog.pictures[post.picture].home = :occasion(folders[at]) }
}

fn send_pictures_home(edit catalog: Catalog, edit taken: Taken) -> List<Move> {
  var moves = List<Move>()
  for digest, edit picture in catalog.pictures {
    if not picture.may_move() or catalog.files.get(picture.path)?.digest != digest { continue }
    folder = picture.home.folder() else continue
    to = taken.new_file(folder, names.file_name(picture.path))
    picture.send_to(to)
    moves.push(Move { from: picture.path, to })
  }

  moves
}
