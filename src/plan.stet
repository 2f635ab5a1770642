// Decides where each file goes, without touching the disk.
import ./chat { Chat, Digest }
import ./names
import ./survey { Survey }
import ./timeline { Timeline }
import ./titles { Vocabulary }

pub data Move { from: Text, to: Text }

pub fn make(take chat: Chat, survey: Survey) -> List<Move> {
  var loose = Map<Text, Digest>(), paths = Map<Digest, Text>()
  for path, file in survey.files {
    if not names.is_at_top(path) { continue }
    loose[path] = file.digest
    paths[file.digest] = path
  }

  chat.attach(loose)
  timeline = Timeline.of(chat)
  vocabulary = Vocabulary.of(chat)
  var taken = copy survey.taken
  folders = timeline.bursts.map(burst => taken.new_folder(vocabulary.title(chat, burst)))
  timeline.posts.map(post => {
    from = paths[post.picture]
    Move { from, to: taken.new_file(folders[post.burst], from) }
  })
}
