// Everything that the exports so far have said, as one conversation.
import ./export { Message }

// The SHA-256 of a file. A picture is known by this, since its name differs between exports.
pub type Digest = [u8; 32]

// A message, and the picture that it sent if we've seen that.
pub data Entry { message: Message, picture: Digest? = none }

// The entries are in order of time.
pub data Chat { entries: List<Entry> = [] }

// Adds the messages that aren't here yet.
pub fn Chat.merge(edit self, messages: [Message]) {
  if messages.is_empty() { return }
  var seen = Set.of(@entries.map(entry => entry.message))
  for message in messages {
    if seen.has(message) { continue }
    seen.add(message)
    @entries.push(Entry { message })
  }

  @entries.sort_by(entry => entry.message.time)
}

// Gives each message that has no picture yet the file that it names. That's for good, because
// another phone's export may use the same name for a different picture.
pub fn Chat.attach(edit self, files: Map<Text, Digest>) {
  for edit entry in @entries {
    if entry.picture is none and entry.message.attachment is some(name) {
      entry.picture = files.get(name)
    }
  }
}

// Returns the entries, with a guess for each message whose file never came: the picture that had
// its name in another message, or else the one in `files`. Guesses aren't kept, so that the right
// file can still arrive.
pub fn Chat.with_guesses(self, take files: Map<Text, Digest>) -> Chat {
  for entry in @entries {
    if entry.message.attachment is some(name) and entry.picture is some(picture) {
      files[name] = picture
    }
  }

  var guessed = copy self
  guessed.attach(files)
  guessed
}

// Returns the positions of the messages that sent each picture, earliest first.
pub fn Chat.sendings(self) -> Map<Digest, List<Size>> {
  var sendings = Map<Digest, List<Size>>()
  for at, entry in @entries {
    if entry.picture is some(picture) { sendings.get_or_insert(picture, []).push(at) }
  }

  sendings
}
