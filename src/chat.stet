// Everything that the exports so far have said, as one conversation.
import ./export { Message }

// The SHA-256 of a file. A picture is known by this, since its name differs between exports.
pub type Digest = [u8; 32]

// A message, and the picture that it sent if we've seen that. A guess only stands until the right
// file arrives.
pub data Entry { message: Message, picture: Digest? = none, is_guess: Bool = false }

// The entries are in order of time.
pub data Chat { entries: List<Entry> = [] }

// Adds the messages that aren't here yet.
pub fn Chat.merge(edit self, messages: [Message]) {
  if messages.is_empty() { return }
  var seen = Set.of(@entries.map(entry => entry.message))
  for message in messages {
    if seen.has(message) { continue }
    seen.add(message)
    @entries.push(Entry { message })
  }

  @entries.sort_by(entry => entry.message.time)
}

// Gives each message that has no picture yet the file that it names. That's for good, because
// another phone's export may use the same name for a different picture. The file also replaces a
// guess, unless it came for a message that had no picture at all.
pub fn Chat.attach(edit self, files: Map<Text, Digest>) {
  awaited = Set.of(@entries.filter_map(entry => if entry.picture is none {
    entry.message.attachment
  } else {
    none
  }))

  for edit entry in @entries {
    name = entry.message.attachment else continue
    file = files.get(name) else continue
    if entry.picture is none or (entry.is_guess and not awaited.has(name)) { entry.picture = file }
    entry.is_guess = false
  }
}

// Makes a guess for each message whose file never came: the picture that had its name in another
// message, or else the one in `files`. A guess is kept, since the family may rename that picture.
pub fn Chat.guess(edit self, take files: Map<Text, Digest>) {
  for entry in @entries {
    if entry.message.attachment is some(name) and entry.picture is some(picture) {
      files[name] = picture
    }
  }

  for edit entry in @entries {
    if entry.picture is none and entry.message.attachment is some(name) {
      entry.picture = files.get(name) else continue
      entry.is_guess = true
    }
  }
}

// Returns the positions of the messages that sent each picture, earliest first.
pub fn Chat.sendings(self) -> Map<Digest, List<Size>> {
  var sendings = Map<Digest, List<Size>>()
  for at, entry in @entries {
    if entry.picture is some(picture) { sendings.get_or_insert(picture, []).push(at) }
  }

  sendings
}
