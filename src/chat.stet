// Everything that the exports so far have said, as one conversation.
import bytes { Bytes }
import ./export { Message }
import ./names

// The SHA-256 of a file. A picture is known by this, since its name differs between exports.
pub type Digest = [u8; 32]

// A message, and the picture that it sent if we've seen that. A guess only stands until the right
// file arrives. Two entries have the same `source` if one export brought them both.
pub data Entry {
  message: Message,
  picture: Digest? = none,
  is_guess: Bool = false,
  source: Size = 0,
}

// Each phone exports a message with its own clock and time zone, which can differ by this much.
pub const max_clock_difference = 22h

// Whether these two entries, which sent the same picture, may be two accounts of one message.
pub fn Entry.may_be_same(self, other: Entry) -> Bool {
  gap = max(@message.time, other.message.time) - min(@message.time, other.message.time)
  @message.minute() == other.message.minute()
    or (@source != other.source and gap <= max_clock_difference)
}

pub type Chat { pub readonly entries: List<Entry> = [] }
  // The entries are in order of time.
  claim every at in 1..@entries.size { @entries[at - 1].message.time <= @entries[at].message.time }

pub Chat is Bytes

pub fn Chat.new() -> Chat { Chat {} }

pub spec fn Chat.has(self, message: Message) -> Bool {
  any entry in @entries { entry.message == message }
}

// Whether this has just the `earlier` chat's messages, each with its picture unless that was a
// guess.
pub spec fn Chat.keeps_messages(self, earlier: Chat) -> Bool {
  @entries.size == earlier.entries.size and every at, was in earlier.entries {
    @entries[at].message == was.message
      and (was.picture is none or was.is_guess or @entries[at] == was)
  }
}

// Whether a message sent the picture at this time, and none sent it earlier.
pub spec fn Chat.first_sent(self, picture: Digest, time: Moment) -> Bool {
  opaque

  (any entry in @entries { entry.picture == picture and entry.message.time == time })
    and every entry in @entries {
      if entry.picture == picture { time <= entry.message.time }
    }
}

// Adds the messages that aren't here yet.
pub fn Chat.merge(edit self, messages: [Message]) {
  // No message is lost, and none loses its picture.
  claim every message in messages { @has(message) }
  claim every entry in old @entries { @entries.has(entry) }

  // None is made up, and none is added twice.
  claim every entry in @entries {
    (old @entries).has(entry)
      or (messages.has(entry.message)
        and entry.picture is none
        and @entries.count(other => other.message == entry.message) == 1)
  }

  if messages.is_empty() { return }
  source = @entries.size
  var seen = Set.of(@entries.map(entry => entry.message))
  for message in messages {
    invariant every other: Message {
      seen.has(other) == @entries.any(entry => entry.message == other)
    }

    invariant every entry in @entries {
      (old @entries).has(entry)
        or (messages.has(entry.message)
          and entry.picture is none
          and @entries.count(other => other.message == entry.message) == 1)
    }

    if seen.has(message) { continue }
    seen.add(message)
    @entries.push(Entry { message, source })
  }

  @entries.sort_by(entry => entry.message.time)
}

// Gives each message that has no picture yet the file that it names. That's for good, because
// another phone's export may use the same name for a different picture. The file also replaces a
// guess, unless it came for a message that had no picture at all. The messages that are
// `passed_over` go on waiting.
pub fn Chat.attach(edit self, files: Map<Text, Digest>, passed_over: Set<Message> = Set()) {
  claim @entries.size == old @entries.size
  claim every at, was in old @entries {
    @entries[at].message == was.message
      and if was.picture is not none and not was.is_guess { @entries[at] == was }
      and if was.picture is none and was.message.attachment is some(name) {
        @entries[at].picture == if passed_over.has(was.message) { none } else { files.get(name) }
      }
  }

  claim every at, entry in @entries {
    if entry.picture != (old @entries)[at].picture {
      entry.message.attachment is some(name)
        and files.has(name)
        and entry.picture == files.get(name)
    }
  }

  awaited = @awaited_names()
  for edit entry in @entries {
    name = entry.message.attachment else continue
    file = files.get(name) else continue
    if passed_over.has(entry.message) { continue }
    if entry.picture is none or (entry.is_guess and not awaited.has(name)) { entry.picture = file }
    entry.is_guess = false
  }
}

// Makes a guess for each message whose file never came: the picture that had its name in another
// message, or else the one in `files`. A guess is kept, since the family may rename that picture.
// It takes a name that holds a date, since every camera and scanner has an IMG_0001.jpg.
pub fn Chat.guess(edit self, take files: Map<Text, Digest>) {
  claim @entries.size == old @entries.size
  claim every at, was in old @entries {
    @entries[at].message == was.message and if was.picture is not none { @entries[at] == was }
  }

  claim every at, entry in @entries {
    if entry.picture != (old @entries)[at].picture {
      entry.picture is not none
        and entry.message.attachment is some(name)
        and names.holds_date(name)
    }
  }

  for entry in @entries {
    if entry.message.attachment is some(name) and entry.picture is some(picture) {
      files[name] = picture
    }
  }

  for edit entry in @entries {
    if entry.picture is none and entry.message.attachment is some(name) and names.holds_date(name) {
      entry.picture = files.get(name) else continue
      entry.is_guess = true
    }
  }
}

// Returns the attachments of the messages that have no picture yet.
pub fn Chat.awaited_names(self) -> Set<Text> {
  Set.of(@entries.filter_map(entry => if entry.picture is none {
    entry.message.attachment
  } else {
    none
  }))
}

// Returns the attachments of the messages that have a picture.
pub fn Chat.matched_names(self) -> Set<Text> {
  Set.of(@entries.filter_map(entry => if entry.picture is none {
    none
  } else {
    entry.message.attachment
  }))
}

// Returns the positions of the messages that sent each picture, earliest first.
pub fn Chat.sendings(self) -> Map<Digest, List<Size>> {
  claim every entry in @entries {
    if entry.picture is some(picture) { result.has(picture) }
  }

  claim every picture, positions in result {
    positions.first() is some(first)
      and first < @entries.size
      and @first_sent(picture, @entries[first].message.time)
  }

  prove every later in 0..@entries.size {
    every earlier in 0..later {
      @entries[earlier].message.time <= @entries[later].message.time
    }
  }

  var sendings = Map<Digest, List<Size>>()
  for at, entry in @entries {
    invariant every sent, positions in sendings {
      positions.size > 0 and positions[0] < at and @entries[positions[0]].picture == sent
    }

    if entry.picture is some(picture) { sendings.get_or_insert(picture, []).push(at) }
  }

  sendings
}
