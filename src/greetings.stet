// Tells the greetings that go round again and again from the family's own pictures.
import unicode
import ./chat { Chat, Digest }
import ./replies { batch_pause }

const greeting_phrases: List<Text> = [
  "forwarded", "good morning", "good afternoon", "good evening", "good night", "have a nice",
  "have a great", "blessed", "blessings", "happy monday", "happy friday", "happy sunday",
  "happy weekend", "happy new year", "merry christmas", "happy easter", "happy diwali",
  "eid mubarak", "buenos días", "buenas noches", "bom dia", "boa noite", "buongiorno",
  "guten morgen",
]

// A picture `seems_ours` if it first came as a reply, or along with one that was never repeated.
// Families share their favorites again too, so that takes more repeats.
table sendings_needed(seems_ours: Bool, has_greeting_caption: Bool) -> Int {
  true  | _     => 5
  false | false => 3
  false | true  => 2
}

pub fn find(chat: Chat) -> Set<Digest> {
  sendings = chat.sendings()
  answered = replies.answered(chat)
  var one_off_times = Map<Text, List<Moment>>()
  for _, positions in sendings {
    first = chat.entries[positions[0]].message
    if times_sent(chat, positions) == 1 {
      one_off_times.get_or_insert(first.sender, []).push(first.time)
    }
  }

  var greetings = Set<Digest>()
  for picture, positions in sendings {
    first = chat.entries[positions[0]].message
    is_in_batch = one_off_times.get(first.sender) is some(times) and has_near(times, first.time)
    seems_ours = is_in_batch or answered[positions[0]] is not none
    has_caption = positions.any(at => is_greeting_caption(chat.entries[at].message.text))
    if times_sent(chat, positions) >= sendings_needed(seems_ours, has_caption) {
      greetings.add(picture)
    }
  }

  greetings
}

// Two phones export one message with different names and precision, so only its minute counts.
fn times_sent(chat: Chat, positions: [Size]) -> Int {
  Set.of(positions.map(at => chat.entries[at].message.time.seconds().floor_div(60))).size
}

fn has_near(sorted_times: [Moment], time: Moment) -> Bool {
  at = sorted_times.partition_point(other => other < time - batch_pause)
  sorted_times.get(at) is some(other) and other <= time + batch_pause
}

fn is_greeting_caption(caption: Str) -> Bool {
  lower = unicode.lower(caption)
  greeting_phrases.any(phrase => lower.contains(phrase))
}
