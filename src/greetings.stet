// Tells the greetings that go round again and again from the family's own pictures.
import unicode
import ./chat { Chat, Digest, max_clock_difference }
import ./replies { batch_pause }

const greeting_phrases: List<Text> = [
  "forwarded", "good morning", "good afternoon", "good evening", "good night", "have a nice",
  "have a great", "blessed", "blessings", "happy monday", "happy friday", "happy sunday",
  "happy weekend", "happy new year", "merry christmas", "happy easter", "happy diwali",
  "eid mubarak", "buenos días", "buenas noches", "bom dia", "boa noite", "buongiorno",
  "guten morgen",
]

// A picture `seems_ours` if it first came as a reply, or along with one that was never repeated.
// Families share their favorites again too, so that takes more repeats.
table sendings_needed(seems_ours: Bool, has_greeting_caption: Bool) -> Int {
  true  | _     => 5
  false | false => 3
  false | true  => 2
}

pub fn find(chat: Chat) -> Set<Digest> {
  var sendings = chat.sendings()
  for _, edit positions in sendings { drop_doubtful(chat, edit positions) }
  answered = replies.answered(chat)
  var one_off_times = Map<Text, List<Moment>>()
  for _, positions in sendings {
    if times_sent(chat, positions) > 1 { continue }
    for at in positions {
      message = chat.entries[at].message
      one_off_times.get_or_insert(message.sender, []).push(message.time)
    }
  }

  for _, edit times in one_off_times { times.sort() }
  var greetings = Set<Digest>()
  for picture, positions in sendings {
    firsts = positions.filter(at => chat.entries[at].may_be_same(chat.entries[positions[0]]))
    seems_ours = firsts.any(at => {
      first = chat.entries[at].message
      answered[at] is not none
        or (one_off_times.get(first.sender) is some(times) and has_near(times, first.time))
    })

    has_caption = positions.any(at => is_greeting_caption(chat.entries[at].message.text))
    if times_sent(chat, positions) >= sendings_needed(seems_ours, has_caption) {
      greetings.add(picture)
    }
  }

  greetings
}

// A greeting never goes back, so a message that only shares a name with this picture doesn't count.
fn drop_doubtful(chat: Chat, edit positions: List<Size>) {
  if positions.any(at => not chat.entries[at].is_guess) {
    positions.retain(at => not chat.entries[at].is_guess)
  }
}

// Sendings that are close in time may be several phones' accounts of the same messages. So each
// run of them counts as the most minutes that any one export shows.
fn times_sent(chat: Chat, positions: [Size]) -> Int {
  var total = 0, run = Map<Size, Set<Int>>()
  for index, at in positions {
    entry = chat.entries[at]
    run.get_or_insert(entry.source, Set()).add(entry.message.minute())
    if positions.get(index + 1) is some(next)
        and chat.entries[next].message.time - entry.message.time <= max_clock_difference {
      continue
    }

    total += run.map((_, minutes) => minutes.size).max() else panic("a run has a sending")
    run = Map()
  }

  total
}

fn has_near(sorted_times: [Moment], time: Moment) -> Bool {
  at = sorted_times.partition_point(other => other < time - batch_pause)
  sorted_times.get(at) is some(other) and other <= time + batch_pause
}

fn is_greeting_caption(caption: Str) -> Bool {
  lower = unicode.lower(caption)
  greeting_phrases.any(phrase => lower.contains(phrase))
}
