import ./export { Message }
import ./samples { chat_of, chat_with, import_into }

fn bursts_of(lines: [Text]) -> List<Int> {
  Timeline.of(chat_of(lines)).posts.map(post => post.burst)
}

test "anyone continues a burst within three hours" {
  expect bursts_of(["1 10:00 Ana: [a.jpg]", "1 13:00 Ben: [b.jpg]", "1 16:01 Cy: [c.jpg]"])
    == [0, 0, 1]
}

test "someone who has posted to a burst continues it within ten hours" {
  expect bursts_of(["1 22:00 Ana: [a.jpg]", "2 08:00 Ana: [b.jpg]", "2 18:01 Ana: [c.jpg]"])
    == [0, 0, 1]
}

test "a sender goes back to their own burst after someone else's" {
  expect bursts_of(["1 09:00 Ana: [a.jpg]", "1 13:00 Ben: [b.jpg]", "1 17:00 Ana: [c.jpg]"])
    == [0, 1, 0]
}

test "a sender joins what's going on before their own earlier burst" {
  expect bursts_of(["1 09:00 Ana: [a.jpg]", "1 18:00 Ben: [b.jpg]", "1 18:05 Ana: [c.jpg]"])
    == [0, 1, 1]
}

test "talk and pictures that are sent again don't keep a burst going" {
  between = each("1 12:00 Ben: lovely", "1 12:00 Ben: [a~2.jpg]")
  expect bursts_of(["1 10:00 Ana: [a.jpg]", between, "1 14:00 Ben: [b.jpg]"]) == [0, 1]
}

test "talk belongs to the nearest picture within three hours" {
  chat = chat_of([
    "1 06:00 Ana: too early",
    "1 09:00 Ana: leaving",
    "1 10:00 Ana: [a.jpg]",
    "1 11:00 Cy: nice",
    "1 12:30 Ben: cooking",
    "1 14:00 Ben: [b.jpg]",
    "1 17:01 Cy: too late",
  ])
  expect Timeline.of(chat).bursts.map(burst => burst.talk) == [[1, 2, 3], [4, 5]]
}

const picnic: List<Text> = ["1 10:00 Ana: [a.jpg] | Picnic", "1 10:30 Cy: Who has the group shot?"]

test "a late reply joins the burst of the picture or the words that it quotes" {
  quote =
    each("a.jpg", "Ana: a.jpg", "Picnic", "Who has the group shot?", "Cy: Who has the group shot?")
  expect bursts_of(picnic + ["9 10:00 Cy: [b.jpg]", "9 10:01 Ben: > {quote} | [c.jpg]"])
    == [0, 1, 0]
}

test "a reply to a late reply joins the same burst" {
  expect bursts_of(picnic + ["5 10:00 Ben: > a.jpg | [b.jpg]", "9 10:00 Cy: > b.jpg | [c.jpg]"])
    == [0, 0, 0]
  expect bursts_of(picnic + ["5 10:00 Ben: > a.jpg | More?", "9 10:00 Cy: > More? | [c.jpg]"])
    == [0, 0]
}

test "the pictures that are sent along with a reply follow it, and that day's others don't" {
  expect bursts_of(
    picnic + [
      "9 10:00 Ben: > a.jpg | [b.jpg]",
      "9 10:01 Cy: [c.jpg]",
      "9 10:10 Ben: [d.jpg]",
      "9 10:21 Ben: [e.jpg]",
    ]
  ) == [0, 0, 1, 0, 1]
}

test "a comment on an old picture doesn't make the sender's next picture a reply" {
  expect bursts_of(picnic + ["9 10:00 Ben: > a.jpg | Lovely", "9 10:01 Ben: [b.jpg]"]) == [0, 1]
}

test "a quote of nothing earlier is ignored" {
  quote = each("b.jpg", "c.jpg", "unheard of", "")
  expect bursts_of(picnic + ["9 10:00 Ben: > {quote} | [b.jpg]", "9 10:01 Cy: [c.jpg]"])
    == [0, 1, 1]
}

test "a prompt reply keeps its burst going" {
  expect bursts_of(picnic + ["1 12:00 Ben: > a.jpg | [b.jpg]", "1 14:00 Cy: [c.jpg]"]) == [0, 0, 0]
}

type Minutes = Int where 0 <= it <= 3000
type Hours = Int where -10 <= it <= 10

// A picture that's sent after a pause, perhaps in reply to an earlier one.
data Sending { pause: Minutes, is_from_ana: Bool, answers: u8? }

// The names end with `phone`, which doesn't change the pictures' contents.
fn messages_of(sendings: [Sending], phone: Str) -> List<Message> {
  var time = Moment.from_ms(0), messages = List<Message>()
  for at, sending in sendings {
    time += 1m * sending.pause
    messages.push(Message {
      time,
      sender: "{if sending.is_from_ana { "Ana" } else { "Ben" }}{phone}",
      attachment: "{at}{phone}.jpg",
      quote: if at == 0 {
        none
      } else {
        sending.answers.map(pick => "{Int(pick) % at}{phone}.jpg")
      },
    })
  }

  messages
}

// Each picture that's a reply, and the picture that it answers.
fn replies_in(chat: Chat) -> Map<Digest, Digest> {
  posts = Timeline.of(chat).posts
  Map.of_pairs(posts.filter_map(post => post.answers.map(at => (post.picture, posts[at].picture))))
}

test "an overlapping export without the quotes changes no reply" (
  sendings: List<Sending>,
  zone: Hours,
  is_same_phone: Bool,
  comes_first: Bool,
) {
  quoted = messages_of(sendings, "")
  plain = messages_of(sendings, if is_same_phone { "" } else { "~2" }).map(message => Message {
    ..message,
    time: message.time + if is_same_phone { 0h } else { 1h * zone },
    quote: none,
  })

  var chat = chat_with(if comes_first { plain } else { quoted })
  import_into(edit chat, if comes_first { quoted } else { plain })
  expect replies_in(chat) == replies_in(chat_with(quoted))
}
