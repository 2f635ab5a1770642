import ./export { Message }
import ./samples { chat_of, chat_with, digest, import_into }

// Whether g.jpg is a greeting, when it's sent by `opening` and then `repeats` more times.
fn is_greeting(opening: [Text], repeats: Int) -> Bool {
  later = List.filled_by(repeats, day => "{day + 10} 07:00 Ben: [g~{day}.jpg]")
  find(chat_of(opening + later)).has(digest("g"))
}

test "a picture that's sent three times is a greeting" {
  repeats = each(0..4)
  expect is_greeting(["1 07:00 Ana: [g.jpg]"], repeats) == (repeats >= 2)
}

test "twice is enough with a greeting's caption" {
  repeats = each(0..3)
  expect is_greeting(["1 07:00 Ana: [g.jpg] | GOOD MORNING all"], repeats) == (repeats >= 1)
}

test "a family picture can be shared again a few times" {
  opening: List<Text> = each(
    ["1 07:00 Ana: [g.jpg]", "1 07:10 Ana: [a.jpg]"],
    ["1 06:50 Ana: [a.jpg]", "1 07:00 Ana: [g.jpg] | Merry Christmas"],
    ["1 07:00 Cy: [a.jpg]", "2 07:00 Ana: > a.jpg | [g.jpg]"],
  )
  repeats = each(0..6)
  expect is_greeting(opening, repeats) == (repeats >= 4)
}

test "someone else's pictures don't make it a family picture" {
  expect is_greeting(["1 07:00 Ana: [g.jpg]", "1 07:01 Cy: [a.jpg]"], 2)
}

test "one message in three phones' exports isn't a repeat" {
  expect not is_greeting(
    ["1 07:00 Ana: [g.jpg]", "1 07:00 Mum: [g~2.jpg]", "1 07:00:41 Aunt: [g~3.jpg]"],
    1,
  )
}

type Minutes = Int where 0 <= it <= 3000
type Choice = Int where 0 <= it <= 2
type Hours = Int where -10 <= it <= 10

data Sending { pause: Minutes, sender: Choice, picture: Choice, says_good_morning: Bool }

// A phone whose files haven't come uses names that other pictures have had.
data Phone { zone: Hours, is_a_minute_fast: Bool, joined_after: Choice, has_files: Bool }

fn Phone.export(self, number: Int, sendings: [Sending]) -> List<Message> {
  var time = Moment.from_ms(0) + 1h * @zone + if @is_a_minute_fast { 1m } else { 0m }
  var messages = List<Message>()
  for at, sending in sendings {
    time += 1m * sending.pause
    if at < @joined_after { continue }
    messages.push(Message {
      time,
      sender: "{sending.sender} on {number}",
      text: if sending.says_good_morning { "Good morning" } else { "" },
      attachment: if @has_files {
        "{sending.picture}~{number} 2021-06-01.jpg"
      } else {
        "{at % 3}~0 2021-06-01.jpg"
      },
    })
  }

  messages
}

type Phones = List<Phone> where it.size <= 3

test "other phones' exports of the same chat make no new greeting, and hide no frequent one" (
  sendings: List<Sending>,
  others: Phones,
) {
  own = Phone { zone: 0, is_a_minute_fast: false, joined_after: 0, has_files: true }
  messages = own.export(0, sendings)
  var chat = chat_with(messages)
  before = find(chat)
  for at, phone in others {
    if phone.has_files {
      import_into(edit chat, phone.export(at + 1, sendings))
    } else {
      chat.merge(phone.export(at + 1, sendings))
      chat.guess(Map())
    }
  }

  after = find(chat)
  expect before.has_all(after)
  for picture in 0..3 {
    sent = messages.filter(message => message.attachment == "{picture}~0 2021-06-01.jpg")
    if Set.of(sent.map(message => message.time)).size >= 5 { expect after.has(digest("{picture}")) }
  }
}
