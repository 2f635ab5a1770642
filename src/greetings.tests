import io
import server/scenarios { CommandResult, main_host, remove_file, run_command, write_file }
import ./export { Message }
import ./family { in_album, move, pictures, sort_album, time_of, unpack, with_tool }
import ./samples {
  chat_of, chat_with, dated_a, digest, export_of, import_into, late_reply, roses, two_days,
  two_days_sorted,
}

// Whether g.jpg is a greeting, when it's sent by `opening` and then `repeats` more times.
fn is_greeting(opening: [Text], repeats: Int) -> Bool {
  later = List.filled_by(repeats, day => "{day + 10} 07:00 Ben: [g~{day}.jpg]")
  find(chat_of(opening + later)).has(digest("g"))
}

test "a picture that's sent three times is a greeting" {
  repeats = each(0..4)
  expect is_greeting(["1 07:00 Ana: [g.jpg]"], repeats) == (repeats >= 2)
}

test "a picture that's sent twice with a greeting's caption is a greeting" {
  repeats = each(0..3)
  expect is_greeting(["1 07:00 Ana: [g.jpg] | GOOD MORNING all"], repeats) == (repeats >= 1)
}

test "a family picture can be shared again a few times" {
  opening: List<Text> = each(
    ["1 07:00 Ana: [g.jpg]", "1 07:10 Ana: [a.jpg]"],
    ["1 06:50 Ana: [a.jpg]", "1 07:00 Ana: [g.jpg] | Merry Christmas"],
    ["1 07:00 Cy: [a.jpg]", "2 07:00 Ana: > a.jpg | [g.jpg]"],
  )
  repeats = each(0..6)
  expect is_greeting(opening, repeats) == (repeats >= 4)
}

test "a greeting doesn't pass for a family picture because someone else sent one with it" {
  expect is_greeting(["1 07:00 Ana: [g.jpg]", "1 07:01 Cy: [a.jpg]"], 2)
}

test "one message in three phones' exports isn't a repeat" {
  expect not is_greeting(
    ["1 07:00 Ana: [g.jpg]", "1 07:00 Mum: [g~2.jpg]", "1 07:00:41 Aunt: [g~3.jpg]"],
    1,
  )
}

type Minutes = Int where 0 <= it <= 3000
type Choice = Int where 0 <= it <= 2
type Hours = Int where -10 <= it <= 10

data Sending { pause: Minutes, sender: Choice, picture: Choice, says_good_morning: Bool }

// A phone whose files haven't come uses names that other pictures have had.
data Phone { zone: Hours, is_a_minute_fast: Bool, joined_after: Choice, has_files: Bool }

fn Phone.export(self, number: Int, sendings: [Sending]) -> List<Message> {
  var time = Moment.from_ms(0) + 1h * @zone + if @is_a_minute_fast { 1m } else { 0m }
  var messages = List<Message>()
  for at, sending in sendings {
    time += 1m * sending.pause
    if at < @joined_after { continue }
    messages.push(Message {
      time,
      sender: "{sending.sender} on {number}",
      text: if sending.says_good_morning { "Good morning" } else { "" },
      attachment: if @has_files {
        "{sending.picture}~{number} 2021-06-01.jpg"
      } else {
        "{at % 3}~0 2021-06-01.jpg"
      },
    })
  }

  messages
}

type Phones = List<Phone> where it.size <= 3

test "other phones' exports of the same chat make no new greeting, and hide no frequent one" (
  sendings: List<Sending>,
  others: Phones,
) {
  own = Phone { zone: 0, is_a_minute_fast: false, joined_after: 0, has_files: true }
  messages = own.export(0, sendings)
  var chat = chat_with(messages)
  before = find(chat)
  for at, phone in others {
    if phone.has_files {
      import_into(edit chat, phone.export(at + 1, sendings))
    } else {
      chat.merge(phone.export(at + 1, sendings))
      chat.guess(Map())
    }
  }

  after = find(chat)
  expect before.has_all(after)
  for picture in 0..3 {
    sent = messages.filter(message => message.attachment == "{picture}~0 2021-06-01.jpg")
    if Set.of(sent.map(message => message.time)).size >= 5 { expect after.has(digest("{picture}")) }
  }
}

const doves: List<Text> = ["25 07:00 Gran: [h.jpg] | Good morning", "26 07:00 Gran: [h.jpg]"]

test "a repeated greeting goes to the side folder once, and doesn't join two occasions"
    with scenarios {
  with_tool(() => {
    unpack(roses + ["10 05:00 Ana: [a.jpg] | sunrise", "10 09:00 Ben: [b.jpg] | market"])
    sort_album()
    expect pictures() == ["2021-06-10 market/b.jpg", "2021-06-10 sunrise/a.jpg", "Greetings/g.jpg"]
    expect time_of("Greetings/g.jpg") == "2021-06-10T07:00:00.000Z"
  })
}

test "a sorted picture that proves to be a greeting moves, and leaves no empty folder"
    with scenarios {
  with_tool(() => {
    unpack(roses[..1])
    sort_album()
    unpack(roses)
    sort_album()
    expect pictures() == ["Greetings/g.jpg"]
    expect not main_host().run_function(() => io.exists(in_album("2021-06-10 from Gran")))
    expect run_command("a") == CommandResult {}
  })
}

test "a greeting that a person has placed stays there" with scenarios {
  with_tool(() => {
    unpack(roses[..1])
    sort_album()
    (from, to, place) = each(
      ("2021-06-10 from Gran", "Roses", "Roses/g.jpg"),
      (
        "2021-06-10 from Gran/g.jpg",
        "2021-06-10 from Gran/rose.jpg",
        "2021-06-10 from Gran/rose.jpg",
      ),
    )
    move(from, to)
    unpack(roses)
    sort_album()
    expect pictures() == [place]
  })
}

test "a person's edit of a sorted picture stays, though the original proves to be a greeting"
    with scenarios {
  with_tool(() => {
    unpack(roses[..1])
    sort_album()
    write_file("a/2021-06-10 from Gran/g.jpg", "cropped")
    unpack(roses)
    sort_album()
    expect pictures() == ["2021-06-10 from Gran/g.jpg", "Removed before/g.jpg"]
  })
}

test "the side folder can be renamed" with scenarios {
  with_tool(() => {
    unpack(roses)
    sort_album()
    move("Greetings", "Forwards")
    unpack(doves)
    sort_album()
    expect pictures() == ["Forwards/g.jpg", "Forwards/h.jpg"]
  })
}

test "rescuing a greeting doesn't send the next ones after it" with scenarios {
  with_tool(() => {
    unpack(two_days + roses + doves)
    sort_album()
    place = each("Best/g.jpg", "2021-06-01 picnic/g.jpg")
    move("Greetings/g.jpg", place)
    remove_file("a/Greetings/h.jpg")
    unpack(roses + ["27 07:00 Gran: [i.jpg] | Good night", "28 07:00 Gran: [i.jpg]"])
    sort_album()
    expect pictures() == (two_days_sorted + [Text(place), "Greetings/i.jpg"]).sorted()
  })
}

test "moving the only greeting to the favorites doesn't make them the side folder" with scenarios {
  with_tool(() => {
    unpack(two_days + roses)
    sort_album()
    if each(true, false) {
      move("2021-06-01 picnic/a.jpg", "Best/a.jpg")
    } else {
      write_file("a/Best/scan.jpg", "not from the chat")
    }

    sort_album()
    move("Greetings/g.jpg", "Best/g.jpg")
    unpack(doves + late_reply)
    expect run_command("a") == CommandResult {
      stdout: "h.jpg -> Greetings/h.jpg\nlate.jpg -> 2021-06-01 picnic/late.jpg\n",
    }
  })
}

test "a greeting that's kept with an occasion draws its replies there, but no other greeting"
    with scenarios {
  with_tool(() => {
    unpack(two_days + roses[..1] + ["11 07:00 Gran: [g.jpg]", "12 07:00 Gran: [g.jpg]"])
    sort_album()
    move("Greetings/g.jpg", "2021-06-01 picnic/g.jpg")
    unpack(doves + ["28 12:00 Cy: > g.jpg | [late.jpg]"])
    expect run_command("a") == CommandResult {
      stdout: "h.jpg -> Greetings/h.jpg\nlate.jpg -> 2021-06-01 picnic/late.jpg\n",
    }
  })
}

test "another phone's export of the same message doesn't make its picture a greeting"
    with scenarios {
  with_tool(() => {
    unpack(["1 09:59 Ana: [a.jpg] | Good morning from the lake"])
    sort_album()
    unpack(["1 {each("10:00", "19:29")} Mum: [a~2.jpg] | Good morning from the lake"])
    sort_album()
    expect pictures() == ["2021-06-01 morning lake/a.jpg"]
  })
}

test "a message whose file hasn't come yet doesn't make another picture a greeting" with scenarios {
  with_tool(() => {
    name = each("a.jpg", dated_a)
    unpack(["1 10:00 Ana: [{name}] | picnic"])
    sort_album()
    write_file("a/other.txt", export_of(["9 07:00 Gran: [{name}] | Good morning"]))
    sort_album()
    expect pictures() == ["2021-06-01 picnic/{name}"]
  })
}
