import server/scenarios { CommandResult, run_command, write_file }
import ./family { pictures, sort_album, time_of, with_tool }
import ./samples { dated_b, first_name }

fn at(stamp: Str) -> Moment { time.parse("{stamp}Z") else panic("not a time") }

fn times(text: Str, fallback: DateOrder? = none) -> List<Moment> {
  parse(text, fallback).map(message => message.time)
}

test "an Android export" {
  text = """
    25/06/2021, 14:04 - Messages and calls are end-to-end encrypted.
    25/06/2021, 14:05 - Ana: IMG-1.jpg (file attached)
    At the lake

    It's warm: come - now
    25/06/2021, 14:06 - Ben Ito: lake.jpg (the one I like)
    25/06/2021, 14:07 - Ben Ito: VID-1.mp4 (file attached)
    """
  expect parse(text) == [
    Message {
      time: at("2021-06-25T14:05:00"),
      sender: "Ana",
      text: "At the lake\nIt's warm: come - now",
      attachment: "IMG-1.jpg",
    },
    Message {
      time: at("2021-06-25T14:06:00"),
      sender: "Ben Ito",
      text: "lake.jpg (the one I like)",
    },
    Message {
      time: at("2021-06-25T14:07:00"),
      sender: "Ben Ito",
      text: "VID-1.mp4 (file attached)",
    },
  ]
}

test "an iPhone export, with its invisible marks" {
  text =
    "\u{feff}\u{200e}[6/25/21, 2:05:33\u{202f}PM] Ana: Look \u{200e}<attached: 01-PHOTO.jpg>\r\n"
  expect parse(text) == [
    Message {
      time: at("2021-06-25T14:05:33"),
      sender: "Ana",
      text: "Look",
      attachment: "01-PHOTO.jpg",
    },
  ]
}

test "a message with two pictures sends both" {
  messages = parse("2021-06-25 14:05 - Ana: <attached: a.jpg>\nb (1).png (Datei angehängt)")
  expect messages.filter_map(message => message.attachment) == ["a.jpg", "b (1).png"]
}

test "the ways to write a time" {
  expect times("25.06.21, 00.05 - A: x") == [at("2021-06-25T00:05:00")]
  expect times("6/25/21, 12:05 AM - A: x") == [at("2021-06-25T00:05:00")]
  expect times("25/6/2021 12:05 p. m. - A: x") == [at("2021-06-25T12:05:00")]
  expect times("[2021-03-04, 23:59:59] A: x") == [at("2021-03-04T23:59:59")]
}

test "a text that isn't an export has no messages" {
  expect parse(
    each("", "milk\n25/06/2021, 14:05 - A: x", "31/31/21, 14:05 - A: x", "1/1/21, 24:00 - A: x")
  ) == []
}

test "the export shows whether the day comes first" {
  march = at("2021-03-04T10:00:00")
  expect times("3/4/21, 10:00 - A: x\n3/13/21, 10:00 - A: x")[0] == march
  expect times("4/3/21, 10:00 - A: x\n13/3/21, 10:00 - A: x", :month_first)[0] == march
  expect times("3/4/21, 10:00 - A: IMG-20210304-WA0001.jpg (file attached)") == [march]
  expect times("4/3/21, 10:00 - A: x\n1/4/21, 10:00 - A: x")[0] == march
}

test "dates that could be read either way aren't guessed" {
  expect parse("3/4/21, 10:00 - A: x") fails AmbiguousDates {}
  expect times("3/4/21, 10:00 - A: x", :month_first) == [at("2021-03-04T10:00:00")]
  expect times("3/4/21, 10:00 - A: x", :day_first) == [at("2021-04-03T10:00:00")]
}

test "a pasted line with its date the other way round is part of the message" {
  text = "25/6/21, 10:00 - A: x\n6/25/21, 9:00 - B: y\n26/6/21, 10:00 - A: z"
  expect parse(text).map(message => message.text) == ["x\n6/25/21, 9:00 - B: y", "z"]
}

test "damage to one message doesn't lose the next" (position: u8, inserted: Text) {
  damaged = "[26/6/21, 2:05:33 PM] Ana: Look <attached: a.jpg>"
  cut = Int(position) % damaged.size
  messages =
    parse("25/6/21, 9:00 - A: x\n{damaged[..cut]}{inserted}{damaged[cut..]}\n27/6/21, 9:00 - B: y")
  expect messages.last() == Message { time: at("2021-06-27T09:00:00"), sender: "B", text: "y" }
}

test "a quoted picture isn't sent again" {
  quote = each("> a.jpg", ">a.jpg (file attached)", "> Ben: <attached: a.jpg>")
  expect parse("25/6/21, 10:00 - Ana: {quote}\nb.jpg (file attached)\nMine") == [
    Message {
      time: at("2021-06-25T10:00:00"),
      sender: "Ana",
      text: "Mine",
      attachment: "b.jpg",
      quote: "a.jpg",
    },
  ]
}

test "a picture on a > line is only quoted if it was sent before, or the message has another file" {
  said = each(
    "> x <attached: b.jpg>",
    "> a.jpg (file attached)",
    "> a.jpg (file attached) <This message was edited>",
    "> x <attached: a.jpg>\n<attached: VID-1.mp4>",
    "> x <attached: a.jpg>\n>_< <attached: VID-1.mp4>",
  )
  messages = parse("[25/6/21, 9:00:00] Ana: >_< <attached: b.jpg>\n[25/6/21, 10:00:00] Ben: {said}")
  expect messages.filter_map(message => message.attachment) == ["b.jpg"]
  expect messages[1].quote is some("a.jpg" | "b.jpg")
}

test "a pasted line doesn't turn a short export's dates around" {
  text = """
    03/04/2021, 10:00 - Ana: IMG-20210403-WA0001.jpg (file attached)
    05/04/2021, 11:00 - Ben: From Joe:
    [3/25/21, 9:00:00 AM] Joe: We land at six
    """
  expect times(text, each<DateOrder?>(none, :day_first))
    == [at("2021-04-03T10:00:00"), at("2021-04-05T11:00:00")]
}

type Day = Int where 0 <= it <= 364
type Days = List<Day> where 1 <= it.size <= 4

data Style { order: DateOrder, is_iphone: Bool }

fn noon(day: Day) -> Moment { at("2021-01-01T12:00:00") + 24h * day }

fn Style.line(self, day: Day, said: Str) -> Text {
  date = time.date(noon(day))
  (first, second) = if @order is :day_first {
    (date.day, date.month)
  } else {
    (date.month, date.day)
  }

  stamp = "{first}/{second}/21, 12:00"
  if @is_iphone { "[{stamp}] {said}\n" } else { "{stamp} - {said}\n" }
}

// If the two phones write the same shape, only the pictures' names can show which line is pasted.
test "no pasted line changes a picture's date" (
  days: Days,
  own: Style,
  pasted: Style,
  pasted_day: Day,
  after: u8,
  has_dated_names: Bool,
) {
  var text = ""
  for index, day in days.sorted() {
    is_dated = has_dated_names or own.is_iphone == pasted.is_iphone
    name = if is_dated { "PHOTO-{time.date(noon(day))}.jpg" } else { "photo.jpg" }
    text.add(own.line(day, "Ana: <attached: {name}>"))
    if index == Int(after) % days.size { text.add(pasted.line(pasted_day, "Joe: hello")) }
  }

  pictures = parse(text, own.order).filter(message => message.attachment is not none)
  expect pictures.map(message => message.time) == days.sorted().map(day => noon(day))
}

test "a message that begins with the mark is a notice, unless it attaches some file" {
  (said, is_notice) = each(
    ("\u{200e}Missed voice call", true),
    ("\u{200e}image omitted", true),
    ("\u{200e}Deleted\n> <attached: first.jpg>", true),
    ("\u{200e}Look\n> <attached: a.jpg>", false),
    ("Missed you\n\u{200e}today", false),
    ("\u{200e}Look\n<attached: a.jpg>", false),
    ("\u{200e}VID-1.mp4 (file attached)\nPicnic", false),
  )
  first = "[25/6/21, 09:00:00] Ben: <attached: first.jpg>"
  messages = parse("{first}\n[25/6/21, 10:00:00] Ana: {said}\n[25/6/21, 10:01:00] Ben: Hello")
  expect messages.map(message => message.is_notice) == [false, is_notice, false]
}

table CaptionLine | text: Str {
  words           | "Cake"
  quote           | "> picnic"
  face            | ">_< so sunny"
  name            | "> first.jpg"
  bare            | ">"
  link            | "see <https://example.org/page>"
  repeated        | "> picnic <attached: first.jpg>"
}

type Caption = List<CaptionLine> where 1 <= it.size <= 3

// Android writes a picture on a line of its own, so no caption can hide it there.
test "whatever its caption, an iPhone's picture is read as Android's is" (
  captions: [Caption; 2],
  note: Bool,
) {
  var iphone = "[25/6/21, 09:00:00] Ana: <attached: first.jpg>\n"
  var android = "25/6/21, 09:00 - Ana: first.jpg (file attached)\n"
  for at, caption in captions {
    said = caption.map(line => line.text).join("\n")
    edited = if note { " <This message was edited>" } else { "" }
    iphone.add("[25/6/21, 1{at}:00:00] Ben: {said} \u{200e}<attached: {at}.jpg>{edited}\n")
    android.add("25/6/21, 1{at}:00 - Ben: {at}.jpg (file attached)\n{said}\n")
  }

  expect parse(iphone) == parse(android)
}

test "an edited message, or a name with a special space, still sends its picture" with scenarios {
  with_tool(() => {
    (name, note) = each(("a.jpg", " \u{200e}<This message was edited>"), ("2.05\u{202f}PM.png", ""))
    write_file("a/chat.txt", "[19/06/2021, 14:05:00] Ana: Lake <attached: {name}>{note}")
    write_file("a/{name}", "a")
    expect run_command("a") == CommandResult { stdout: "{name} -> 2021-06-19 lake/{name}\n" }
  })
}

test "a picture is added once, whatever its name and its line look like" with scenarios {
  set_time_limit(120s)
  with_tool(() => {
    name = "a{each(" ", "\u{a0}", "\u{202f}", "\u{200e}", " - ", "(2)", "é")}b.jpg"
    line = if each(true, false) {
      "[19/06/2021, 14:05:00] Ana: <attached: {name}>"
    } else {
      "19/06/2021, 14:05 - Ana: {name} (file attached)"
    }

    write_file("a/chat.txt", "{line}{each("", " <Diese Nachricht wurde bearbeitet.>")}")
    for _ in 0..2 {
      write_file("a/{name}", "a")
      sort_album()
      expect pictures() == ["2021-06-19 from Ana/{name}"]
    }
  })
}

// The name of an iPhone's picture that was sent at 10:00 on a day of 2021.
fn photo(number: Int, day: Str) -> Text { "0000000{number}-PHOTO-2021-{day}-10-00-00.jpg" }

test "an iPhone's picture is sorted and dated though its line begins with >" with scenarios {
  with_tool(() => {
    sorted: List<(Text, Str)> = [
      (photo(1, "06-19"), "2021-06-19 picnic"),
      (photo(2, "06-30"), "2021-06-30 cake"),
      (photo(3, "07-18"), "2021-07-18 from Ana"),
      (photo(4, "08-14"), "2021-06-19 picnic"),
      (photo(5, "08-20"), "2021-06-19 picnic"),
    ]
    tags = sorted.map(((name, _)) => "\u{200e}<attached: {name}>")
    write_file(
      "a/_chat.txt",
      """
        [19/06/2021, 10:00:00] Ana: picnic {tags[0]}
        [21/06/2021, 10:00:00] Ben: > picnic {tags[0]}
        [23/06/2021, 10:00:00] Gran: > picnic {tags[0]}
        [25/06/2021, 10:00:00] Cy: > picnic {tags[0]}
        [27/06/2021, 10:00:00] Ben: > picnic {tags[0]}
        [30/06/2021, 10:00:00] Ben: Cake
        > I want more {tags[1]}
        [18/07/2021, 10:00:00] Ana: >_< so sunny {tags[2]}
        [14/08/2021, 10:00:00] Cy: > picnic {tags[3]}
        [20/08/2021, 10:00:00] Gran: > picnic {tags[0]}
        {tags[4]}
        """,
    )
    for (name, _) in sorted { write_file("a/{name}", name) }
    stdout = sorted.map(((name, folder)) => "{name} -> {folder}/{name}\n").join("")
    expect run_command("a") == CommandResult { stdout }
    expect time_of("2021-07-18 from Ana/{sorted[2].0}") == "2021-07-18T10:00:00.000Z"
  })
}

test "a picture that was taken for a quote is sorted with the next export" with scenarios {
  with_tool(() => {
    name = each("b.jpg", dated_b)
    opening = "[19/06/2021, 14:05:00] Ana: picnic <attached: a.jpg>\n[14/08/2021, 10:00:00] Cy: >"

    // This gives the same message as an earlier version made of the line below.
    write_file("a/_chat.txt", "{opening} {name}")
    write_file("a/a.jpg", "a")
    write_file("a/{name}", "b")
    sort_album()
    write_file("a/_chat.txt", "{opening} picnic <attached: {name}>")
    expect run_command("a") == CommandResult { stdout: "{name} -> 2021-06-19 picnic/{name}\n" }
    expect time_of("2021-06-19 picnic/{name}") == "2021-08-14T10:00:00.000Z"
  })
}

test "a German export's picture is sorted, and its video is neither moved nor counted"
    with scenarios {
  with_tool(() => {
    video = "VID-20210625-WA0001.mp4"
    write_file(
      "a/chat.txt",
      """
        19.06.21, 14:05 - Ana: {first_name} (Datei angehängt)
        Geburtstag
        25.06.21, 10:00 - Ben: {video} (Datei angehängt)

        """,
    )
    for name in [first_name, video, "scan.jpg"] { write_file("a/{name}", name) }
    expect run_command("-n a") == CommandResult {
      stdout: """
        {first_name} -> 2021-06-19 geburtstag/{first_name}
        Pictures left at the top, since no message sent them: 1

        """,
    }
  })
}

test "an edited reply sends the picture on its > line, and a reply with a video doesn't"
    with scenarios {
  with_tool(() => {
    edited = "\u{200e}<This message was edited>"
    write_file(
      "a/_chat.txt",
      """
        [19/06/2021, 14:05:00] Ana: Picnic \u{200e}<attached: a.jpg> {edited}
        [14/08/2021, 10:00:00] Cy: > Picnic \u{200e}<attached: b.jpg> {edited}
        [20/08/2021, 10:00:00] Ben: > Picnic \u{200e}<attached: c.jpg>
        \u{200e}<attached: clip.mp4>

        """,
    )
    for name in ["a.jpg", "b.jpg", "c.jpg", "clip.mp4"] { write_file("a/{name}", name) }
    expect run_command("a") == CommandResult {
      stdout: """
        a.jpg -> 2021-06-19 picnic/a.jpg
        b.jpg -> 2021-06-19 picnic/b.jpg
        Pictures left at the top, since no message sent them: 1

        """,
    }
  })
}
