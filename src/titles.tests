import server/scenarios { CommandResult, run_command, write_file }
import ./family { with_tool }
import ./samples { chat_of, chat_with }
import ./timeline { Timeline }

fn titles_of(chat: Chat) -> List<Text> {
  vocabulary = Vocabulary.of(chat)
  Timeline.of(chat).bursts.map(burst => vocabulary.title(chat, burst))
}

fn title_for(caption: Str) -> Text {
  titles_of(chat_of(["1 10:00 Ana Ito: [a.jpg] | {caption}"]))[0]
}

test "a title has the three most telling words, in the order that they were said" {
  chat = chat_of([
    "1 09:00 Ben: traffic is slow",
    "1 10:00 Ana: [a.jpg] | Mia's picnic at the lake!",
    "1 10:05 Cy: Lovely, which lake? Bring sunscreen",
  ])
  expect titles_of(chat) == ["2021-06-01 mia picnic lake"]
}

test "a word that the chat often uses loses to a rare one" {
  chat = chat_of([
    "1 10:00 Ben: dinner",
    "2 10:00 Ben: dinner",
    "3 10:00 Ana: [a.jpg] | dinner paella beach Valencia",
  ])
  expect titles_of(chat) == ["2021-06-03 paella beach valencia"]
}

test "a long chat shows its own filler, in any language" {
  daily = List.filled_by(20, day => "{day + 1} 08:00 Oma: und")
  lines = daily + ["21 10:00 Ana: [a.jpg] | Kaffee und Kuchen"]
  expect titles_of(chat_of(lines)) == ["2021-06-21 kaffee kuchen"]
}

test "words may be in any script" {
  expect title_for("Größe ÉTÉ") == "2021-06-01 größe été"
  expect title_for("दिवाली पूजा") == "2021-06-01 दिवाली पूजा"
}

test "with nothing telling said, the title has the sender" {
  said = each("", "wow, so nice ❤️", "https://example.org/page", "<Media omitted>", "a".repeat(61))
  expect title_for(said) == "2021-06-01 from Ana"
  expect titles_of(chat_of(["1 10:00 +44 7700 900123: [a.jpg]"])) == ["2021-06-01 pictures"]
}

test "whatever is said, a title is one harmless file name" (said: Text, sender: Text) {
  plain = chat_of(["1 10:00 Ana: [a.jpg]"]).entries[0].message
  chat = chat_with([Message { ..plain, text: "../{said}", sender: "../{sender}" }])
  title = titles_of(chat)[0]
  expect title.starts_with("2021-06-01 ") and title.size <= 200
  expect title.chars.all(c => c is not '/' | '.' and not c.is_unsafe_to_print())
}

type Word = picnic | lake | missed | call
type Minute = Int where 0 <= it <= 9
type Day = Int where 1 <= it <= 3

// What a line of an iPhone's export may say. Only the notices begin with the mark and attach
// nothing.
type Kind = comment | marked_later | picture | video | document | notice | long_notice

data Said { day: Day, minute: Minute, kind: Kind, word: Word }

// Writes the line as the phone does, or else with no marks, and with no words if it's a notice.
fn Said.line(self, is_marked: Bool) -> Text {
  word = @word.name
  text = match @kind {
    :comment => "{word}"
    :marked_later => "Look: \u{200e}{word}"
    :picture => "\u{200e}<attached: {@day}{@minute}.jpg>\n{word}"
    :video => "\u{200e}<attached: 1.mp4> \u{200e}<This message was edited>\n{word}"
    :document => "\u{200e}{word} • \u{200e}2 pages \u{200e}<attached: 1.pdf>"
    :notice => if is_marked { "\u{200e}{word}" } else { "." }
    :long_notice => if is_marked { "\u{200e}Poll:\n{word}" } else { "." }
  }

  line = "\u{200e}[2021-06-0{@day}, 10:0{@minute}:00] \u{200e}Ana: {text}\r\n"
  if is_marked { line } else { line.replace("\u{200e}", "") }
}

test "notices' words change no title, and all other words count" (
  talk: List<Said>,
  has_blank_start: Bool,
) {
  all = talk + [Said { day: 1, minute: 0, kind: :picture, word: :lake }]
  start = if has_blank_start { "\u{feff}\r\n\n" } else { "" }
  marked = export.parse(start + all.map(said => said.line(is_marked: true)).join(""))
  plain = export.parse(all.map(said => said.line(is_marked: false)).join(""))
  expect titles_of(chat_with(marked)) == titles_of(chat_with(plain))
}

test "an iPhone's notices don't name a folder" with scenarios {
  with_tool(() => {
    name = "00000003-PHOTO-2021-06-19-14-06-00.jpg"
    sent = "\u{200e}[19/06/2021, 14:06:00] Ana: \u{200e}<attached: {name}>"
    (lines, title) = each<(List<Text>, Str)>(
      (
        [
          "[19/06/2021, 14:05:00] Family: \u{200e}Messages and calls are end-to-end encrypted.",
          sent,
          "[19/06/2021, 14:09:00] Ben: \u{200e}Missed voice call, \u{200e}Tap to call back",
        ],
        "from Ana",
      ),
      (
        [
          sent,
          "Picnic",
          "[19/06/2021, 14:08:00] Family: \u{200e}Ana added Ben",
          "[19/06/2021, 14:09:00] Ben: Missed you",
        ],
        "picnic missed",
      ),
    )
    write_file("a/_chat.txt", lines.join("\n") + "\n")
    write_file("a/{name}", "one")
    expect run_command("a") == CommandResult { stdout: "{name} -> 2021-06-19 {title}/{name}\n" }
  })
}
