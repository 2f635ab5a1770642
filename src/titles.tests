import ./export { Message }
import ./samples { chat_of, chat_with }
import ./timeline { Timeline }

fn titles_of(chat: Chat) -> List<Text> {
  vocabulary = Vocabulary.of(chat)
  Timeline.of(chat).bursts.map(burst => vocabulary.title(chat, burst))
}

fn title_for(caption: Str) -> Text {
  titles_of(chat_of(["1 10:00 Ana Ito: [a.jpg] | {caption}"]))[0]
}

test "a title has the three most telling words, in the order that they were said" {
  chat = chat_of([
    "1 09:00 Ben: traffic is slow",
    "1 10:00 Ana: [a.jpg] | Mia's picnic at the lake!",
    "1 10:05 Cy: Lovely, which lake? Bring sunscreen",
  ])
  expect titles_of(chat) == ["2021-06-01 mia picnic lake"]
}

test "a word that the chat often uses loses to a rare one" {
  chat = chat_of([
    "1 10:00 Ben: dinner",
    "2 10:00 Ben: dinner",
    "3 10:00 Ana: [a.jpg] | dinner paella beach Valencia",
  ])
  expect titles_of(chat) == ["2021-06-03 paella beach valencia"]
}

test "a long chat shows its own filler, in any language" {
  daily = List.filled_by(20, day => "{day + 1} 08:00 Oma: und")
  lines = daily + ["21 10:00 Ana: [a.jpg] | Kaffee und Kuchen"]
  expect titles_of(chat_of(lines.map(line => line[..]))) == ["2021-06-21 kaffee kuchen"]
}

test "words may be in any script" {
  expect title_for("Größe ÉTÉ") == "2021-06-01 größe été"
  expect title_for("दिवाली पूजा") == "2021-06-01 दिवाली पूजा"
}

test "with nothing telling said, the title has the sender" {
  said = each("", "wow, so nice ❤️", "https://example.org/page", "<Media omitted>", "a".repeat(61))
  expect title_for(said) == "2021-06-01 from Ana"
  expect titles_of(chat_of(["1 10:00 +44 7700 900123: [a.jpg]"])) == ["2021-06-01 pictures"]
}

test "whatever is said, a title is one harmless file name" (said: Text, sender: Text) {
  plain = chat_of(["1 10:00 Ana: [a.jpg]"]).entries[0].message
  chat = chat_with([Message { ..plain, text: "../{said}", sender: "../{sender}" }])
  title = titles_of(chat)[0]
  expect title.starts_with("2021-06-01 ") and title.size <= 200
  expect title.chars.all(c => c is not '/' | '.' and not c.is_unsafe_to_print())
}
