import ./export
import ./samples { chat_of, digest, export_of }

fn messages(lines: [Text]) -> List<Message> { export.parse(export_of(lines)) }

fn Chat.pictures(self) -> List<Digest?> { @entries.map(entry => entry.picture) }

test "overlapping exports make one conversation, in whichever order they come" {
  all = messages(["1 10:00 Ana: a", "2 10:00 Ben: b", "2 10:01 Ana: b", "3 10:00 Ana: [c.jpg]"])
  (end, start) = (each(2..=4), each(0..=2))
  var chat = Chat {}
  for part in each([all[..end], all[start..]], [all[start..], all[..end]]) { chat.merge(part) }
  expect chat.entries.map(entry => entry.message) == all
}

test "a message keeps its picture when another phone reuses the name" {
  var chat = Chat {}
  chat.merge(messages(["1 10:00 Ana: [a.jpg]"]))
  chat.attach(Map.of_pairs([("a.jpg", digest("lake"))]))
  chat.merge(messages(["1 10:00 Ana: [a.jpg]", "1 11:00 Ben: [a.jpg]"]))
  chat.attach(Map.of_pairs([("a.jpg", digest("cake"))]))
  expect chat.pictures() == [digest("lake"), digest("cake")]
}

test "a message whose file never came is matched by a name that holds a date" {
  var chat = chat_of(["2 10:00 Ana: [a~20210601.jpg]"])
  chat.merge(messages([
    "1 10:00 Ben: [a~20210601.jpg]",
    "3 10:00 Ben: [b~20210601.jpg]",
    "4 10:00 Ben: [c~20210601.jpg]",
  ]))
  files: Map<Text, Digest> =
    Map.of_pairs([("a~20210601.jpg", digest("other")), ("b~20210601.jpg", digest("b"))])
  chat.guess(files)
  expect chat.pictures() == [digest("a"), digest("a"), digest("b"), none]
  expect chat.sendings().values() == [[0, 1], [2]]
}

test "a guess gives way to the right file, but not to another guess" {
  var chat = Chat {}
  chat.merge(messages(["1 10:00 Ana: [a~20210601.jpg]"]))
  for picture in ["first", "second"] {
    chat.guess(Map.of_pairs([("a~20210601.jpg", digest(picture))]))
  }

  expect chat.pictures() == [digest("first")]
  for picture in ["right", "later"] {
    chat.attach(Map.of_pairs([("a~20210601.jpg", digest(picture))]))
  }

  expect chat.pictures() == [digest("right")]
}

test "a guess stands for good once its name has gone to another message" {
  var chat = Chat {}
  chat.merge(messages(["1 10:00 Ana: [a~20210601.jpg]"]))
  chat.guess(Map.of_pairs([("a~20210601.jpg", digest("lake"))]))
  chat.merge(messages(["9 10:00 Ben: [a~20210601.jpg]"]))
  for _ in 0..2 {
    chat.attach(Map.of_pairs([("a~20210601.jpg", digest("cake"))]))
  }

  expect chat.pictures() == [digest("lake"), digest("cake")]
}

test "a message whose file never came isn't matched by an undated name" {
  var chat = chat_of(["2 10:00 Ana: [a.jpg]"])
  chat.merge(messages(["1 10:00 Ben: [a.jpg]", "3 10:00 Ben: [b.jpg]"]))
  chat.guess(Map.of_pairs([("b.jpg", digest("b"))]))
  expect chat.pictures() == [none, digest("a"), none]
}

test "an earlier version's guess by an undated name stays" {
  message = messages(["1 10:00 Ana: [a.jpg]"])[0]
  var chat = Chat { entries: [Entry { message, picture: digest("a"), is_guess: true }] }
  chat.attach(Map())
  chat.guess(Map())
  expect chat.pictures() == [digest("a")]
}
