import ./samples { chat_of, digest }

// Whether g.jpg is a greeting, when it's sent by `opening` and then `repeats` more times.
fn is_greeting(opening: [Str], repeats: Int) -> Bool {
  later = List.filled_by(repeats, day => "{day + 10} 07:00 Ben: [g~{day}.jpg]")
  find(chat_of(opening + later.map(line => line[..]))).has(digest("g"))
}

test "a picture that's sent three times is a greeting" {
  repeats = each(0..4)
  expect is_greeting(["1 07:00 Ana: [g.jpg]"], repeats) == (repeats >= 2)
}

test "twice is enough with a greeting's caption" {
  repeats = each(0..3)
  expect is_greeting(["1 07:00 Ana: [g.jpg] | GOOD MORNING all"], repeats) == (repeats >= 1)
}

test "a family picture can be shared again a few times" {
  opening: List<Str> = each(
    ["1 07:00 Ana: [g.jpg]", "1 07:10 Ana: [a.jpg]"],
    ["1 06:50 Ana: [a.jpg]", "1 07:00 Ana: [g.jpg] | Merry Christmas"],
    ["1 07:00 Cy: [a.jpg]", "2 07:00 Ana: > a.jpg | [g.jpg]"],
  )
  repeats = each(0..6)
  expect is_greeting(opening, repeats) == (repeats >= 4)
}

test "someone else's pictures don't make it a family picture" {
  expect is_greeting(["1 07:00 Ana: [g.jpg]", "1 07:01 Cy: [a.jpg]"], 2)
}

test "one message in three phones' exports isn't a repeat" {
  expect not is_greeting(
    ["1 07:00 Ana: [g.jpg]", "1 07:00 Mum: [g~2.jpg]", "1 07:00:41 Aunt: [g~3.jpg]"],
    1,
  )
}
