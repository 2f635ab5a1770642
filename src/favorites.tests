// A late reply joins its occasion, whichever favorites the family keeps.
import server/scenarios { CommandResult, run_command }
import ./family { move, sort_album, unpack, with_tool }

const picnic = "2021-06-19 picnic"

const three_occasions: List<Str> = [
  "19 14:05 Ana: [p1.jpg] | picnic",
  "19 14:10 Ana: [p2.jpg]",
  "19 14:15 Ana: [p3.jpg]",
  "25 10:00 Ben: [cat.jpg] | cat",
  "28 10:00 Ben: [dog.jpg] | dog",
]

// Imports a late reply to this picture, and expects it to go to this folder.
fn expect_reply(original: Str, folder: Str, number: Int = 0) {
  name = "re {original} {number}.jpg"
  unpack(["{2022 + number}-08-14 10:00 Cy: > {original}.jpg | [{name}]"])
  expect run_command("a") == CommandResult { stdout: "{name} -> {folder}/{name}\n" }
}

fn sort_and_keep_p1() {
  unpack(three_occasions)
  sort_album()
  move("{picnic}/p1.jpg", "Favorites/p1.jpg")
  sort_album()
}

test "a favorite keeps its occasion when others move into its folder, or are sorted there"
    with scenarios {
  with_tool(() => {
    sort_and_keep_p1()
    move("2021-06-25 cat/cat.jpg", "Favorites/cat.jpg")
    if each(true, false) {
      move("2021-06-28 dog/dog.jpg", "Favorites/dog.jpg")
    } else {
      expect_reply("cat", "Favorites")
    }

    expect_reply("p1", picnic)
  })
}

test "so does one that was a favorite before the first run" with scenarios {
  with_tool(() => {
    (p1, p2, p3) = ("IMG-20210619-WA0001.jpg", "IMG-20210619-WA0002.jpg", "IMG-20210619-WA0003.jpg")
    (cat, dog) = ("IMG-20210625-WA0001.jpg", "IMG-20210628-WA0001.jpg")
    unpack(["19 14:05 Ana: [{p1}] | picnic", "19 14:10 Ana: [{p2}]", "19 14:15 Ana: [{p3}]"])
    move(p1, "Favorites/{p1}")
    expect run_command("a")
      == CommandResult { stdout: "{p2} -> {picnic}/{p2}\n{p3} -> {picnic}/{p3}\n" }
    unpack(["25 10:00 Ben: [{cat}] | cat", "28 10:00 Ben: [{dog}] | dog"])
    for name in [cat, dog] { move(name, "Favorites/{name}") }
    expect run_command("a") == CommandResult {}
    expect_reply("IMG-20210619-WA0001", picnic)
    expect_reply("IMG-20210625-WA0001", "Favorites", 1)
  })
}

test "an occasion with no pictures left in its folder follows its favorites too" with scenarios {
  with_tool(() => {
    sort_and_keep_p1()
    move("{picnic}/p2.jpg", "Favorites/p2.jpg")
    if each(true, false) { sort_album() }
    move("{picnic}/p3.jpg", "To print/p3.jpg")
    expect_reply(each("p1", "p3"), "Favorites")
  })
}

test "a favorite that's moved on to another occasion's folder belongs to that one" with scenarios {
  with_tool(() => {
    sort_and_keep_p1()
    move("2021-06-28 dog/dog.jpg", "2021-06-25 cat/dog.jpg")
    folder = each("2021-06-25 cat", "Pets")
    if folder == "Pets" { move("2021-06-25 cat", folder) }
    move("Favorites/p1.jpg", "{folder}/p1.jpg")
    expect_reply("p1", folder)
  })
}
