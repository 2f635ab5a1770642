// A late reply joins its occasion, whichever favorites the family copies or keeps.
import server/scenarios { CommandResult, run_command }
import ./family {
  duplicate, folders, gather, move, path_of, pictures, sort_album, unpack, with_tool,
}
import ./names
import ./samples { picnic, picnic_lines, two_days }

const three_occasions: List<Text> =
  picnic_lines + ["25 10:00 Ben: [cat.jpg] | cat", "28 10:00 Ben: [dog.jpg] | dog"]

// Imports a late reply to this picture, and expects it to go to this folder.
fn expect_reply(original: Str, folder: Str, number: Int = 0) {
  name = "re {original} {number}.jpg"
  unpack(["{2022 + number}-08-14 10:00 Cy: > {original}.jpg | [{name}]"])
  expect run_command("a") == CommandResult { stdout: "{name} -> {folder}/{name}\n" }
}

fn sort_and_keep_p1() {
  unpack(three_occasions)
  sort_album()
  move("{picnic}/p1.jpg", "Favorites/p1.jpg")
  sort_album()
}

test "a favorite keeps its occasion when others move into its folder, or are sorted there"
    with scenarios {
  with_tool(() => {
    sort_and_keep_p1()
    move("2021-06-25 cat/cat.jpg", "Favorites/cat.jpg")
    if each(true, false) {
      move("2021-06-28 dog/dog.jpg", "Favorites/dog.jpg")
    } else {
      expect_reply("cat", "Favorites")
    }

    expect_reply("p1", picnic)
  })
}

test "a picture that was a favorite before the first run keeps its occasion" with scenarios {
  with_tool(() => {
    (p1, p2, p3) = ("IMG-20210619-WA0001.jpg", "IMG-20210619-WA0002.jpg", "IMG-20210619-WA0003.jpg")
    (cat, dog) = ("IMG-20210625-WA0001.jpg", "IMG-20210628-WA0001.jpg")
    unpack(["19 14:05 Ana: [{p1}] | picnic", "19 14:10 Ana: [{p2}]", "19 14:15 Ana: [{p3}]"])
    move(p1, "Favorites/{p1}")
    expect run_command("a")
      == CommandResult { stdout: "{p2} -> {picnic}/{p2}\n{p3} -> {picnic}/{p3}\n" }
    unpack(["25 10:00 Ben: [{cat}] | cat", "28 10:00 Ben: [{dog}] | dog"])
    for name in [cat, dog] { move(name, "Favorites/{name}") }
    expect run_command("a") == CommandResult {}
    expect_reply("IMG-20210619-WA0001", picnic)
    expect_reply("IMG-20210625-WA0001", "Favorites", 1)
  })
}

test "a picture that was filed with another occasion before the first run is no favorite"
    with scenarios {
  with_tool(() => {
    lines = three_occasions + ["25 10:01 Ben: [kitten.jpg]", "25 10:02 Ben: [basket.jpg]"]
    unpack(lines.map(line => line.replace(".jpg", "~20210619.jpg")))
    for name in ["p1", "p2", "cat"] { move("{name}~20210619.jpg", "Park/{name}~20210619.jpg") }
    sort_album()
    expect_reply("cat~20210619", "Park")
  })
}

test "an occasion with no pictures left in its folder follows its favorites" with scenarios {
  with_tool(() => {
    sort_and_keep_p1()
    move("{picnic}/p2.jpg", "Favorites/p2.jpg")
    if each(true, false) { sort_album() }
    move("{picnic}/p3.jpg", "To print/p3.jpg")
    expect_reply(each("p1", "p3"), "Favorites")
  })
}

test "a renamed occasion isn't outvoted by the favorites that it already had" with scenarios {
  with_tool(() => {
    sort_and_keep_p1()
    move("{picnic}/p2.jpg", each("Favorites/p2.jpg", ".trash/p2.jpg"))
    sort_album()
    move(picnic, "Mia picnic")
    expect_reply(each("p1", "p3"), "Mia picnic")
  })
}

test "a favorite that's moved on to another occasion's folder belongs to that one" with scenarios {
  with_tool(() => {
    sort_and_keep_p1()
    move("2021-06-28 dog/dog.jpg", "2021-06-25 cat/dog.jpg")
    folder = each("2021-06-25 cat", "Pets")
    if folder == "Pets" { move("2021-06-25 cat", folder) }
    move("Favorites/p1.jpg", "{folder}/p1.jpg")
    expect_reply("p1", folder)
  })
}

fn folder_of(picture: Str) -> Text { names.folder_of(path_of(picture)) }

type Other = p2 | cat | dog

type Step =
  | add(Other)  // to the favorite's folder
  | reply(Other)
  | rename_favorite
  | rename_folder(is_favorites: Bool)
  | sort
  | gather

type History = List<Step> where it.size <= 6

test "nothing that happens in a favorite's folder changes its occasion" (
  is_in_month: Bool,
  history: History,
) with scenarios {
  set_time_limit(120s)
  with_tool(() => {
    unpack(three_occasions + ["30 23:00 Ana: ok"])
    sort_album()
    move(path_of("p1"), if is_in_month { "2021-06 everyday/p1.jpg" } else { "Favorites/p1.jpg" })
    sort_album()
    for number, step in history {
      match step {
        :add(other) => move(path_of(other.name), "{folder_of("p1")}/{other.name} {number}.jpg")
        :reply(other) => {
          unpack(["2021-08-1{number} 10:00 Cy: > {other.name}.jpg | [{number}.jpg]"])
          sort_album()
        }
        :rename_favorite => move(path_of("p1"), "{folder_of("p1")}/best {number}.jpg")

        // Between runs, or it would be the same as moving them all to a new folder.
        :rename_folder(is_favorites) => {
          sort_album()
          move(folder_of(if is_favorites { "p1" } else { "p3" }), "Ours {number}")
          sort_album()
        }
        :sort => sort_album()
        :gather => _ = gather()
      }
    }

    // Without p2, the picnic is small enough to be gathered. Its p3 is always in its folder.
    expect_reply("p1", folder_of("p3"))
  })
}

test "a renamed occasion isn't taken over by copies of its pictures" with scenarios {
  with_tool(() => {
    unpack(three_occasions)
    sort_album()
    move(picnic, "Mia picnic")
    for name in ["p1.jpg", "p2.jpg"] { duplicate("Mia picnic/{name}", "Favorites/{name}") }
    if each(false, true) {
      for name in ["p1.jpg", "p2.jpg"] { move("Mia picnic/{name}", ".trash/{name}") }
    }

    expect_reply("p3", "Mia picnic")
  })
}

test "a renamed occasion isn't taken over by a copy in a folder that has its old name"
    with scenarios {
  with_tool(() => {
    unpack(three_occasions)
    sort_album()
    move(picnic, "Mia picnic")
    duplicate("Mia picnic/p3.jpg", "{picnic}/p3.jpg")
    expect_reply("p3", "Mia picnic")
  })
}

test "the greetings' folder doesn't follow a copy of a greeting" with scenarios {
  with_tool(() => {
    unpack(["1 07:00 Gran: [g.jpg] | Good morning", "3 07:00 Gran: [g.jpg]"])
    sort_album()
    duplicate("Greetings/g.jpg", "Favorites/g.jpg")
    sort_album()
    move("Greetings", ".trash/greetings")
    unpack(["5 07:00 Gran: [h.jpg] | Good morning", "7 07:00 Gran: [h.jpg]"])
    expect run_command("a") == CommandResult { stdout: "h.jpg -> Greetings/h.jpg\n" }
  })
}

test "an occasion that was deleted gets its folder again, though it had been copied"
    with scenarios {
  with_tool(() => {
    unpack(three_occasions)
    sort_album()
    duplicate("{picnic}/p1.jpg", "Favorites/p1.jpg")
    sort_album()
    move(picnic, ".trash/picnic")
    expect_reply("p1", picnic)
    move(picnic, ".trash/again")
    move("Favorites", "Best")
    expect_reply("p1", picnic, 1)
  })
}

test "after a restore, an occasion is taken to be where most of its pictures are new"
    with scenarios {
  with_tool(() => {
    unpack(three_occasions)
    sort_album()
    for name in ["p1.jpg", "p2.jpg"] { duplicate("{picnic}/{name}", "Favorites/{name}") }
    sort_album()
    for name in ["p1.jpg", "p2.jpg", "p3.jpg"] { duplicate("{picnic}/{name}", "Mia picnic/{name}") }
    move(picnic, ".trash/picnic")
    expect_reply("p3", "Mia picnic")
  })
}

table Folder | path: Str {
  first      | "A"
  last       | "Z"
  nested     | "2021/Best"
  as_sorted  | "2021-06-19 picnic"
}

type Shot = p1 | p2 | p3
type Change = rename(Folder) | duplicate([Bool; 3], Folder) | delete(Shot) | sort
type ChangeList = List<Change> where it.size <= 6

test "an occasion is where its own files are, whatever is copied and wherever" (
  changes: ChangeList,
  original: Shot,
) with scenarios {
  set_time_limit(120s)
  with_tool(() => {
    unpack(picnic_lines)
    sort_album()
    var home = Text(picnic), left = Set.of(Shot.all)
    for change in changes {
      match change {
        :rename(to) => if not folders().has(to.path) {
          move(home, to.path)
          home = to.path
        }
        :duplicate(is_chosen, to) => for shot in left {
          path = "{to.path}/{shot.name}.jpg"
          if is_chosen[Int(shot)] and not pictures().has(path) {
            duplicate("{home}/{shot.name}.jpg", path)
          }
        }

        // Without the run, it would be the same as a move by way of another disk.
        :delete(shot) => if left.has(shot) and left.size > 1 {
          sort_album()
          move("{home}/{shot.name}.jpg", ".trash/{shot.name}.jpg")
          _ = left.swap_remove(shot)
        }
        :sort => sort_album()
      }
    }

    expect_reply(original.name, home)
  })
}

test "a folder of favorites doesn't take over the occasions that it draws on" with scenarios {
  with_tool(() => {
    unpack(two_days)
    sort_album()
    move("2021-06-05 concert/c.jpg", "Best/c.jpg")
    move("2021-06-01 picnic/b.jpg", "Best/b.jpg")
    unpack(["1 10:40 Cy: [d.jpg]"])
    sort_album()
    expect pictures().has("2021-06-01 picnic/d.jpg")
  })
}
