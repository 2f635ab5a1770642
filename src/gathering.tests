// These tests run the real main with --gather, on a simulated machine.
import server/scenarios { CommandResult, run_command, write_file }
import ./family {
  folders, gather, move, pictures, sort_album, time_of, unpack, while_private, with_tool,
}

// A camera's name for the picture of this number on a day of 2021, which is written as 0619.
fn img(day: Str, number: Int) -> Text { "IMG-2021{day}-WA{number.zero_pad(4)}.jpg" }

// A line of an export, which sends that picture.
fn sent(day: Str, clock: Str, sender: Str, number: Int, caption: Str = "") -> Text {
  "2021-{day[..2]}-{day[2..]} {clock} {sender}: [{img(day, number)}] | {caption}"
}

// Pictures that are sent a minute apart, with a caption on the first.
fn batch(
  day: Str,
  hour: Str,
  sender: Str,
  caption: Str,
  first: Int = 1,
  count: Int = 3,
) -> List<Text> {
  List.filled_by(count, at => {
    sent(day, "{hour}:0{at}", sender, first + at, if at == 0 { caption } else { "" })
  })
}

// The lines that are printed when these pictures of one day move. `from` is "" for the top.
fn moved(from: Str, to: Str, day: Str, numbers: [Int]) -> Text {
  prefix = if from == "" { "" } else { "{from}/" }
  numbers.map(number => "{prefix}{img(day, number)} -> {to}/{img(day, number)}\n").join("")
}

const lisbon = "2021-06-19 lisbon"
const june = "2021-06 everyday"

fn sort_june() {
  unpack(
    [sent("0614", "12:00", "Dee", 1, "lunch"), sent("0616", "07:00", "Gran", 1)]
      + batch("0619", "11", "Ana", "Lisbon")
      + [sent("0620", "06:30", "Gran", 1, "teapot")]
      + batch("0620", "12", "Ben", "castle", first: 2)
      + [sent("0620", "21:00", "Ana", 5, "tram")]
      + batch("0621", "12", "Ana", "beach")
      + [sent("0628", "18:00", "Cy", 1, "puppy")]
  )
  write_file("a/{img("0616", 1)}", "a rose")
  expect run_command("a") == CommandResult {
    stdout: moved("", "2021-06-14 lunch", "0614", [1])
      + moved("", "2021-06-16 from Gran", "0616", [1])
      + moved("", lisbon, "0619", [1, 2, 3])
      + moved("", "2021-06-20 teapot", "0620", [1])
      + moved("", "2021-06-20 castle", "0620", [2, 3, 4])
      + moved("", "2021-06-20 tram", "0620", [5])
      + moved("", "2021-06-21 beach", "0621", [1, 2, 3])
      + moved("", "2021-06-28 puppy", "0628", [1]),
  }
}

test "a sorted album is gathered, grows and is gathered again" with scenarios {
  with_tool(() => {
    sort_june()
    expect gather()
      == moved("2021-06-14 lunch", june, "0614", [1])
        + moved("2021-06-16 from Gran", june, "0616", [1])
        + moved("2021-06-20 teapot", june, "0620", [1])
        + moved("2021-06-20 castle", lisbon, "0620", [2, 3, 4])
        + moved("2021-06-20 tram", lisbon, "0620", [5])
        + moved("2021-06-21 beach", lisbon, "0621", [1, 2, 3])
    expect folders() == [june, lisbon, "2021-06-28 puppy"]
    expect time_of("{lisbon}/{img("0620", 5)}") == "2021-06-20T21:00:00.000Z"

    unpack([
      sent("0628", "19:00", "Ben", 2),
      sent("0702", "07:00", "Gran", 1, "Good morning"),
      sent("0705", "20:00", "Cy", 1, "> {img("0620", 2)}"),
      sent("0706", "20:00", "Ben", 1, "> {img("0614", 1)}"),
      sent("0710", "09:00", "Dee", 1, "haircut"),
      sent("0714", "09:00", "Dee", 1, "bike"),
      "2021-07-20 09:00 Ana: ok",
    ])
    write_file("a/{img("0702", 1)}", "a rose")
    expect run_command("a") == CommandResult {
      stdout: moved(june, "Greetings", "0616", [1])
        + moved("", "2021-06-28 puppy", "0628", [2])
        + moved("", lisbon, "0705", [1])
        + moved("", june, "0706", [1])
        + moved("", "2021-07-10 haircut", "0710", [1])
        + moved("", "2021-07-14 bike", "0714", [1])
        + moved("", ".occasions/copies", "0702", [1])
        + "Extra copies in .occasions/copies, which you can delete: 1 more\n",
    }

    write_file("a/2021-07-10 haircut/notes.txt", "Her first haircut\n")
    write_file("a/2021-07 everyday/{img("0714", 1)}", "a picture of our own")
    expect gather()
      == moved("2021-06-28 puppy", june, "0628", [1, 2])
        + "2021-07-14 bike/{img("0714", 1)} -> 2021-07 everyday/IMG-20210714-WA0001 (2).jpg\n"
  })
}

test "new pictures go straight to their final folders, and only some chains are trips"
    with scenarios {
  with_tool(() => {
    unpack(
      [sent("0731", "23:30", "Ana", 1, "moon"), sent("0801", "00:30", "Ana", 1)]
        + batch("0807", "14", "Ana", "wedding")
        + batch("0808", "14", "Ben", "birthday")
        + batch("0810", "14", "Ana", "picnic")
        + batch("0813", "14", "Cy", "kitten", count: 2)
        + batch("0814", "14", "Cy", "zoo")
        + [sent("0820", "14:00", "Ben", 1, "> {img("0813", 1)}")]
        + batch("0823", "14", "Ana", "museum")
        + batch("0824", "14", "Ana", "lake")
        + batch("0825", "14", "Ana", "concert")
        + [sent("0830", "08:00", "Dee", 1, "cake"), "2021-08-30 18:00 Ben: ok"]
    )
    for number in 1..=3 { move(img("0824", number), "Lake day/{img("0824", number)}") }
    expect gather()
      == moved("", "2021-07 everyday", "0731", [1])
        + moved("", "2021-07 everyday", "0801", [1])
        + moved("", "2021-08-07 wedding", "0807", [1, 2, 3])
        + moved("", "2021-08-08 birthday", "0808", [1, 2, 3])
        + moved("", "2021-08-10 picnic", "0810", [1, 2, 3])
        + moved("", "2021-08-13 kitten", "0813", [1, 2])
        + moved("", "2021-08-14 zoo", "0814", [1, 2, 3])
        + moved("", "2021-08-13 kitten", "0820", [1])
        + moved("", "2021-08-23 museum", "0823", [1, 2, 3])
        + moved("", "2021-08-25 concert", "0825", [1, 2, 3])
        + moved("", "2021-08-30 cake", "0830", [1])
  })
}

test "24 days running make two trips" with scenarios {
  with_tool(() => {
    days = List.filled_by(24, at => "09{(at + 1).zero_pad(2)}")
    unpack(
      days.flat_map(day => batch(day, "12", "Ana", ""))
        + [sent("0925", "08:00", "Ana", 1), "2021-09-25 18:01 Ben: ok"]
    )
    expect gather()
      == days[..21].map(day => moved("", "2021-09-01 from Ana", day, [1, 2, 3])).join("")
        + days[21..].map(day => moved("", "2021-09-22 from Ana", day, [1, 2, 3])).join("")
        + moved("", "2021-09 everyday", "0925", [1])
  })
}

test "a trip grows at either end, and takes in a small occasion that had to wait" with scenarios {
  with_tool(() => {
    sort_june()
    _ = gather()
    unpack(batch("0622", "08", "Cy", "market") + [sent("0622", "22:00", "Ben", 9, "airport")])
    _ = gather()
    expect folders() == [june, lisbon, "2021-06-28 puppy"]
    unpack(batch("0618", "12", "Ben", "porto") + ["2021-07-20 09:00 Ana: ok"])
    _ = gather()
    expect folders() == [june, "2021-06-18 porto"]
    expect pictures().filter(path => path.starts_with(june)).size == 4
  })
}

const quiet = "30 09:00 Ana: ok"

test "favorites and deleted pictures count, and their replies follow the gather" with scenarios {
  with_tool(() => {
    unpack(["1 10:00 Ana: [a.jpg] | picnic", "1 10:01 Ana: [b.jpg]", "1 10:02 Ana: [c.jpg]"])
    sort_album()
    unpack(["5 10:00 Ben: [d.jpg] | lunch", "5 10:01 Ben: [e.jpg]", quiet])
    sort_album()
    place = each("Best", ".trash")
    move("2021-06-01 picnic/a.jpg", "{place}/a.jpg")
    move("2021-06-05 lunch/d.jpg", "{place}/d.jpg")
    expect gather() == "2021-06-05 lunch/e.jpg -> {june}/e.jpg\n"
    unpack(["20 10:00 Cy: > d.jpg | [late.jpg]"])
    expect run_command("a") == CommandResult { stdout: "late.jpg -> {june}/late.jpg\n" }
  })
}

test "a greeting doesn't count, even if it's a favorite" with scenarios {
  with_tool(() => {
    unpack(["1 10:00 Ana: [a.jpg] | picnic", "1 10:01 Ana: [b.jpg]", "1 10:30 Gran: [g.jpg]"])
    sort_album()
    if each(false, true) { move("2021-06-01 picnic/g.jpg", "Best/g.jpg") }
    unpack(["9 07:00 Gran: [g.jpg] | Good morning", quiet])
    _ = gather()
    expect pictures()[..2] == ["{june}/a.jpg", "{june}/b.jpg"]
  })
}

test "a folder that's the family's, or has no pictures, gives none and takes none" with scenarios {
  with_tool(() => {
    sort_june()
    match each(0..3) {
      0 => move(lisbon, "2021-06-19 portugal")
      1 => move("{lisbon}/{img("0619", 1)}", "{lisbon}/us.jpg")
      else => move(lisbon, ".trash/lisbon")
    }

    // The two days that are left are no trip.
    expect gather()
      == moved("2021-06-14 lunch", june, "0614", [1])
        + moved("2021-06-16 from Gran", june, "0616", [1])
        + moved("2021-06-20 teapot", june, "0620", [1])
        + moved("2021-06-20 tram", june, "0620", [5])
  })
}

test "a folder that can't be read gives no pictures and takes none" with scenarios {
  with_tool(() => {
    unpack(["1 10:00 Ana: [a.jpg] | picnic", quiet])
    sort_album()
    write_file("a/{june}/notes.txt", "")
    while_private(each("2021-06-01 picnic", june), () => {
      result = run_command("a --gather")
      expect result.exit_code == 1 and result.stdout == "" and result.stderr.lines().size == 1
    })

    expect gather() == "2021-06-01 picnic/a.jpg -> {june}/a.jpg\n"
  })
}

test "a deleted occasion that gets a new picture is gathered in the same run" with scenarios {
  with_tool(() => {
    unpack(["1 10:00 Ana: [a.jpg] | picnic"])
    sort_album()
    move("2021-06-01 picnic", ".trash/picnic")
    unpack(["1 10:05 Ana: [b.jpg]", quiet])
    expect gather() == "b.jpg -> {june}/b.jpg\n"
  })
}

test "an occasion that only has a late reply goes by that reply's day" with scenarios {
  with_tool(() => {
    unpack(["20 10:00 Cy: > a.jpg | [late.jpg]", quiet])
    sort_album()
    unpack(["2021-05-01 10:00 Ana: [a.jpg]"])
    _ = gather()
    expect pictures() == ["2021-05 everyday/a.jpg", "{june}/late.jpg"]
  })
}

fn gather_two_meals() {
  unpack([
    "1 12:00 Ana: [a.jpg] | lunch",
    "1 12:01 Ana: [b.jpg]",
    "5 19:00 Ben: [c.jpg] | dinner",
    quiet,
  ])
  _ = gather()
}

test "a gathered occasion's new pictures follow it when all of it is moved" with scenarios {
  with_tool(() => {
    gather_two_meals()
    unpack(["1 12:30 Cy: [d.jpg]"])
    sort_album()
    folder = each("Lunch", "{june}/Lunch", "2021-07 everyday")
    for name in ["a.jpg", "b.jpg"] { move("{june}/{name}", "{folder}/{name}") }
    is_all = each(true, false)
    if is_all { move("{june}/d.jpg", "{folder}/d.jpg") }
    if each(true, false) { expect gather() == "" }
    unpack(["1 13:00 Cy: [e.jpg]", "5 19:30 Cy: [f.jpg]", "20 10:00 Cy: > d.jpg | [late.jpg]"])
    home = if is_all { folder } else { Text(june) }
    expect gather() == "e.jpg -> {home}/e.jpg\nf.jpg -> {june}/f.jpg\nlate.jpg -> {home}/late.jpg\n"
  })
}

test "one occasion can leave a trip, even its first" with scenarios {
  with_tool(() => {
    sort_june()
    _ = gather()
    (day, other) = each(("0619", "0621"), ("0621", "0619"))
    for number in 1..=3 {
      move("{lisbon}/{img(day, number)}", "Ours/{img(day, number)}")
    }

    unpack([
      sent("0705", "20:00", "Cy", 1, "> {img(day, 2)}"),
      sent("0706", "20:00", "Cy", 1, "> {img(other, 2)}"),
    ])
    expect run_command("a").stdout
      == moved("", "Ours", "0705", [1]) + moved("", lisbon, "0706", [1])
  })
}

test "a gathered occasion that was deleted follows its folder, and not another occasion"
    with scenarios {
  with_tool(() => {
    gather_two_meals()
    move("{june}/c.jpg", ".trash/c.jpg")
    is_renamed = each(true, false)
    if is_renamed {
      move(june, "June")
    } else {
      for name in ["a.jpg", "b.jpg"] { move("{june}/{name}", "Lunch/{name}") }
    }

    unpack(["20 10:00 Cy: > c.jpg | [late.jpg]"])
    home = if is_renamed { "June" } else { june }
    expect run_command("a") == CommandResult { stdout: "late.jpg -> {home}/late.jpg\n" }
  })
}

test "a gathered occasion with a favorite follows its renamed folder" with scenarios {
  with_tool(() => {
    gather_two_meals()
    name = each("a.jpg", "b.jpg")
    move("{june}/{name}", "Best/{name}")
    move(june, "June")
    unpack(["20 10:00 Cy: > {name} | [late.jpg]"])
    expect gather() == "late.jpg -> June/late.jpg\n"
  })
}

test "a late reply doesn't make a trip, though its original proves to be a greeting"
    with scenarios {
  with_tool(() => {
    unpack([
      "1 10:00 Ana: [a.jpg] | picnic",
      "1 10:01 Ana: [b.jpg]",
      "1 10:30 Gran: [g.jpg]",
      "5 12:00 Ana: [c.jpg] | lunch",
      "9 10:00 Cy: > g.jpg | [late.jpg]",
    ])
    sort_album()
    unpack(["19 07:00 Gran: [g.jpg] | Good morning", quiet])
    _ = gather()
    expect pictures().has("{june}/c.jpg") and pictures().has("2021-06-01 picnic/late.jpg")
  })
}

test "a picture that's filed with another occasion doesn't count, from the first run"
    with scenarios {
  with_tool(() => {
    unpack(batch("0601", "12", "Ana", "picnic") + batch("0605", "12", "Ben", "lake") + [quiet])
    for name in [img("0601", 1), img("0605", 1), img("0605", 2), img("0605", 3)] {
      move(name, "Lake day/{name}")
    }

    expect gather() == moved("", june, "0601", [2, 3])
  })
}

test "a favorite in a month's folder keeps its occasion, and one that's put there later doesn't"
    with scenarios {
  with_tool(() => {
    unpack(batch("0601", "12", "Ana", "picnic") + [sent("0605", "12:00", "Ben", 1, "lunch"), quiet])
    sort_album()
    picnic = "2021-06-01 picnic"
    move("{picnic}/{img("0601", 1)}", "{june}/favorite.jpg")
    expect gather() == moved("2021-06-05 lunch", june, "0605", [1])
    move("{picnic}/{img("0601", 2)}", "{june}/refiled.jpg")
    unpack([
      sent("0705", "20:00", "Cy", 1, "> {img("0601", 1)}"),
      sent("0706", "20:00", "Cy", 1, "> {img("0601", 2)}"),
    ])
    expect gather() == moved("", picnic, "0705", [1]) + moved("", june, "0706", [1])
  })
}
