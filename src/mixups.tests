// A run is refused if two files at the top may be the picture that a new message means. That
// happens when two phones' exports come together, or when one comes while an earlier picture is at
// the top.
import server/scenarios { CommandResult, read_file, remove_file, run_command, write_file }
import ./family {
  contents_at, move, path_of, pictures, snapshot, sort_album, time_of, while_private, with_tool,
}
import ./names
import ./samples { export_of, first_name, second_name }

// The chat's pictures. Each was sent once, at that hour.
table Shot | hour: Int {
  picnic   | 10
  lake     | 11
  concert  | 20
}

// A phone has some of the pictures, and numbers them for itself in the order that it saved them.
type Phone = List<Shot> where 1 <= it.size <= 3
type Phones = List<Phone> where 2 <= it.size <= 3

// Unpacks a phone's export, and keeps both files where a name is in use.
fn unpack_beside(owner: Int, phone: Phone, stem: Str) {
  var lines: List<Text> = ["1 08:00 Ana: phone {owner}"]
  for number, shot in Set.of(phone).keys() {
    name = "{stem}{number}"
    lines.push("1 {shot.hour}:00 Ana: [{name}.jpg]")
    var path = "a/{name}.jpg", tries = 0
    while read_file(path) is not none {
      tries += 1
      path = "a/{name} ({tries}).jpg"
    }

    write_file(path, shot.name)
  }

  write_file("a/{owner}.txt", export_of(lines))
}

fn unpack_together(phones: [Phone], stem: Str) {
  for owner, phone in phones { unpack_beside(owner, phone, stem) }
}

test "exports that come together are refused, or else each picture is sorted with its own time" (
  phones: Phones,
  has_special_space: Bool,
) with scenarios {
  with_tool(() => {
    unpack_together(phones, stem: if has_special_space { "IMG\u{a0}" } else { "IMG-" })
    before = snapshot()
    result = run_command("a")
    numberings = phones.map(phone => Set.of(phone).keys())
    longest = numberings.max_by(shots => shots.size) else panic("there are two phones")
    if numberings.all(shots => shots == longest[..shots.size]) {
      expect result.exit_code == 0 and pictures().size == longest.size
      for shot in longest {
        path = path_of(shot.name)
        expect path.has('/') and time_of(path) == "2021-06-01T{shot.hour}:00:00.000Z"
      }
    } else {
      expect result.exit_code == 2 and result.stdout == "" and snapshot() == before
    }
  })
}

test "a mix-up isn't missed because one of its files can't be read yet" with scenarios {
  with_tool(() => {
    unpack_together([[:picnic], [:concert]], stem: "IMG-")
    before = snapshot()
    while_private(each("IMG-0.jpg", "IMG-0 (1).jpg"), () => expect run_command("a").exit_code == 2)
    expect snapshot() == before
  })
}

test "if neither file was matched before, it takes two new exports and two minutes to refuse a run"
    with scenarios {
  with_tool(() => {
    (ana, ben, is_run_between, exit_code) = each<(List<Text>, Text, Bool, Int)>(
      (["1 10:00:59 Ana: [a.jpg]"], "1 10:01:00 Ben: [a.jpg]", false, 2),
      (["1 10:00:00 Ana: [a.jpg]"], "1 10:00:59 Ben: [a.jpg]", false, 0),
      (["1 10:00 Ana: [a.jpg]", "1 11:00 Ana: [a.jpg]"], "1 12:00 Ben: hello", false, 0),
      (["1 10:00 Ana: [a.jpg]"], "1 11:00 Ben: [a.jpg]", true, 0),
    )
    write_file("a/ana.txt", export_of(ana))
    if is_run_between { sort_album() }
    write_file("a/ben.txt", export_of([ben]))
    write_file("a/a.jpg", "picnic")
    write_file("a/a (2).jpg", "concert")
    expect run_command("a").exit_code == exit_code
  })
}

// What the family does before the next phone's export is unpacked.
type Prelude = nothing | unpack_last_again | take_to_top(is_run_after: Bool)
type Arrivals = List<(Prelude, Phone)> where 1 <= it.size <= 3

// Sorts this phone's export, and does as README.md says for as long as that's refused.
fn sort_as_advised(owner: Int, phone: Phone, stem: Str) {
  for attempt in 0..=phone.size {
    unpack_beside(owner, phone, stem)
    before = snapshot()
    result = run_command("a")
    if result.exit_code == 0 { return }
    expect result.exit_code == 2 and snapshot() == before
    named = pictures().first_where(path => result.stderr.contains(path)) else panic("none is named")
    remove_file("a/{owner}.txt")
    sort_album()
    if pictures().has(named) { move(named, "Ours {owner}-{attempt}/{named}") }
  }

  panic("the advice doesn't end the refusals")
}

test "whatever is at the top when an export comes, each picture ends up once, with its own time" (
  first: Phone,
  arrivals: Arrivals,
  has_dates: Bool,
) with scenarios {
  set_time_limit(120s)
  with_tool(() => {
    stem = if has_dates { "IMG-20210601-" } else { "IMG-" }
    sort_as_advised(0, first, stem)
    var last = copy first, sent = Set.of(first)
    for at, (prelude, phone) in arrivals {
      if prelude is :unpack_last_again { unpack_beside(at, last, stem) }
      if prelude is :take_to_top(is_run_after)
          and pictures().first_where(path => not pictures().has(names.file_name(path)))
            is some(path) {
        move(path, names.file_name(path))
        if is_run_after { sort_album() }
      }

      sort_as_advised(at + 1, phone, stem)
      last = phone
      sent.extend(phone)
      found = pictures().map(path => (contents_at(path), time_of(path)))
      expect found.sorted()
        == sent.map(shot => (Text(shot.name), "2021-06-01T{shot.hour}:00:00.000Z")).sorted()
    }
  })
}

const reused = first_name
const renumbered = "IMG-20210619-WA0001 (2).jpg"

// Sorts Ana's concert, which then comes back to the top, and keeps Ben's picnic beside it.
fn keep_both(is_taken_to_top: Bool) {
  write_file("a/ana.txt", export_of(["19 21:00 Ana: [{reused}] | concert"]))
  write_file("a/{reused}", "concert")
  sort_album()
  if is_taken_to_top {
    move("2021-06-19 concert/{reused}", reused)
    if each(false, true) { sort_album() }
  } else {
    write_file("a/{reused}", "concert")
  }

  write_file("a/ben.txt", export_of(["19 09:00 Ben: [{reused}] | picnic"]))
  write_file("a/{renumbered}", "picnic")
}

fn expect_refusal(command: Str = "a") {
  result = run_command(command)
  expect result.exit_code == 2 and result.stdout == "" and result.stderr.contains(reused)
}

test "a new message isn't given an earlier picture while its own may be the numbered file"
    with scenarios {
  with_tool(() => {
    keep_both(is_taken_to_top: each(false, true))
    before = snapshot()
    expect_refusal(each("a", "a --dry-run"))
    while_private(each(reused, renumbered), () => expect_refusal())
    expect snapshot() == before
  })
}

test "once a reused name is untangled, each picture gets its own time, and a repeat isn't refused"
    with scenarios {
  with_tool(() => {
    keep_both(is_taken_to_top: false)
    expect_refusal()
    write_file("a/{reused}", "picnic")
    expect run_command("--clear-copies a") == CommandResult {
      stdout: """
        {reused} -> 2021-06-19 picnic/{reused}
        {renumbered} -> .occasions/copies/{renumbered}
        Extra copies cleared: 1 (6 bytes)

        """,
    }

    write_file("a/ana.txt", export_of([
      "19 21:00 Ana: [{reused}] | concert",
      "25 10:00 Ana: [{reused}]",
    ]))
    for name in [reused, renumbered] { write_file("a/{name}", "concert") }
    expect run_command("a") == CommandResult {
      stdout: """
        {renumbered} -> .occasions/copies/{renumbered}
        {reused} -> .occasions/copies/{reused}
        Extra copies in .occasions/copies, which you can delete: 2 more

        """,
    }

    expect time_of("2021-06-19 concert/{reused}") == "2021-06-19T21:00:00.000Z"
    expect time_of("2021-06-19 picnic/{reused}") == "2021-06-19T09:00:00.000Z"
  })
}

test "an earlier picture at the top is no mix-up for a message of its minute, or one that's matched"
    with scenarios {
  with_tool(() => {
    keep_both(is_taken_to_top: false)
    write_file("a/{reused}", "picnic")
    sort_album()
    line = each("19 21:00:59 Mum: [{reused}]", "19 09:00 Ben: [{reused}] | picnic")
    write_file("a/other.txt", export_of([line, "25 10:00 Cy: hello"]))
    write_file("a/{reused}", "concert")
    write_file("a/{renumbered}", "picnic")
    sort_album()
    expect pictures() == ["2021-06-19 concert/{reused}", "2021-06-19 picnic/{reused}"]
  })
}

fn unpack_bens_export(picnic_name: Str) {
  write_file(
    "a/ben.txt",
    """
      19/06/2021, 09:05 - Ben: {first_name} (file attached)
      picnic
      19/06/2021, 20:05 - Ana: {second_name} (file attached)
      concert
      """,
  )
  write_file("a/{picnic_name}", "picnic")
  write_file("a/{second_name}", "concert")
}

fn unpack_anas_export() {
  write_file("a/ana.txt", "19/06/2021, 20:05 - Ana: {first_name} (file attached)\nconcert\n")
  write_file("a/{first_name}", "concert")
}

test "two exports that give one name to two pictures are refused, until they come one at a time"
    with scenarios {
  with_tool(() => {
    unpack_anas_export()
    unpack_bens_export(picnic_name: "IMG-20210619-WA0001 (2).jpg")
    before = snapshot()
    refusal = run_command(each("a", "a --dry-run"))
    expect refusal.exit_code == 2 and refusal.stdout == "" and snapshot() == before
    expect refusal.stderr.contains(first_name) and refusal.stderr.contains("one at a time")

    write_file("a/ben.txt", "")
    expect run_command("a") == CommandResult {
      stdout: """
        {first_name} -> 2021-06-19 concert/{first_name}
        Pictures left at the top, since no message sent them: 1

        """,
    }

    unpack_bens_export(picnic_name: first_name)
    expect run_command("a") == CommandResult {
      stdout: """
        {first_name} -> 2021-06-19 picnic/{first_name}
        IMG-20210619-WA0001 (2).jpg -> .occasions/copies/IMG-20210619-WA0001 (2).jpg
        {second_name} -> .occasions/copies/{second_name}
        Extra copies in .occasions/copies, which you can delete: 2 more

        """,
    }

    expect time_of("2021-06-19 picnic/{first_name}") == "2021-06-19T09:05:00.000Z"
    expect time_of("2021-06-19 concert/{first_name}") == "2021-06-19T20:05:00.000Z"
  })
}

test "two exports that give one name to the same picture aren't refused" with scenarios {
  with_tool(() => {
    unpack_anas_export()
    write_file("a/ben.txt", "19/06/2021, 20:06 - Ana: {first_name} (file attached)\nconcert\n")
    write_file("a/IMG-20210619-WA0001 (2).jpg", "concert")
    expect run_command("a") == CommandResult {
      stdout: """
        {first_name} -> 2021-06-19 concert/{first_name}
        IMG-20210619-WA0001 (2).jpg -> .occasions/copies/IMG-20210619-WA0001 (2).jpg
        Extra copies in .occasions/copies, which you can delete: 1 more

        """,
    }
  })
}
