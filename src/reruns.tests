// Running again with nothing changed moves nothing, whatever led up to the run before.
import file_details
import server/scenarios { CommandResult, main_host, remove_file, run_command, write_file }
import ./family { duplicate, in_album, move, pictures, sort_album, time_of, unpack, with_tool }
import ./samples { export_of }

// There are few of these, so that phones often give one name to different pictures.
type Name = a | b
type Shot = picnic | concert | edited
type Day = Int where 1 <= it <= 3

// What a person does to the last of the album's pictures, which is at the top if any is.
type Change = take_to_top(Name) | copy_to_top(Name) | link_to_top(Name) | refile | crop | trash

// A message of an export, whose file may not have come.
data Sending { day: Day, shot: Shot?, is_greeting: Bool }

// The family's change, and then an export that may use each of the names.
data Round { change: Change?, a: Sending?, b: Sending? }

type Rounds = List<Round> where 1 <= it.size <= 4

fn Change.make(self, number: Int, extension: Str) {
  path = pictures().last() else return
  if self is :take_to_top(name) | :copy_to_top(name) | :link_to_top(name) {
    to = "{name.name}{extension}"
    if pictures().has(to) { return }
    match self {
      :take_to_top(_) => move(path, to)
      :copy_to_top(_) => duplicate(path, to)
      else => main_host()
        .run_function(() => { file_details.make_hard_link(in_album(path), in_album(to)) })
    }
  } else if self is :crop {
    write_file("a/{path}", "edited")
  } else {
    move(path, if self is :refile { "Best/{number}.jpg" } else { ".trash/{number}.jpg" })
  }
}

fn Round.unpack(self, extension: Str) {
  var lines = List<Text>()
  for (name, sent) in [("a{extension}", @a), ("b{extension}", @b)] {
    sending = sent else continue
    caption = if sending.is_greeting { "Good morning" } else { "" }
    lines.push("{sending.day * 3} 10:00 Ana: [{name}] | {caption}")
    if sending.shot is some(shot) {
      if pictures().has(name) { remove_file("a/{name}") }
      write_file("a/{name}", shot.name)
    }
  }

  write_file("a/chat.txt", export_of(lines))
}

fn check_reruns(rounds: [Round], has_dates: Bool) {
  with_tool(() => {
    extension = if has_dates { "~20210606.jpg" } else { ".jpg" }
    write_file("a/a{extension}", "picnic")
    write_file("a/chat.txt", export_of(["6 10:00 Ana: [a{extension}]"]))
    sort_album()
    for number, round in rounds {
      if round.change is some(change) { change.make(number, extension) }
      round.unpack(extension)
      sort_album()
      expect not run_command("a").stdout.contains(" -> ")
    }
  })
}

test "a second run moves nothing, after any history" (rounds: Rounds, has_dates: Bool)
    with scenarios {
  set_time_limit(120s)
  check_reruns(rounds, has_dates)
}

// Drawn histories seldom begin this way, and it's where a run has most to remember.
test "a second run moves nothing, whatever follows a person's file at the top" (
  is_copy: Bool,
  name: Name,
  rounds: Rounds,
  has_dates: Bool,
) with scenarios {
  set_time_limit(120s)
  change: Change = if is_copy { :copy_to_top(name) } else { :take_to_top(name) }
  check_reruns([Round { change, a: none, b: none }] + rounds, has_dates)
}

test "a person's copy at the top stays, and isn't matched, after its picture's time is corrected"
    with scenarios {
  with_tool(() => {
    unpack(["9 10:00 Ana: [a.jpg] | picnic"])
    sort_album()
    Change.copy_to_top(:b).make(0, ".jpg")
    unpack(["5 10:00 Ben: [a~2.jpg]"])
    sort_album()
    expect run_command("a") == CommandResult {}
    write_file("a/chat.txt", export_of(["2 10:00 Cy: [b.jpg]"]))
    expect run_command("a") == CommandResult {}
    expect time_of("2021-06-09 picnic/a.jpg") == "2021-06-05T10:00:00.000Z"
  })
}

test "a hard link at the top doesn't become new when its picture's time is corrected"
    with scenarios {
  picnic = Sending { day: 1, shot: :picnic, is_greeting: false }
  check_reruns(
    [
      Round { change: :link_to_top(:b), a: none, b: none },
      Round { change: none, a: picnic, b: Sending { ..picnic, shot: none } },
    ],
    has_dates: false,
  )
}

test "a file at a person's path counts as a sending in the run that learns of its picture"
    with scenarios {
  with_tool(() => {
    unpack(["1 10:00 Ana: [a.jpg] | picnic"])
    sort_album()
    Change.take_to_top(:a).make(0, ".jpg")
    sort_album()
    unpack(["3 07:00 Gran: [a.jpg] | Good morning", "6 07:00 Gran: [g.jpg]"])
    write_file("a/a.jpg", "g")
    expect run_command("a") == CommandResult { stdout: "g.jpg -> Greetings/g.jpg\n" }
    expect run_command("a") == CommandResult {}
  })
}
