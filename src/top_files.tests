// A file that a person puts at the top stays there, unless it's an extra copy of an attachment.
import io
import server/scenarios { CommandResult, main_host, remove_file, run_command, write_file }
import ./family {
  copies, duplicate, in_album, move, pictures, sort_album, unpack, while_private, with_tool,
}
import ./samples { export_of, two_days }

test "a picture that a person has taken to the top stays there when it's edited" with scenarios {
  with_tool(() => {
    unpack(two_days)
    sort_album()
    move("2021-06-01 picnic/a.jpg", "a.jpg")
    if each(true, false) { sort_album() }
    write_file("a/a.jpg", "rotated")
    sort_album()
    expect pictures().has("a.jpg")
  })
}

test "a picture that's taken to the top by copying and deleting stays there" with scenarios {
  with_tool(() => {
    unpack(two_days)
    sort_album()
    write_file("a/a.jpg", "a")
    remove_file("a/2021-06-01 picnic/a.jpg")
    expect run_command("a") == CommandResult {}
  })
}

test "a picture that's taken to the top stays there, though it has a copy in a folder"
    with scenarios {
  with_tool(() => {
    unpack(two_days)
    sort_album()
    write_file("a/Best/a.jpg", "a")
    sort_album()
    move("2021-06-01 picnic/a.jpg", "a.jpg")
    sort_album()
    unpack(two_days)
    sort_album()
    expect pictures().has("a.jpg")
  })
}

test "an export that doesn't have a picture isn't taken to have brought it back" with scenarios {
  with_tool(() => {
    unpack(two_days)
    sort_album()
    write_file("a/a.jpg", "a")
    remove_file("a/2021-06-01 picnic/a.jpg")
    unpack(["9 10:00 Cy: hello"])
    expect run_command("a") == CommandResult {}
  })
}

test "a person's edit at the top stays there when they send it to the chat" with scenarios {
  with_tool(() => {
    unpack(two_days)
    sort_album()
    move("2021-06-01 picnic/a.jpg", "a.jpg")
    sort_album()
    write_file("a/a.jpg", "rotated")
    unpack(["1 10:40 Ana: [rotated.jpg]"])
    sort_album()
    expect pictures().has("a.jpg") and pictures().has("2021-06-01 picnic/rotated.jpg")
  })
}

test "a new picture where a person had put another stays, until a person moves it" with scenarios {
  with_tool(() => {
    unpack(["1 10:00 Ana: [a.jpg] | picnic"])
    sort_album()
    move("2021-06-01 picnic/a.jpg", "a.jpg")
    sort_album()
    move("a.jpg", ".trash/a.jpg")
    unpack(["1 10:00 Mum: [a~2.jpg] | picnic", "5 18:00 Ben: [a.jpg] | concert"])
    write_file("a/a.jpg", "concert")
    sort_album()
    for _ in 0..2 {
      sort_album()
      expect pictures() == ["Removed before/a~2.jpg", "a.jpg"]
    }

    // Neither a run that can't read it nor an edit ends that.
    while_private("a.jpg", () => expect run_command("a").exit_code == 1)
    write_file("a/a.jpg", "concert, cropped")
    sort_album()
    expect pictures() == ["Removed before/a~2.jpg", "a.jpg"]

    // Once it's gone, the path is like any other.
    move("a.jpg", "Best/gig.jpg")
    sort_album()
    unpack(["9 12:00 Cy: [a.jpg] | zoo"])
    write_file("a/a.jpg", "zoo")
    expect run_command("a") == CommandResult { stdout: "a.jpg -> 2021-06-09 zoo/a.jpg\n" }
  })
}

type Way = rename | copy_and_delete | copy_with_time

test "however a picture is taken to the top, it stays, and an export's other files are cleared"
    with scenarios {
  set_time_limit(120s)
  with_tool(() => {
    first: List<Text> = ["1 10:00 Ana: [a.jpg] | picnic", "1 10:05 Ana: [b.jpg]"]
    unpack(first)
    sort_album()
    (way, favorites) = each<(Way, List<Text>)>(
      (:rename, []),
      (:rename, ["Best/a.jpg"]),
      (:copy_and_delete, []),
      (:copy_with_time, []),
      (:copy_with_time, ["Best/a.jpg"]),
    )
    for path in favorites { write_file("a/{path}", "a") }
    sort_album()
    sorted = "2021-06-01 picnic/a.jpg"
    match way {
      :rename => move(sorted, "a.jpg")
      :copy_and_delete => main_host().run_function(() => io.copy_file(in_album(sorted), "a/a.jpg"))
      :copy_with_time => duplicate(sorted, "a.jpg")
    }

    if way is not :rename { remove_file("a/{sorted}") }

    with_times = each(false, true)
    for lines in [first[1..], first[..]] {
      unpack(lines + ["9 10:00 Cy: hello"], with_times)
      sort_album()
      expect pictures() == ["2021-06-01 picnic/b.jpg"] + favorites + ["a.jpg"]
    }
  })
}

test "a person's new copy at the top is an extra copy, but only under an attachment's name"
    with scenarios {
  with_tool(() => {
    unpack(["1 10:00 Ana: [a.jpg] | picnic"])
    sort_album()
    for name in ["a.jpg", "mine.jpg"] { duplicate("2021-06-01 picnic/a.jpg", name) }
    if each(false, true) {
      write_file("a/other.txt", export_of(["9 10:00 Cy: [b.jpg]"]))
    }

    sort_album()
    expect pictures() == ["2021-06-01 picnic/a.jpg", "mine.jpg"] and copies() == ["a.jpg"]
  })
}

test "a person's copy that a run has left at the top stays when an export's text names it"
    with scenarios {
  with_tool(() => {
    unpack(["1 10:00 Ana: [a.jpg] | picnic"])
    sort_album()
    duplicate("2021-06-01 picnic/a.jpg", "b.jpg")
    sort_album()
    write_file("a/chat.txt", export_of(["1 10:00 Mum: [b.jpg] | picnic", "9 10:00 Cy: hello"]))
    expect run_command("a") == CommandResult {}
  })
}
