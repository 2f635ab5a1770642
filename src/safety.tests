// The rules in NOTES.md, under crashes, races and whatever order the family does things in.
import file_details
import io
import sim
import server/scenarios {
  CommandResult, check_concurrent, main_host, power_loss, run_command, write_file,
}
import ./family { in_album, move, pictures, sort_album, time_of, unpack, with_tool }
import ./samples { export_of }

// Leaves a run with every kind of work: a new occasion, a late reply, extra copies, a hard link, a
// removed picture that has come back, and a greeting to take out of its folder.
fn prepare_second_run() {
  first: List<Str> = [
    "1 10:00 Ana: [a.jpg] | picnic",
    "1 10:05 Ana: [blurred.jpg]",
    "3 07:00 Gran: [g.jpg] | Good morning",
  ]
  unpack(first)
  sort_album()
  move("2021-06-01 picnic/blurred.jpg", ".trash/blurred.jpg")
  unpack(
    first + [
      "5 18:00 Ben: [b.jpg] | concert",
      "5 18:05 Ben: [c.jpg]",
      "6 07:00 Gran: [g.jpg]",
      "9 09:00 Cy: > a.jpg | [late.jpg]",
    ]
  )
  main_host().run_function(() => {
    file_details.make_hard_link("a/c.jpg", "a/c (1).jpg")
    io.sync_tree("a")
  })
}

const after_second_run: List<Text> = [
  "2021-06-01 picnic/a.jpg",
  "2021-06-01 picnic/late.jpg",
  "2021-06-05 concert/b.jpg",
  "2021-06-05 concert/c.jpg",
  "Greetings/g.jpg",
  "Removed before/blurred.jpg",
]

fn contents() -> Set<Text> {
  Set.of(pictures().map(path => main_host().run_function(() => io.read_text(in_album(path)))))
}

test "whatever fails, no picture is lost, and the next run finishes the job" with scenarios {
  set_time_limit(120s)
  with_tool(() => {
    prepare_second_run()
    _ = simulate(() => run_command("a"))
    expect contents() == Set.of(["a", "b", "blurred", "c", "g", "late"])
    sort_album()
    power_loss()
    expect pictures() == after_second_run
    expect time_of("2021-06-05 concert/c.jpg") == "2021-06-05T18:05:00.000Z"

    // No move of the interrupted run was taken for a person's, or this couldn't move again.
    unpack(List.filled_by(4, day => "{day + 20} 07:00 Gran: [c.jpg]").map(line => line[..]))
    sort_album()
    expect pictures().has("Greetings/c.jpg")
  })
}

test "two runs at once act as if one ran after the other" with scenarios {
  set_time_limit(120s)
  with_tool(() => {
    prepare_second_run()
    check_concurrent("a", each("a", "a --dry-run"), reads: ["a --dry-run"])
  })
}

// Does `interfere` before one of the run's file operations. The test tries each in turn.
fn run_while(interfere: concurrent fn(), max_operations: Int = 300) {
  operation = each(1..=max_operations)
  (_, interfered) =
    sim.pause_at_file_operation(operation, 1m, () => run_command("a"), _ => interfere())
  if operation == max_operations { expect interfered is none }  // So none was left out.
  if interfered is none { interfere() }
}

test "a picture that a person moves during a run stays where they put it" with scenarios {
  set_time_limit(120s)
  with_tool(() => {
    prepare_second_run()
    run_while(() => {
      move(
        pictures().first_where(path => path.ends_with("b.jpg")) else panic("it's lost"),
        "Best/b.jpg",
      )
    })

    sort_album()
    expect pictures().filter(path => path.ends_with("b.jpg")) == ["Best/b.jpg"]
  })
}

test "a file that appears during a run isn't overwritten" with scenarios {
  set_time_limit(120s)
  with_tool(() => {
    prepare_second_run()
    run_while(() => {
      is_free = not pictures().has("2021-06-01 picnic/late.jpg")
      write_file(if is_free { "a/2021-06-01 picnic/late.jpg" } else { "a/theirs.jpg" }, "theirs")
    })

    sort_album()
    expect contents() == Set.of(["a", "b", "blurred", "c", "g", "late", "theirs"])
  })
}

type StandIn = link | broken_link | file | folder | pipe

test "whatever is put where a picture or a folder was, the other occasions go on" with scenarios {
  set_time_limit(120s)
  with_tool(() => {
    for _ in 0..2 {
      unpack(["1 10:00 Ana: [a.jpg] | picnic"])
      sort_album()
    }

    path = each("2021-06-01 picnic/a.jpg", "2021-06-01 picnic", ".occasions/copies")
    move(path, each("moved.jpg", ".hidden/moved.jpg"))
    (stand_in, at) = (each(StandIn.all), in_album(path))
    main_host().run_function(() => match stand_in {
      :link => file_details.make_symlink("/", at)
      :broken_link => file_details.make_symlink("nowhere", at)
      :file => io.save(at, "moved")
      :folder => io.make_folders(at)
      :pipe => file_details.make_pipe(at, 0o644)
    })

    unpack(["5 18:00 Ben: [b.jpg] | concert"])
    expect run_command("a") == CommandResult { stdout: "b.jpg -> 2021-06-05 concert/b.jpg\n" }
    expect run_command("a") == CommandResult {}
  })
}

type Way = rename | copy_and_delete | copy_with_time

test "however a picture is taken to the top, it stays, and an export's other files are cleared"
    with scenarios {
  set_time_limit(120s)
  with_tool(() => {
    first: List<Str> = ["1 10:00 Ana: [a.jpg] | picnic", "1 10:05 Ana: [b.jpg]"]
    unpack(first)
    sort_album()
    (way, favorites) = each<(Way, List<Text>)>(
      (:rename, []),
      (:rename, ["Best/a.jpg"]),
      (:copy_and_delete, []),
      (:copy_with_time, []),
      (:copy_with_time, ["Best/a.jpg"]),
    )
    for path in favorites { write_file("a/{path}", "a") }
    sort_album()
    sorted = in_album("2021-06-01 picnic/a.jpg")
    main_host().run_function(() => match way {
      :rename => io.rename(sorted, "a/a.jpg")
      :copy_and_delete => {
        io.copy_file(sorted, "a/a.jpg")
        io.remove(sorted)
      }
      :copy_with_time => {
        file_details.copy_with_times(sorted, "a/a.jpg")
        io.remove(sorted)
      }
    })

    with_times = each(false, true)
    for lines in [first[1..], first[..]] {
      unpack(lines + ["9 10:00 Cy: hello"], with_times)
      sort_album()
      expect pictures() == ["2021-06-01 picnic/b.jpg"] + favorites + ["a.jpg"]
    }
  })
}

test "a person's copy at the top, with its picture's time, stays unless a new export names it"
    with scenarios {
  with_tool(() => {
    unpack(["1 10:00 Ana: [a.jpg] | picnic"])
    sort_album()
    sorted = in_album("2021-06-01 picnic/a.jpg")
    main_host().run_function(() => file_details.copy_with_times(sorted, "a/a.jpg"))
    if each(false, true) {
      write_file("a/other.txt", export_of(["9 10:00 Cy: [b.jpg]"]))
    }

    expect run_command("a") == CommandResult {}
  })
}

test "a person's copy at the top stays when an export's text names it again" with scenarios {
  with_tool(() => {
    unpack(["1 10:00 Ana: [a.jpg] | picnic"])
    sort_album()
    sorted = in_album("2021-06-01 picnic/a.jpg")
    main_host().run_function(() => file_details.copy_with_times(sorted, "a/a.jpg"))
    sort_album()
    write_file("a/chat.txt", export_of(["1 10:00 Ana: [a.jpg] | picnic", "9 10:00 Cy: hello"]))
    expect run_command("a") == CommandResult {}
  })
}

test "a file that's swapped in during a run isn't taken for the picture" with scenarios {
  set_time_limit(120s)
  with_tool(() => {
    unpack(["1 10:00 Ana: [a.jpg] | picnic"])
    run_while(() => {
      path = in_album(pictures()[0])
      main_host().run_function(() => io.save(path, "theirs"))
    }, max_operations: 120)

    unpack(["5 10:00 Ben: [a~2.jpg]"])
    sort_album()
    expect contents() == Set.of(["a", "theirs"])
  })
}

// A move between folders can leave both names after a power cut, or after a kill on a network disk.
test "a greeting whose move was half done ends up in one folder" with scenarios {
  with_tool(() => {
    unpack(["3 07:00 Gran: [g.jpg] | Good morning"])
    sort_album()
    unpack(["6 07:00 Gran: [g.jpg]"])
    write_file("a/Greetings", "in the way")
    expect run_command("a").exit_code == 1
    main_host().run_function(() => {
      io.remove("a/Greetings")
      io.make_folders("a/Greetings")
      file_details.make_hard_link("a/2021-06-03 morning/g.jpg", "a/Greetings/g.jpg")
    })

    sort_album()
    expect pictures() == ["Greetings/g.jpg"]
  })
}
