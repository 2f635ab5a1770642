// The rules in NOTES.md, under crashes, races and whatever order the family does things in.
import file_details
import io
import sim
import server/scenarios {
  CommandResult, check_concurrent, main_host, power_loss, remove_file, run_command, write_file,
}
import ./family {
  album_contents, copied_contents, copies, folders, gather, in_album, move, pictures, sort_album,
  time_of, unpack, with_tool,
}

// Leaves a run with every kind of work: a new occasion, a late reply, extra copies, a hard link, a
// removed picture that has come back, and a greeting to take out of its folder.
fn prepare_second_run() {
  first: List<Text> = [
    "1 10:00 Ana: [a.jpg] | picnic",
    "1 10:05 Ana: [blurred.jpg]",
    "3 07:00 Gran: [g.jpg] | Good morning",
  ]
  unpack(first)
  sort_album()
  move("2021-06-01 picnic/blurred.jpg", ".trash/blurred.jpg")
  unpack(
    first + [
      "5 18:00 Ben: [b.jpg] | concert",
      "5 18:05 Ben: [c.jpg]",
      "6 07:00 Gran: [g.jpg]",
      "9 09:00 Cy: > a.jpg | [late.jpg]",
    ]
  )
  main_host().run_function(() => {
    file_details.make_hard_link("a/c.jpg", "a/c (1).jpg")
    io.sync_tree("a")
  })
}

const after_second_run: List<Text> = [
  "2021-06-01 picnic/a.jpg",
  "2021-06-01 picnic/late.jpg",
  "2021-06-05 concert/b.jpg",
  "2021-06-05 concert/c.jpg",
  "Greetings/g.jpg",
  "Removed before/blurred.jpg",
]

test "whatever fails, no picture is lost, and the next run finishes the job" with scenarios {
  set_time_limit(120s)
  with_tool(() => {
    prepare_second_run()
    _ = simulate(() => run_command("a"))
    expect Set.of(album_contents()) == Set.of(["a", "b", "blurred", "c", "g", "late"])
    sort_album()
    power_loss()
    expect pictures() == after_second_run
    expect time_of("2021-06-05 concert/c.jpg") == "2021-06-05T18:05:00.000Z"

    // No move of the interrupted run was taken for a person's, or this couldn't move again.
    unpack(List.filled_by(4, day => "{day + 20} 07:00 Gran: [c.jpg]"))
    sort_album()
    expect pictures().has("Greetings/c.jpg")
  })
}

test "two runs at once act as if one ran after the other" with scenarios {
  set_time_limit(120s)
  with_tool(() => {
    prepare_second_run()
    check_concurrent("a", each("a", "a --dry-run"), reads: ["a --dry-run"])
  })
}

// Does `interfere` before one of the run's file operations. The test tries each in turn.
fn run_while(interfere: concurrent fn(), max_operations: Int = 300, command: Str = "a") {
  operation = each(1..=max_operations)
  (_, interfered) =
    sim.pause_at_file_operation(operation, 1m, () => run_command(command), _ => interfere())
  if operation == max_operations { expect interfered is none }  // So none was left out.
  if interfered is none { interfere() }
}

test "a picture that a person moves during a run stays where they put it" with scenarios {
  set_time_limit(120s)
  with_tool(() => {
    prepare_second_run()
    run_while(() => {
      move(
        pictures().first_where(path => path.ends_with("b.jpg")) else panic("it's lost"),
        "Best/b.jpg",
      )
    })

    sort_album()
    expect pictures().filter(path => path.ends_with("b.jpg")) == ["Best/b.jpg"]
  })
}

test "a file that appears during a run isn't overwritten" with scenarios {
  set_time_limit(120s)
  with_tool(() => {
    prepare_second_run()
    run_while(() => {
      is_free = not pictures().has("2021-06-01 picnic/late.jpg")
      write_file(if is_free { "a/2021-06-01 picnic/late.jpg" } else { "a/theirs.jpg" }, "theirs")
    })

    sort_album()
    expect Set.of(album_contents()) == Set.of(["a", "b", "blurred", "c", "g", "late", "theirs"])
  })
}

type StandIn = link | broken_link | file | folder | pipe

test "whatever is put where a picture or a folder was, the other occasions go on" with scenarios {
  set_time_limit(120s)
  with_tool(() => {
    for _ in 0..2 {
      unpack(["1 10:00 Ana: [a.jpg] | picnic"])
      sort_album()
    }

    path = each("2021-06-01 picnic/a.jpg", "2021-06-01 picnic", ".occasions/copies")
    move(path, each("moved.jpg", ".hidden/moved.jpg"))
    (stand_in, at) = (each(StandIn.all), in_album(path))
    main_host().run_function(() => match stand_in {
      :link => file_details.make_symlink("/", at)
      :broken_link => file_details.make_symlink("nowhere", at)
      :file => io.save(at, "moved")
      :folder => io.make_folders(at)
      :pipe => file_details.make_pipe(at, 0o644)
    })

    unpack(["5 18:00 Ben: [b.jpg] | concert"])
    expect run_command("a") == CommandResult { stdout: "b.jpg -> 2021-06-05 concert/b.jpg\n" }
    expect run_command("a") == CommandResult {}
  })
}

test "a file that's swapped in during a run isn't taken for the picture" with scenarios {
  set_time_limit(120s)
  with_tool(() => {
    unpack(["1 10:00 Ana: [a.jpg] | picnic"])
    run_while(() => {
      path = in_album(pictures()[0])
      main_host().run_function(() => io.save(path, "theirs"))
    }, max_operations: 120)

    unpack(["5 10:00 Ben: [a~2.jpg]"])
    sort_album()
    expect Set.of(album_contents()) == Set.of(["a", "theirs"])
  })
}

// A move between folders can leave both names after a power cut, or after a kill on a network disk.
test "a greeting whose move was half done ends up in one folder" with scenarios {
  with_tool(() => {
    unpack(["3 07:00 Gran: [g.jpg] | Good morning"])
    sort_album()
    unpack(["6 07:00 Gran: [g.jpg]"])
    write_file("a/Greetings", "in the way")
    expect run_command("a").exit_code == 1
    main_host().run_function(() => {
      io.remove("a/Greetings")
      io.make_folders("a/Greetings")
      file_details.make_hard_link("a/2021-06-03 morning/g.jpg", "a/Greetings/g.jpg")
    })

    sort_album()
    expect pictures() == ["Greetings/g.jpg"]
  })
}

// Leaves a gather with a trip that's partly new, small occasions that are sorted and new, a deleted
// picture, a favorite, and a greeting that leaves a name free in the month's folder.
fn prepare_gather() {
  unpack(["1 07:00 Gran: [x.jpg] | Good morning", "30 23:00 Ana: ok"])
  _ = gather()
  unpack([
    "3 12:00 Ben: [x.jpg] | lunch",
    "3 12:01 Ben: [y.jpg]",
    "11 12:00 Ben: [d.jpg] | castle",
    "11 12:01 Ben: [e.jpg]",
    "11 12:02 Ben: [f.jpg]",
    "11 20:00 Ana: [t.jpg] | tram",
  ])
  write_file("a/x.jpg", "lunch")
  sort_album()
  move("2021-06-11 castle/f.jpg", ".trash/f.jpg")
  unpack([
    "9 22:00 Ana: [a.jpg] | lisbon",
    "10 00:30 Ana: [b.jpg]",
    "10 00:31 Ana: [c.jpg]",
    "20 07:00 Gran: [x~2.jpg]",
    "22 12:00 Cy: [p.jpg] | puppy",
    "22 12:01 Cy: [q~20210622.jpg]",
  ])
  move("q~20210622.jpg", "Best/q~20210622.jpg")
  main_host().run_function(() => io.sync_tree("a"))
}

const after_gather: List<Text> = [
  "2021-06 everyday/p.jpg",
  "2021-06 everyday/x (2).jpg",
  "2021-06 everyday/y.jpg",
  "2021-06-09 lisbon/a.jpg",
  "2021-06-09 lisbon/b.jpg",
  "2021-06-09 lisbon/c.jpg",
  "2021-06-09 lisbon/d.jpg",
  "2021-06-09 lisbon/e.jpg",
  "2021-06-09 lisbon/t.jpg",
  "Best/q~20210622.jpg",
  "Greetings/x.jpg",
]

test "whatever cuts a gather short, the next gives the same album" with scenarios {
  set_time_limit(120s)
  with_tool(() => {
    prepare_gather()
    _ = simulate(() => run_command("a --gather"))
    var expected = copy after_gather
    if each(false, true) {
      // A plain run finishes the usual work, and regroups nothing.
      printed = run_command("a").stdout.lines().map(line => Text(line))
      expect printed.all(line => {
        not line.starts_with("2021")
          or line.contains("-> Greetings")
          or line.contains("-> .occasions")
      })

      // If the gather had saved no choices, it's as if the plain run came first, and freed a name.
      if folders().has("2021-06-22 puppy") { expected[1] = "2021-06 everyday/x.jpg" }
    }

    expect run_command("a --gather").exit_code == 0
    power_loss()
    expect pictures() == expected
    expect folders() == ["2021-06 everyday", "2021-06-09 lisbon", "Best", "Greetings"]
    expect time_of("2021-06-09 lisbon/d.jpg") == "2021-06-11T12:00:00.000Z"

    // No move was taken for a person's, and the deleted picture went along, or this couldn't grow.
    unpack([
      "8 12:00 Cy: [u.jpg] | porto",
      "8 12:01 Cy: [v.jpg]",
      "8 12:02 Cy: [w.jpg]",
      "25 12:00 Cy: > f.jpg | [late.jpg]",
    ])
    expect run_command("a --gather").exit_code == 0
    expect folders() == ["2021-06 everyday", "2021-06-08 porto", "Best", "Greetings"]
  })
}

test "two gathers at once, or a gather and a plain run, act as if one came after the other"
    with scenarios {
  set_time_limit(120s)
  with_tool(() => {
    prepare_gather()
    check_concurrent("a --gather", each("a --gather", "a"))
  })
}

// A file is in the way of the month's folder, so the gather makes its choices and no move.
fn fail_to_gather() {
  unpack(["1 12:00 Ana: [a.jpg] | lunch", "1 12:01 Ana: [b.jpg]", "30 23:00 Ana: ok"])
  sort_album()
  move("2021-06-01 lunch/b.jpg", "Best/b.jpg")
  unpack(["5 12:00 Ben: [c.jpg] | dinner"])
  write_file("a/2021-06 everyday", "in the way")
  expect run_command("a --gather").exit_code == 1
  remove_file("a/2021-06 everyday")
}

test "a late reply joins an occasion that a gather failed to move, and goes on with it"
    with scenarios {
  with_tool(() => {
    fail_to_gather()
    unpack(["20 12:00 Cy: > {each("a.jpg", "b.jpg")} | [late.jpg]"])
    expect run_command("a") == CommandResult {
      stdout: "c.jpg -> 2021-06 everyday/c.jpg\nlate.jpg -> 2021-06-01 lunch/late.jpg\n",
    }

    _ = gather()
    expect folders() == ["2021-06 everyday", "Best"]
  })
}

test "a gather isn't finished in a folder that has become the family's" with scenarios {
  with_tool(() => {
    fail_to_gather()
    if each(true, false) {
      write_file("a/2021-06-01 lunch/notes.txt", "")
    } else {
      move("2021-06-01 lunch", "Lunch")
    }

    expect gather() == "c.jpg -> 2021-06 everyday/c.jpg\n"
  })
}

test "a picture that a person moves during a gather stays where they put it" with scenarios {
  set_time_limit(120s)
  with_tool(() => {
    unpack(["1 12:00 Ana: [a.jpg] | lunch", "1 12:01 Ana: [b.jpg]", "30 23:00 Ana: ok"])
    sort_album()
    run_while(
      () => {
        move(
          pictures().first_where(path => path.ends_with("b.jpg")) else panic("it's lost"),
          "Best/b.jpg",
        )
      },
      max_operations: 150,
      command: "a --gather",
    )

    _ = gather()
    expect pictures() == ["2021-06 everyday/a.jpg", "Best/b.jpg"]
    expect folders() == ["2021-06 everyday", "Best"]
  })
}

test "a gather's half-done move doesn't make a folder the family's" with scenarios {
  with_tool(() => {
    unpack(["1 12:00 Ana: [a.jpg] | lunch", "1 12:01 Ana: [b.jpg]", "30 23:00 Ana: ok"])
    sort_album()
    write_file("a/2021-06 everyday", "in the way")
    expect run_command("a --gather").exit_code == 1
    main_host().run_function(() => {
      io.remove("a/2021-06 everyday")
      io.make_folders("a/2021-06 everyday")
      file_details.make_hard_link("a/2021-06-01 lunch/a.jpg", "a/2021-06 everyday/a.jpg")
    })

    _ = gather()
    expect pictures() == ["2021-06 everyday/a.jpg", "2021-06 everyday/b.jpg"]
    expect folders() == ["2021-06 everyday"]
  })
}

// Leaves a clearing with an old copy, a new one, the only copy of a deleted picture, copies of a
// picture that's coming back, and one whose picture a person has just written and not synced.
fn prepare_clearing() {
  unpack(["1 10:00 Ana: [a.jpg] | picnic", "1 10:01 Ana: [back.jpg]", "1 10:02 Ana: [deleted.jpg]"])
  for name in ["a", "back", "deleted"] { write_file("a/{name} (1).jpg", name) }
  sort_album()
  for name in ["a", "back", "deleted"] { move("2021-06-01 picnic/{name}.jpg", ".trash/{name}") }
  unpack(["1 10:01 Ana: [back.jpg]", "5 18:00 Ben: [fresh.jpg] | gig", "5 18:01 Cy: [fresh~2.jpg]"])
  main_host().run_function(() => {
    io.sync_tree("a")
    io.make_folders("a/Best", durable: false)
    io.save("a/Best/a.jpg", "a", durable: false)
  })
}

fn all_contents() -> List<Text> { album_contents() + copied_contents() }

// This looks straight at the disk, so it meets no faults.
fn picture_sizes() -> List<Int> {
  main_host().edit_disk(disk => disk.files).filter_map((path, contents) => {
    if path.ends_with(".jpg") { contents.size } else { none }
  })
}

fn expect_true_numbers(result: CommandResult, before: [Int]) {
  after = picture_sizes()
  (count, bytes) = (before.size - after.size, before.sum() - after.sum())
  expect result.stdout.contains("cleared: {count} ({bytes} bytes)\n")
}

test "whatever fails, clearing loses no picture, and counts just what it deleted" with scenarios {
  set_time_limit(120s)
  with_tool(() => {
    prepare_clearing()
    (before, sizes) = (all_contents(), picture_sizes())
    result = simulate(() => {
      ended = run_command("a --clear-copies")
      if ended.exit_code is 0 | 1 { expect_true_numbers(ended, sizes) }
      ended
    })

    // The deletions last, unless the run said that it failed to sync their folder.
    power_loss()
    if result.exit_code is 0 | 1 and not result.stderr.contains("/copies\":") {
      expect_true_numbers(result, sizes)
    }

    expect Set.of(all_contents()).has_all(Set.of(before))

    // A power cut may have undone the person's unsynced file, so it's put back.
    write_file("a/Best/a.jpg", "a")
    expect run_command("a --clear-copies").exit_code == 1
    expect copies() == ["deleted (1).jpg"]
    expect pictures() == ["2021-06-05 gig/fresh.jpg", "Best/a.jpg", "Removed before/back.jpg"]
  })
}

test "two clearings at once, or one and a plain run, act as if one came after the other"
    with scenarios {
  set_time_limit(120s)
  with_tool(() => {
    prepare_clearing()
    check_concurrent("a --clear-copies", each("a --clear-copies", "a"))
  })
}
