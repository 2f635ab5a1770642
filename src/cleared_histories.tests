// The rules that clearing must keep, over generated histories of exports and the family's changes.
import server/scenarios { remove_file, run_command, write_file }
import ./family {
  album_contents, clear, contents_at, copied_contents, folders, move, pictures, time_of, unpack,
  with_tool,
}

const script: List<Text> = [
  "1 10:00 Ana: [a.jpg] | picnic",
  "1 10:30 Ben: [bb.jpg]",
  "3 07:00 Gran: [rose.jpg] | Good morning",
  "5 18:00 Ben: [ccc.jpg] | concert",
  "6 07:00 Gran: [rose~2.jpg]",
  "8 12:00 Cy: [bb~2.jpg]",
  "20 09:00 Cy: > a.jpg | [swans.jpg]",
]

type Line = Int where 0 <= it <= 6
type Pick = Int where 0 <= it <= 4

type Step =
  | export(last: Line, is_gathering: Bool, is_clearing: Bool)
  | refile(Pick, is_to_top: Bool)
  | delete(Pick)
  | retouch(Pick)

type History = List<Step> where it.size <= 6

// Just the files whose bytes are in the album have to go, and the numbers have to be theirs.
fn clear_and_check(options: Str) {
  before = album_contents() + copied_contents()
  result = clear(options)
  (shown, left) = (album_contents(), copied_contents())
  expect Set.of(shown + left) == Set.of(before)
  expect not left.any(contents => shown.has(contents))
  bytes = before.sum(text => text.size) - (shown + left).sum(text => text.size)
  expect result.stdout.contains("cleared: {before.size - shown.size - left.size} ({bytes} bytes)\n")
  expect result.exit_code == min(left.size, 1) and result.stderr.lines().size == left.size
}

fn change(step: Step, pick: Pick, number: Int) {
  paths = pictures()
  if paths.is_empty() { return }
  path = paths[pick % paths.size]
  if step is :refile(_, is_to_top) {
    move(path, if is_to_top { "mine {number}.jpg" } else { "Best/mine {number}.jpg" })
  } else if step is :delete(_) {
    remove_file("a/{path}")
  } else {
    write_file("a/{path}", "retouched {number}")
  }
}

// Returns what the family sees after each run.
fn play(history: [Step], may_clear: Bool) -> List<Text> {
  var seen = List<Text>()
  with_tool(() => {
    for number, step in history {
      match step {
        :export(last, is_gathering, is_clearing) => {
          unpack(script[..last + 1])
          options = if is_gathering { " --gather" } else { "" }
          if is_clearing and may_clear {
            clear_and_check(options)
          } else {
            expect run_command("a{options}").exit_code == 0
          }

          expect Set.of(album_contents()).size == pictures().size
          seen.extend(folders())
          for path in pictures() {
            contents = contents_at(path)
            time = if contents.starts_with("retouched") { "" } else { time_of(path) }
            seen.push("{path}: {contents} {time}")
          }
        }
        :refile(pick, _) | :delete(pick) | :retouch(pick) => change(step, pick, number)
      }
    }
  })

  seen
}

test "through any history, the album is the same with clearing as without it" (
  first: Line,
  history: History,
  last: Line,
) with scenarios {
  set_time_limit(120s)
  opening: List<Step> = [:export(first, false, false), :export(first, false, false)]
  steps = opening + history + [:export(last, false, true), :export(first, false, false)]
  expect play(steps, may_clear: true) == play(steps, may_clear: false)
}
