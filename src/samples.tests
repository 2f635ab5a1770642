// Helpers for writing a small chat in a test.
import sha256
import ./chat { Chat, Digest }
import ./export { Message }

// An occasion of three pictures, and the folder that it's sorted into.
pub const picnic_lines: List<Text> = [
  "19 14:05 Ana: [p1.jpg] | picnic",
  "19 14:10 Ana: [p2.jpg]",
  "19 14:15 Ana: [p3.jpg]",
]

pub const picnic = "2021-06-19 picnic"

// Two occasions, where their pictures go, and a reply to the first.
pub const two_days: List<Text> = [
  "1 10:00 Ana: [a.jpg] | picnic",
  "1 10:30 Ben: [b.jpg]",
  "5 18:00 Ben: [c.jpg] | concert",
]

pub const two_days_sorted: List<Text> = [
  "2021-06-01 picnic/a.jpg",
  "2021-06-01 picnic/b.jpg",
  "2021-06-05 concert/c.jpg",
]

pub const late_reply: List<Text> = ["2023-01-20 09:00 Cy: > a.jpg | [late.jpg]"]

// Only a name that holds a date shows which message sent a file that's already in a folder.
pub const dated_a = "a~20210601.jpg"
pub const dated_b = "b~20210601.jpg"

// What Android calls the first two pictures of a day.
pub const first_name = "IMG-20210619-WA0001.jpg"
pub const second_name = "IMG-20210619-WA0002.jpg"

// A greeting that is sent three times.
pub const roses: List<Text> = [
  "10 07:00 Gran: [g.jpg]",
  "17 07:00 Gran: [g~2.jpg]",
  "24 07:00 Cy: [g~3.jpg]",
]

pub fn digest(contents: Str) -> Digest { sha256.sha256(contents) }

// Turns lines such as "12 14:05 Ana: [a.jpg] | a caption" into an export. A line begins with a day
// of June 2021, or with a whole date.
pub fn export_of(lines: [Text]) -> Text {
  var text = ""
  for line in lines {
    (day, some(after_day)) = line.cut(' ') else panic("no day")
    (clock, some(said)) = after_day.cut(' ') else panic("no time")
    date = if day.size > 2 { "{day}" } else { "2021-06-{day.pad_start(2, '0')}" }
    body = said.replace("[", "").replace("]", " (file attached)").replace(" | ", "\n")
    text.add("{date}, {clock} - {body}\n")
  }

  text
}

// A picture's contents are its name, up to any `~`. So a.jpg and a~2.jpg are the same picture.
pub fn contents_of(name: Str) -> Str { name.cut('.').0.cut('~').0 }

pub fn chat_of(lines: [Text]) -> Chat {
  chat_with(export.parse(export_of(lines)) catch _ { panic("ambiguous dates") })
}

pub fn chat_with(messages: [Message]) -> Chat {
  var chat = Chat()
  import_into(edit chat, messages)
  chat
}

// Adds an export's messages, and the pictures that they name.
pub fn import_into(edit chat: Chat, messages: [Message]) {
  names = messages.filter_map(message => message.attachment)
  chat.merge(messages)
  chat.attach(Map.of(names, name => (name, digest(contents_of(name)))))
}
