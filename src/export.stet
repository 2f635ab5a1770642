// Reads a chat's text export, in either of the shapes that WhatsApp writes:
//
//     12/06/2021, 14:05 - Ana: IMG-20210612-WA0001.jpg (file attached)
//     [6/12/21, 2:05:33 PM] Ana: <attached: 00000012-PHOTO-2021-06-12-14-05-33.jpg>
import time
import unicode
import ./attachment { Wanted }
import ./names

// An export gives no time zone, so `time` is what the phone's clock showed, read as if it were UTC.
pub data Message {
  time: Moment,
  sender: Text,
  text: Text = "",
  attachment: Text? = none,  // the file name of the picture that it sent
  quote: Text? = none,       // what it replies to: a picture's name, or a message's first line
  is_notice: Bool = false,   // The phone wrote the text, as for a missed call.
}

// Some phones leave out the seconds.
pub fn Message.minute(self) -> Int { @time.seconds().floor_div(60) }

// Returns the names of the pictures that these messages sent.
pub fn attachments_of(messages: Set<Message>) -> Set<Text> {
  claim every name in result {
    any message in messages { message.attachment == name }
  }

  Set.of(messages.filter_map(message => message.attachment))
}

pub type DateOrder = day_first | month_first

// The export makes as much sense with the day first as with the month first.
pub data AmbiguousDates {}

// A line of the export, without its invisible marks. It `is_marked` if the notice's mark came just
// after a sender's name.
type Line { text: Text, is_marked: Bool }

// The line that begins a message, before we know whether its day or its month comes first.
type Header { day_first: time.Date?, month_first: time.Date?, clock: time.TimeOfDay, rest: Str }

// The lines of one message. The first begins with its sender.
type Draft { time: Moment, is_marked: Bool, body: List<Str> }

// What one line of a message says or quotes, and the picture that it sends.
type Part { words: Str, is_quote: Bool, picture: Str? }

const date_separators = ascii_set("/.-")
const clock_characters = ascii_set("0123456789:.")
const clock_separators = ascii_set(":.")

// An iPhone begins its notices with this, and also the lines that attach a file.
const notice_mark = "\u{200e}"

// Returns the export's messages, or none of them if the text doesn't begin like an export.
// `fallback` is only used if the export doesn't show which way round its dates are.
pub fn parse(contents: Str, fallback: DateOrder? = none) -> List<Message> {
  lines = lines_of(contents)
  first = lines.first() else return []
  if parse_header(first.text) is none { return [] }

  // A line in the other phone's shape was pasted into a message, so its date is no evidence.
  own_headers = lines.filter_map(line => {
    is_own = line.text.starts_with("[") == first.text.starts_with("[")
    if is_own { parse_header(line.text) } else { none }
  })

  order = date_order(own_headers) else fallback else fail AmbiguousDates {}

  var drafts = List<Draft>()
  for line in lines {
    if parse_header(line.text) is some(header) and header.time(order) is some(time) {
      drafts.push(Draft { time, is_marked: line.is_marked, body: [header.rest] })
    } else if edit drafts.last() is some(draft) {
      draft.body.push(line.text)
    }
  }

  var messages = List<Message>(), seen = Set<Text>()
  for draft in take drafts { messages.append(parse_body(draft, edit seen)) }
  messages
}

// Returns the export's lines, without the blank space before and after them all.
fn lines_of(contents: Str) -> List<Line> {
  var lines = contents.lines().map(written => Line {
    text: names.without_invisible_marks(written),
    is_marked: written.cut_text(": ").1 is some(said) and said.starts_with(notice_mark),
  })

  first = lines.find_where(line => not line.text.trim().is_empty()) else return []
  last = lines.find_last_where(line => not line.text.trim().is_empty()) else first
  lines[first].text = Text(lines[first].text.trim_start())
  lines[last].text = Text(lines[last].text.trim_end())
  lines.truncate(last + 1)
  lines.remove_range(0, first)
  lines
}

fn parse_header(line: Str) -> Header? {
  (stamp, rest) = if line.strip_prefix("[") is some(inside) {
    inside.cut_text("] ")
  } else {
    line.cut_text(" - ")
  }

  (date, clock) = stamp.cut(' ')
  fields = date.trim_suffix(",").split_in(date_separators).list()
  [first, second, third] = fields else return none
  (a, b, c) = (try small_number(first), try small_number(second), try small_number(third))
  year = if third.size == 2 { 2000 + c } else { c }
  (day_first, month_first) = if first.size == 4 {
    (time.Date.of(a, b, c), time.Date.of(a, b, c))
  } else if third.size is 2 | 4 {
    (time.Date.of(year, b, a), time.Date.of(year, a, b))
  } else {
    return none
  }

  if day_first is none and month_first is none { return none }
  Header { day_first, month_first, clock: try parse_clock(try clock), rest: try rest }
}

fn small_number(text: Str) -> u16? { u16.of(try text.parse_digits(10)) }

// Reads "14:05", "14.05.33", "2:05 PM" or "2:05 p. m.".
fn parse_clock(text: Str) -> time.TimeOfDay? {
  end = text.skip(0, clock_characters)
  fields = text[..end].split_in(clock_separators).list()
  if not 2 <= fields.size <= 3 { return none }
  shown_hour = Int(try small_number(fields[0]))
  hour = match text[end..].lower_ascii().replace(".", "").replace(" ", "") {
    "" => shown_hour
    "am" if shown_hour <= 12 => shown_hour % 12
    "pm" if shown_hour <= 12 => shown_hour % 12 + 12
    else => return none
  }

  time.TimeOfDay.of(hour, try small_number(fields[1]), try small_number(fields.get(2) else "0"))
}

fn Header.date(self, order: DateOrder) -> time.Date? {
  match order {
    :day_first => @day_first
    :month_first => @month_first
  }
}

fn Header.time(self, order: DateOrder) -> Moment? { (try @date(order)).at(@clock) }

// Returns the order that fits the export best, or none if that's a tie and it matters.
fn date_order(headers: [Header]) -> DateOrder? {
  if headers.all(header => header.day_first == header.month_first) { return :day_first }
  (day_first, month_first) = (misfit(headers, :day_first), misfit(headers, :month_first))
  if day_first == month_first { return none }
  if day_first < month_first { :day_first } else { :month_first }
}

// How badly an order fits: the dates that don't exist, those that aren't repeated in a picture's
// name, and those that go back in time. They're added up, since any one line may have been pasted.
fn misfit(headers: [Header], order: DateOrder) -> Int {
  var impossible = 0, unconfirmed = 0, backward = 0, previous: time.Date? = none
  for header in headers {
    date = header.date(order) else {
      impossible += 1
      unconfirmed += 1
      continue
    }

    if not names_date(header.rest, date) { unconfirmed += 1 }
    if previous is some(before) and date.is_before(before) { backward += 1 }
    previous = date
  }

  impossible + unconfirmed + backward
}

fn names_date(line: Str, date: time.Date) -> Bool {
  line.contains("-") and line.replace("-", "").contains("{date}".replace("-", ""))
}

// Returns a message for each attached picture, or just one if there's no picture. Android's
// notices, such as "Ana added Ben", have no sender, and aren't messages. `seen` has the pictures
// that the export has sent so far.
fn parse_body(draft: Draft, edit seen: Set<Text>) -> List<Message> {
  body = draft.body
  (sender, some(opening)) = body[0].cut_text(": ") else return []
  lines = List.filled_by(body.size, at => unicode.trim(if at == 0 { opening } else { body[at] }))
  attaching = attaching_quote(lines, seen)
  parts = List.filled_by(lines.size, at => parse_part(lines[at], is_attaching: at == attaching))
  pictures = parts.filter_map(part => part.picture)
  for name in pictures { seen.add(name) }

  said = parts.filter(part => not part.is_quote and not part.words.is_empty())
  message = Message {
    time: draft.time,
    sender,
    text: said.map(part => part.words).join("\n"),
    quote: parts.first_where(part => part.is_quote).map(part => Text(quoted_name(part.words))),
    is_notice: draft.is_marked and pictures.is_empty() and not attaches(lines, :anything),
  }

  if pictures.is_empty() { return [message] }
  pictures.map(name => Message { ..message, attachment: name })
}

// A picture on a `>` line is only quoted, unless that line `is_attaching`.
fn parse_part(line: Str, is_attaching: Bool) -> Part {
  is_quote = line.starts_with(">")
  rest = line.trim_prefix(">").trim()
  picture = if is_attaching or not is_quote { attachment.find(rest, :picture) } else { none }
  Part { words: picture?.caption else rest, is_quote, picture: picture?.name }
}

// Whether a line that's no quote attaches such a file.
fn attaches(lines: [Str], wanted: Wanted) -> Bool {
  lines.any(line => not line.starts_with(">") and attachment.find(line, wanted) is not none)
}

// An iPhone writes the attachment at the end of the caption, even on a line that begins with `>`.
// Returns that line's position, unless another line attaches a file or this one was `seen`.
fn attaching_quote(lines: [Str], seen: Set<Text>) -> Size? {
  at = try lines.find_last_where(line => {
    line.starts_with(">")
      and attachment.find(line, :tagged_file) is some(file)
      and not seen.has(file.name)
  })

  if attaches(lines, :file) { none } else { at }
}

// A quote may repeat the whole line that attached a picture.
fn quoted_name(quote: Str) -> Str { attachment.find(quote, :picture)?.name else quote }
