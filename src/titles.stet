// Names an occasion by its date, and the words that set its talk apart from the rest of the chat.
import time
import unicode
import ./chat { Chat }
import ./export { Message }
import ./timeline { Burst }

const words_in_title = 3
const caption_weight = 3   // A caption is likelier than a comment to say what a picture shows.
const max_word_bytes = 60  // This keeps a title within the 255 bytes that a file name may have.

// In a chat of at least this many days, a word that's used on over a quarter of them is filler.
// That catches the family's habits, and languages other than English.
const days_to_learn_filler = 20

const filler_file: [u8] = embed "filler.txt"
const filler: Set<Text> = Set.of(filler_file.words().map(word => word.utf8_lossy()))

// On how many days the chat used each word, and how many days it had messages.
pub type Vocabulary { days_by_word: Map<Text, Int>, days: Int }

pub fn Vocabulary.of(chat: Chat) -> Vocabulary {
  var days_by_word = Map<Text, Int>(), days = 0
  for day in chat.entries.chunks_by(entry => time.date(entry.message.time)) {
    days += 1
    var used = Set<Text>()
    for entry in day { used.extend(words(entry.message)) }
    for word in used { days_by_word.increment(word) }
  }

  Vocabulary { days_by_word, days }
}

// Returns a title such as "2021-06-12 lake picnic", or "2021-06-12 from Ana" if nothing was said.
pub fn Vocabulary.title(self, chat: Chat, burst: Burst) -> Text {
  var weights = Map<Text, Int>()
  for at in burst.talk {
    message = chat.entries[at].message
    weight = if message.attachment is none { 1 } else { caption_weight }
    for word in Set.of(words(message)) {
      if not @is_filler(word) { weights.get_or_insert(word, 0) += weight }
    }
  }

  ranked = weights.keys().sorted_by(word => -F64(weights[word]) * @rarity(word))
  best = ranked.first_items(words_in_title)
  in_spoken_order = weights.keys().filter(word => best.has(word))
  description = if best.is_empty() { byline(burst.first_sender) } else { in_spoken_order.join(" ") }
  "{time.date(burst.start)} {description}"
}

// Whether a folder's name has the shape of a title, with or without a number.
pub fn could_be_title(folder: Str) -> Bool {
  (date, some(description)) = folder.cut(' ') else return false
  time.Date.parse(date) is not none
    and not folder.has('/')
    and (description.starts_with("from ") or description == unicode.lower(description))
}

test could_be_title {
  "2021-06-12 lake picnic (2)" => true
  "2021-06-12 from Ana"        => true
  "2021-06-12 Lake"            => false
  "2021-06-12 lake/best"       => false
  "2021-06-12"                 => false
  "2021-06 everyday"           => false
}

fn Vocabulary.is_filler(self, word: Str) -> Bool {
  filler.has(word) or (@days >= days_to_learn_filler and @days_by_word[word] * 4 > @days)
}

fn Vocabulary.rarity(self, word: Str) -> F64 { (1.0 + F64(@days) / F64(@days_by_word[word])).ln() }

fn byline(sender: Str) -> Text {
  if letter_runs(sender).first() is some(name) { "from {name}" } else { "pictures" }
}

// Returns what was said as lower-case words, without links, file names and the phone's own notes,
// such as "<Media omitted>". A notice has none.
fn words(message: Message) -> List<Text> {
  if message.is_notice { return [] }
  var found = List<Text>()
  for line in message.text.lines() {
    if line.ends_with("(file attached)") { continue }
    said = if line.ends_with(">") { line.cut_last('<').0 } else { line }
    for token in said.words() {
      if token.contains("://") or token.starts_with("www.") or token.has('@') { continue }
      for run in letter_runs(token) {
        if run.size >= 3 { found.push(unicode.nfc(unicode.lower(run))) }
      }
    }
  }

  found.filter(word => word.size <= max_word_bytes)
}

// Only letters reach a title, so no message can put a slash or a control character in a path.
fn letter_runs(text: Str) -> List<Str> {
  unicode
    .split_where(text, c => not is_word_character(c))
    .filter(run => run.size <= max_word_bytes and run.chars.any(c => unicode.is_letter(c)))
}

// Scripts such as Devanagari write their vowels as marks.
fn is_word_character(c: Char) -> Bool {
  unicode.is_letter(c)
    or (unicode.category(c).label is "Mn" | "Mc" and not unicode.is_default_ignorable(c))
}
