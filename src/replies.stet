// Works out which earlier message each reply answers.
import ./chat { Chat, Digest }
import ./export { Message }

// Only the first of several pictures that are sent together carries the quote.
pub const batch_pause = 10m

// Returns, for each message that's a reply, the position of the message that it answers. A reply to
// a reply that has no picture answers what that one did.
pub fn answered(chat: Chat) -> List<Size?> {
  claim result.size == chat.entries.size
  claim every at, answer in result {
    if answer is some(earlier) { earlier < at }
  }

  // A quote of a picture's name answers that picture, unless a message in between could be meant.
  claim every at, entry in chat.entries {
    every earlier in 0..at {
      if entry.message.quote is some(quote) and is_latest_named(chat, quote, earlier, at) {
        result[at] == earlier
      }
    }
  }

  direct = link(chat, lent: Map())
  lent = lend_quotes(chat, direct)
  if lent.is_empty() { direct } else { link(chat, lent) }
}

// One export may have a message's quote where another doesn't. For each account of a picture's
// message that lacks the quote, this gives the position of what the message answers.
fn lend_quotes(chat: Chat, answers: [Size?]) -> Map<Size, Size> {
  sendings = chat.sendings()
  var lent = Map<Size, Size>()
  for quoting, entry in chat.entries {
    if entry.message.quote is none { continue }
    picture = entry.picture else continue
    quoted = answers[quoting] else continue

    // The other export's clock may be behind, so this is the earliest account of what's quoted.
    original = chat.entries[quoted].picture.map(answered => sendings[answered][0]) else quoted
    for at in sendings[picture] {
      other = chat.entries[at]
      if other.message.quote is none and other.may_be_same(entry) { lent[at] = original }
    }
  }

  lent
}

// Does the work of `answered`, with the answers in `lent` for messages that have no quote.
fn link(chat: Chat, lent: Map<Size, Size>) -> List<Size?> {
  claim result.size == chat.entries.size
  claim every at, answer in result {
    if answer is some(earlier) { earlier < at }
  }

  claim every at, entry in chat.entries {
    every earlier in 0..at {
      if entry.message.quote is some(quote) and is_latest_named(chat, quote, earlier, at) {
        result[at] == earlier
      }
    }
  }

  var answers = List<Size?>(), by_quote = Map<Text, Size>(), last_picture = Map<Text, Size>()
  for at, entry in chat.entries {
    invariant every _, earlier in by_quote { earlier < at }
    invariant every i, answer in answers {
      if answer is some(earlier) { earlier < i }
    }

    invariant every earlier in 0..at {
      if chat.entries[earlier].message.attachment is some(name)
          and is_latest_named(chat, name, earlier, at) {
        by_quote.get(name) == earlier
      }
    }

    message = entry.message
    var answer: Size? = none
    if message.quote is some(quote) {
      if (by_quote.get(quote) else by_quote.get(without_sender(quote))) is some(quoted) {
        has_picture = chat.entries[quoted].message.attachment is not none
        answer = if has_picture { quoted } else { answers[quoted] else quoted }
      }
    } else if lent.get(at) is some(original) and original < at {
      answer = original
    } else if last_picture.get(message.sender) is some(previous) {
      if message.time - chat.entries[previous].message.time <= batch_pause {
        answer = answers[previous]
      }
    }

    answers.push(answer)
    if message.attachment is not none { last_picture[message.sender] = at }
    for quote in ways_to_quote(message) { by_quote[quote] = at }
  }

  answers
}

// Whether the message at `earlier` sent a picture of this name, and no other before `end` has the
// name as its picture's or as its first line.
spec fn is_latest_named(chat: Chat, name: Text, earlier: Int, end: Int) -> Bool {
  opaque

  0 <= earlier < end <= chat.entries.size
    and chat.entries[earlier].message.attachment == name
    and every at in earlier + 1..end {
      chat.entries[at].message.attachment != name
        and chat.entries[at].message.text.cut('\n').0 != name
    }
}

// If the message at `at` is the first to send its picture, and by `answers` it replies to an
// earlier picture, this gives those two.
pub spec fn pictures_at(chat: Chat, answers: [Size?], at: Int) -> (Digest, Digest)? {
  opaque

  if not (0 <= at < chat.entries.size and at < answers.size) { return none }
  reply = chat.entries[at].picture else return none
  earlier = answers[at] else return none
  if earlier >= at or any i in 0..at { chat.entries[i].picture == reply } { return none }
  original = chat.entries[earlier].picture else return none
  (reply, original)
}

fn without_sender(quote: Str) -> Str { quote.cut_text(": ").1 else quote }

fn ways_to_quote(message: Message) -> List<Text> {
  var quotes = List<Text>()
  if message.attachment is some(name) { quotes.push(name) }
  if not message.text.is_empty() { quotes.push(message.text.cut('\n').0) }
  quotes
}
