// Works out which earlier message each reply answers.
import ./chat { Chat }
import ./export { Message }

// Only the first of several pictures that are sent together carries the quote.
pub const batch_pause = 10m

// Returns, for each message that's a reply, the position of the message that it answers. A reply to
// a reply that has no picture answers what that one did.
pub fn answered(chat: Chat) -> List<Size?> {
  var answers = List<Size?>(), by_quote = Map<Text, Size>(), last_picture = Map<Text, Size>()
  for at, entry in chat.entries {
    message = entry.message
    var answer: Size? = none
    if message.quote is some(quote) {
      if (by_quote.get(quote) else by_quote.get(without_sender(quote))) is some(quoted) {
        has_picture = chat.entries[quoted].message.attachment is not none
        answer = if has_picture { quoted } else { answers[quoted] else quoted }
      }
    } else if last_picture.get(message.sender) is some(previous) {
      if message.time - chat.entries[previous].message.time <= batch_pause {
        answer = answers[previous]
      }
    }

    answers.push(answer)
    if message.attachment is not none { last_picture[message.sender] = at }
    for quote in ways_to_quote(message) { by_quote[quote] = at }
  }

  answers
}

fn without_sender(quote: Str) -> Str { quote.cut_text(": ").1 else quote }

fn ways_to_quote(message: Message) -> List<Text> {
  var quotes = List<Text>()
  if message.attachment is some(name) { quotes.push(name) }
  if not message.text.is_empty() { quotes.push(message.text.cut('\n').0) }
  quotes
}
