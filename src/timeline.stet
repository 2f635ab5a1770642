// Splits a chat's pictures into bursts of activity, each of which is an occasion.
import ./chat { Chat, Digest }
import ./replies

const short_pause = 3h  // Anyone's picture continues a burst after a pause this long.
const long_pause = 10h  // Someone who has posted to a burst can continue it after a night's sleep.

// The first time that a picture was sent. `burst` is a position in the timeline's bursts.
pub data Post {
  picture: Digest,
  time: Moment,
  burst: Size,
  answers: Size? = none,  // the earlier post that it was sent in reply to
  is_late: Bool = false,  // It's a reply that came after its burst had ended.
}

// `talk` has the positions in the chat of the messages that are about this burst.
pub data Burst { start: Moment, end: Moment, first_sender: Text, talk: List<Size> = [] }

// The posts are in order of time.
pub type Timeline {
  pub readonly posts: List<Post> = [],
  pub readonly bursts: List<Burst> = [],
  post_by_picture: Map<Digest, Size> = Map(),
  burst_by_sender: Map<Text, Size> = Map(),
  latest_burst: Size? = none,
}
  // A picture has one post.
  claim every at, post in @posts { @post_by_picture.get(post.picture) == at }
  claim every picture, at in @post_by_picture { at < @posts.size and @posts[at].picture == picture }

pub spec fn Timeline.post_of(self, picture: Digest) -> Post? {
  at = @post_by_picture.get(picture) else return none
  @posts.get(at)
}

// Whether the post of the picture `reply` answers the post of `original`.
pub spec fn Timeline.links(self, reply: Digest, original: Digest) -> Bool {
  @post_of(reply) is some(post)
    and post.answers is some(at)
    and @posts.get(at) is some(answered)
    and answered.picture == original
}

// Greetings are left out, so that they neither start an occasion nor keep one going.
pub fn Timeline.of(chat: Chat, greetings: Set<Digest> = Set()) -> Timeline {
  claim every post in result.posts { not greetings.has(post.picture) }
  claim every entry in chat.entries {
    if entry.picture is some(picture) {
      greetings.has(picture) or result.post_of(picture) is not none
    }
  }

  claim every at in 0..chat.entries.size {
    if replies.pictures_at(chat, replies.answered(chat), at) is some((reply, original)) {
      greetings.has(reply) or greetings.has(original) or result.links(reply, original)
    }
  }

  answered = replies.answered(chat)
  var timeline = Timeline {}
  for at, entry in chat.entries {
    invariant every post in timeline.posts {
      not greetings.has(post.picture) and any i in 0..at { chat.entries[i].picture == post.picture }
    }

    invariant every i in 0..at {
      if chat.entries[i].picture is some(sent) {
        greetings.has(sent) or timeline.post_of(sent) is not none
      }
    }

    invariant every i in 0..at {
      if replies.pictures_at(chat, answered, i) is some((reply, original)) {
        greetings.has(reply) or greetings.has(original) or timeline.links(reply, original)
      }
    }

    picture = entry.picture else continue
    if greetings.has(picture) or timeline.post_by_picture.has(picture) { continue }
    answers = if answered[at] is some(earlier) { timeline.subject(chat, earlier) } else { none }
    timeline.add(picture, entry.message.time, entry.message.sender, answers)
  }

  for at, entry in chat.entries {
    about = if entry.picture is none { answered[at] else at } else { at }
    post = timeline.subject(chat, about) else continue
    timeline.bursts[timeline.posts[post].burst].talk.push(at)
  }

  timeline
}

fn Timeline.add(edit self, picture: Digest, time: Moment, sender: Str, answers: Size?) {
  proved require not @post_by_picture.has(picture)

  burst =
    answers.map(post => @posts[post].burst) else @continued_burst(time, sender) else @bursts.size
  if burst == @bursts.size {
    @bursts.push(Burst { start: time, end: time, first_sender: sender })
  }

  // A late reply doesn't reopen its burst, or the pictures of that later day would fall into it.
  is_late = answers is not none and time - @bursts[burst].end > short_pause
  if not is_late {
    @bursts[burst].end = time
    @burst_by_sender[sender] = burst
    @latest_burst = burst
  }

  @post_by_picture[picture] = @posts.size
  @posts.push(Post { picture, time, burst, answers, is_late })
}

// Returns the burst that's still going on for this sender, if there is one.
fn Timeline.continued_burst(self, time: Moment, sender: Str) -> Size? {
  if @latest_burst is some(latest) and time - @bursts[latest].end <= short_pause { return latest }
  own = try @burst_by_sender.get(sender)
  if time - @bursts[own].end <= long_pause { own } else { none }
}

// Returns the post that a message is about: its own picture's, or else the nearest in time.
fn Timeline.subject(self, chat: Chat, at: Size) -> Size? {
  entry = chat.entries[at]
  if entry.picture is some(picture) { return @post_by_picture.get(picture) }
  time = entry.message.time
  post = try nearest(@posts, time)
  if distance(@posts[post].time, time) <= short_pause { post } else { none }
}

// Returns the position of the post that's nearest to `time`, or of the earlier one in a tie.
pub fn nearest(posts: [Post], time: Moment) -> Size? {
  after = posts.partition_point(post => post.time <= time)
  if after == 0 {
    return if posts.is_empty() { none } else { 0 }
  }

  is_later_nearer = after < posts.size and posts[after].time - time < time - posts[after - 1].time
  if is_later_nearer { after } else { after - 1 }
}

fn distance(a: Moment, b: Moment) -> Duration {
  if a < b { b - a } else { a - b }
}
