// The lines that reads have printed. This mends those that were cut off, and hands each whole
// message to an account.
import crc
import ./account { Account, Break }
import ./cut_off
import ./lines { Place }
import ./message
import ./visits { Visit }

data BrokenEnd { text: List<u8>, place: Place }

// `unfinished` has the broken ends of files, which the next message has to complete.
pub type Transcript { account: Account, unfinished: List<BrokenEnd> = [] }

pub data NotAMessage { place: Place }

pub NotAMessage is Shown {
  fn text(self) -> LogLine { "{@place}: a line isn't a whole message" }
}

// A whole message that the account wouldn't take.
pub data Refused { place: Place, why: Break }

pub Refused is Shown {
  fn text(self) -> LogLine { "{@place}: {@why}" }
}

pub fn Transcript.new() -> Transcript { Transcript { account: Account.new() } }

// Takes in the next line, with its newline. Only a file's last line may have none.
pub fn Transcript.add(edit self, line: [u8], place: Place) {
  spec taken = old @account.taken

  // A line that has no message is refused, or else kept until one completes it.
  claim if succeeds and message.last_in(line) is none {
    not line.ends_with("\n")
      and @unfinished == old @unfinished + [BrokenEnd { text: line, place }]
      and @account.taken == taken
  }

  // A message is never passed over unless its number has been taken in, and other text never is
  // unless it's only starts of that message.
  claim if succeeds and message.last_in(line) is some((found, start)) {
    @account.taken == if found.number > taken.size { taken + [found] } else { taken }
      and cut_off.is_only_starts(line[..start], line[start..].trim())
      and every end in old @unfinished { cut_off.is_only_starts(end.text, line[start..].trim()) }
  }

  // A line that's just a message, with nothing broken before it, is judged as that message.
  claim if message.last_in(line) is some((found, 0)) and (old @unfinished).is_empty() {
    Account.apply(_, found, _) called
  }

  (last, at) = message.last_in(line) else {
    // Only a file's last line can be completed by the next file.
    if line.ends_with("\n") or line.is_empty() { fail NotAMessage { place } }
    @unfinished.push(BrokenEnd { text: line, place })
    return
  }

  whole = line[at..].trim()
  for end in @unfinished { pass_over(end.text, end.place, whole) }
  pass_over(line[..at], place, whole)
  @unfinished.clear()
  @account.apply(last, crc.crc32(0, whole)) catch why { fail Refused { place, why } }
}

// Refuses broken text, unless it's only cut-off starts of the message that comes next.
fn pass_over(text: [u8], place: Place, next_message: [u8]) {
  claim succeeds == cut_off.is_only_starts(text, next_message)

  if not cut_off.is_only_starts(text, next_message) { fail NotAMessage { place } }
}

// Returns the account's visits, unless a broken end of a file is still waiting for its message.
pub fn Transcript.visits(self) -> List<Visit> {
  claim if not @unfinished.is_empty() { fails NotAMessage { .. } }
  claim if @unfinished.is_empty() and @account.alternates() { succeeds }
  claim if succeeds {
    every visit: Visit { result.has(visit) == @account.tells_of(visit) }
  }

  if @unfinished.first() is some(end) { fail NotAMessage { place: end.place } }
  @account.visits()
}
