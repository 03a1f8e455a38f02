// The ways in which a subscription can be broken, in the order that they're looked for. A broken
// one is reported, gets no message and is never saved.
import json

pub type Broken =
  | unreadable(json.Error)  // Its file doesn't hold a subscription.
  | altered                 // Its file doesn't match its own checksums.
  | never_sent              // Its inbox has a message that's numbered above its last.
  | mismatch                // The archive lacks positions that it has counted, or has others there.

pub Broken is Shown {
  fn text(self) -> LogLine {
    match self {
      :unreadable(why) => "subscription.json is damaged: {why}"
      :altered => "subscription.json is damaged: it doesn't match its checksums"
      :never_sent => "its inbox has messages that it never sent"
      :mismatch => "it doesn't match the archive"
    }
  }
}
