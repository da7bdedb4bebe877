// What a client and the watcher say to each other. Each is one line of JSON.
import format
import json { Json }
import ./changes { Changes, Entry }

pub type Question = bookmark | list | changes(Text)

pub Question is Json

pub type Answer =
  | bookmark(Bookmarked)
  | listing(Listed)
  | changes(Changed)
  | rescan(Refusal)
  | error(Refusal)

pub data Bookmarked { bookmark: Text }
pub data Listed { bookmark: Text, entries: List<Entry> }
pub data Changed { bookmark: Text, changes: format.Flat<Changes> }
pub data Refusal { reason: Text }

pub Answer is Json { tag = :member("answer") }

// The answer to a question that can't be answered in full, whatever the cause.
pub fn refuse(question: Question, reason: Str) -> Answer {
  claim if question is :changes(_) { result is :rescan(_) } else { result is :error(_) }

  if question is :changes(_) { :rescan(Refusal { reason }) } else { :error(Refusal { reason }) }
}

pub fn Answer.line(self) -> Text { json.encode(self) + "\n" }

pub fn socket_in(state: Path) -> Path { "{state}/socket" }
