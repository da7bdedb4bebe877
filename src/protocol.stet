// What a client and the watcher say to each other. Each is one line of JSON.
import format
import json { Json }
import ./changes { Changes, Entry }
import ./subfolder { Subfolder }

pub type Question = bookmark | list | changes(Text)

pub Question is Json

// `is_recheck` has the watcher compare the whole tree with the disk first. `under` narrows the
// answer to what's inside one folder.
pub data Request { question: Question, is_recheck: Bool = false, under: Subfolder? = none }

// A recheck wraps its question, so a watcher that's too old to know of it refuses it.
data Recheck is Json { recheck: Question }

// So does a request about one folder, or such a watcher would answer for the whole tree.
data Narrowed is Json { under: Subfolder, question: Question, is_recheck: Bool }

pub fn Request.line(self) -> Text {
  if @under is some(under) {
    json.encode(Narrowed { under, question: @question, is_recheck: @is_recheck }) + "\n"
  } else if @is_recheck {
    json.encode(Recheck { recheck: @question }) + "\n"
  } else {
    json.encode(@question) + "\n"
  }
}

// A client that gives up sends this after its request. A watcher that has yet to read the request
// then finds none, so it makes no walk and no bookmark for nobody.
pub const withdrawal = "never mind\n"

pub fn request_in(line: [u8]) -> Request? {
  text = try line.utf8()
  if json.try_decode<Question>(text) is some(question) { return Request { question } }
  if json.try_decode<Narrowed>(text) is some(Narrowed { under, question, is_recheck }) {
    return Request { question, is_recheck, under }
  }

  Request { question: (try json.try_decode<Recheck>(text)).recheck, is_recheck: true }
}

test "a request reads back" (request: Request) { expect request_in(request.line()) == request }

test "a watcher that knows only of the whole tree can't read a request about one folder" (
  question: Question,
  is_recheck: Bool,
) {
  line = Request { question, is_recheck, under: Subfolder.read("docs") }.line()
  expect json.try_decode<Question>(line) is none and json.try_decode<Recheck>(line) is none
}

test "a withdrawn request isn't one" (request: Request) {
  expect request_in(request.line() + withdrawal) is none
}

pub type Answer =
  | bookmark(Bookmarked)
  | listing(Listed)
  | changes(Changed)
  | rescan(Refusal)
  | error(Refusal)

pub data Bookmarked { bookmark: Text }
pub data Listed { bookmark: Text, entries: List<Entry> }
pub data Changed { bookmark: Text, changes: format.Flat<Changes> }
pub data Refusal { reason: Text }

pub Answer is Json { tag = :member("answer") }

// The answer to a question that can't be answered in full, whatever the cause.
pub fn refuse(question: Question, reason: Str) -> Answer {
  claim if question is :changes(_) { result is :rescan(_) } else { result is :error(_) }

  if question is :changes(_) { :rescan(Refusal { reason }) } else { :error(Refusal { reason }) }
}

pub fn Answer.line(self) -> Text { json.encode(self) + "\n" }

pub fn socket_in(state: Path) -> Path { "{state}/socket" }
