// Answers questions about one tree, and starts over whenever it may have missed a change.
import codec
import format
import system
import tasks
import ./changes { Changes, Entry }
import ./patterns { Patterns }
import ./protocol { Answer, Bookmarked, Changed, Listed, Question, Request }
import ./subfolder { Subfolder }
import ./tracker { Tracker }
import ./tree { Tree }

// How long a question waits for entries that keep moving out of reach.
const patience = 10s

const unknown_bookmark =
  "the bookmark isn't one that was given since the watcher last started or lost track"

const trimmed_bookmark = "the journal has been trimmed since the bookmark"
const out_of_reach = "part of the tree kept moving, or access to it was denied"
const unreadable = "the folder that was asked about, or one above it, is unreadable"

pub data Options {
  root: Path,
  state: Path,
  journal_limit: Size,
  patterns: Patterns = Patterns.new(),
}

// A stretch of time in which no change was missed. Its bookmarks begin with its random name, so no
// other session, even in a later process, takes them for its own.
type Session { name: Text, tracker: Tracker }
  claim @name.size == 24

pub type Watcher { options: Options, session: Session? }

// Walks the tree, and fails if it can't be watched.
pub fn Watcher.start(options: Options) -> Watcher {
  var session = Session.start(options)
  _ = session.tracker.catch_up(patience)
  Watcher { options, session }
}

// Waits until there's something to keep up with, or the task is canceled. Call `keep_up` after it.
pub fn Watcher.wait(edit self) {
  claim if Tracker.wait failed _ { @session is none }

  if edit @session is some(session) {
    session.tracker.wait() catch e { @lose_track("{e}") }
  } else {
    _ = tasks.sleep(forever)
  }
}

pub fn Watcher.keep_up(edit self) {
  claim if Tracker.keep_up failed _ { @session is none }

  edit session = @session else return
  session.tracker.keep_up() catch e { @lose_track("{e}") }
}

// Returns the answer as a line of JSON.
pub fn Watcher.answer(edit self, request: Request) -> Text {
  // A session that has failed is never kept.
  claim after Session.answer(_, _) failed _ { @session is none or Session.start returned _ }
  claim before Session.start(_) {
    not (Session.answer failed _) or Watcher.lose_track returned _
  }

  if edit @session is some(session) {
    _ = { return session.answer(request) } catch e { @lose_track("{e}") }
  }

  // No bookmark is left to honor, so the tree is walked again only when someone wants a new one.
  question = request.question
  if question is :changes(_) { return protocol.refuse(question, unknown_bookmark).line() }
  {
    var session = Session.start(@options)
    line = session.answer(Request { ..request, is_recheck: false })  // A walk needs no recheck.
    @session = session
    line
  } catch e {
    protocol.refuse(question, "{e}").line()
  }
}

fn Watcher.lose_track(edit self, reason: Str) {
  claim @session is none

  Log.line("since: lost track, so every bookmark needs a rescan: {system.unquoted_line(reason)}")
  @session = none
}

fn Session.start(options: Options) -> Session {
  Session {
    name: codec.hex(Random.bytes(12)),
    tracker: Tracker.start(options.root, options.state, options.journal_limit, options.patterns),
  }
}

fn Session.answer(edit self, request: Request) -> Text {
  claim before Tracker.catch_up(_, _) {
    if request.is_recheck { Tracker.recheck returned true } else { Tracker.recheck never called }
  }

  claim before Tracker.read_picture(tracker, _) {
    last Tracker.catch_up returned some(bookmark) and tracker.picture.is_at(bookmark)
  }

  claim before compose(_, session, number, asked, under) {
    last Tracker.catch_up returned some(bookmark)
      and number == bookmark
      and session == old @name
      and asked == request.question
      and under == request.under
  }

  question = request.question
  if request.is_recheck and not @tracker.recheck(patience) {
    return protocol.refuse(question, out_of_reach).line()
  }

  now = @tracker.catch_up(patience) else return protocol.refuse(question, out_of_reach).line()
  name = copy @name
  @tracker.read_picture(picture => compose(picture, name, now, question, request.under).line())
}

fn compose(
  picture: Tree,
  session: Str,
  now: Size,
  question: Question,
  under: Subfolder?,
) -> Answer {
  // A folder never looks empty because it can't be read.
  spec is_hidden = under is some(folder) and changes.is_hidden(picture.journal.nodes, folder)
  claim if result is :listing(_) | :changes(_) { not is_hidden }

  claim if question is :changes(given) {
    if number_in(given, session) is some(then) and picture.journal.honors(then) and not is_hidden {
      result is :changes(_)
    } else {
      result is :rescan(_)
    }
  }

  claim (question is :list and not is_hidden) == (result is :listing(_))
  claim (question is :bookmark) == (result is :bookmark(_))
  claim if question is :list and is_hidden { result is :error(_) }
  claim match result {
    :bookmark(given) => number_in(given.bookmark, session) == now
    :listing(listed) => number_in(listed.bookmark, session) == now and match under {
      none => changes.is_listing(listed.entries, picture.journal.nodes)
      some(folder) => changes.is_listing_under(listed.entries, picture.journal.nodes, folder)
    }
    :changes(changed) => number_in(changed.bookmark, session) == now
      and question is :changes(given)
      and number_in(given, session) is some(then)
      and picture.journal.honors(then)
      and match under {
        none => changes.is_net_effect(
          changed.changes.value,
          picture.journal.listings[then],
          picture.journal.nodes,
        )
        some(folder) => changes.is_net_effect_under(
          changed.changes.value,
          picture.journal.listings[then],
          picture.journal.nodes,
          folder,
        ) and changes.names_nothing_outside(changed.changes.value, folder)
      }
    :rescan(_) | :error(_) => true
  }

  if question is not :bookmark and under is some(folder) and changes.hides(picture, folder) {
    return protocol.refuse(question, unreadable)
  }

  bookmark = bookmark_for(session, now)
  match question {
    :bookmark => :bookmark(Bookmarked { bookmark })
    :list => :listing(Listed { bookmark, entries: listing(picture, under) })
    :changes(given) => {
      number = number_in(given, session)
      if number is some(then) and changes_since(picture, then, under) is some(net) {
        return :changes(Changed { bookmark, changes: format.Flat(net) })
      }

      was_given = number is some(then) and then < picture.journal.next
      protocol.refuse(question, if was_given { trimmed_bookmark } else { unknown_bookmark })
    }
  }
}

fn listing(picture: Tree, under: Subfolder?) -> List<Entry> {
  folder = under else return changes.listing(picture)
  changes.listing_under(picture, folder)
}

fn changes_since(picture: Tree, bookmark: Int, under: Subfolder?) -> Changes? {
  folder = under else return changes.since(picture, bookmark)
  changes.since_under(picture, bookmark, folder)
}

fn bookmark_for(session: Str, number: Size) -> Text {
  claim number_in(result, session) == number

  "{session}-{number}"
}

// Sessions' names are all of one length, so none takes another's bookmark for its own.
pub proof fn sessions_are_told_apart(session: Str, other: Str, number: Size) {
  require session.size == other.size, session != other
  claim number_in(bookmark_for(session, number), other) is none
}

// Returns none if the bookmark is another session's, or isn't one at all.
fn number_in(bookmark: Str, session: Str) -> Int? {
  claim if result is not none { bookmark.starts_with(session) }

  (try bookmark.strip_prefix("{session}-")).parse_digits(10)
}
