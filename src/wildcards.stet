// One part of a pattern, such as `*.o`, which is matched against one name.

// A code point, or the negative of a byte that isn't UTF-8.
pub type Character = Int

pub type Token = any_run | any_one | plain(Character)

pub table Flaw | reason: LogLine {
  empty_part   | "a name is missing"
  dots         | "a part is . or .."
  bracket      | "a [ needs a \\ before it"
  lone_escape  | "a part ends in a lone \\"
}

pub fn characters(bytes: [u8]) -> List<Character> {
  var found = List<Character>(), at = 0
  found.reserve(bytes.size)
  while at < bytes.size {
    if bytes.decode_char(at) is some((char, size)) {
      found.push(Int(char))
      at += size
    } else {
      found.push(-Int(bytes[at]))
      at += 1
    }
  }

  found
}

pub fn parse(part: [u8]) -> List<Token> {
  if part.is_empty() { fail Flaw.empty_part }
  if part == "." or part == ".." { fail Flaw.dots }

  var tokens = List<Token>(), is_escaped = false
  for character in characters(part) {
    if replace(edit is_escaped, false) {
      tokens.push(:plain(character))
      continue
    }

    match character {
      '\\' => is_escaped = true
      '[' => fail Flaw.bracket
      '*' => tokens.push(:any_run)
      '?' => tokens.push(:any_one)
      else => tokens.push(:plain(character))
    }
  }

  if is_escaped { fail Flaw.lone_escape }
  tokens
}

// Whether the tokens from `next` on stand for the characters from `at` on.
pub spec fn fits(tokens: [Token], name: [Character], next: Int, at: Int) -> Bool {
  decreases tokens.size - next

  token = tokens.get(next) else return at == name.size
  match token {
    :any_run => any end in at..=name.size { fits(tokens, name, next + 1, end) }
    :any_one => at < name.size and fits(tokens, name, next + 1, at + 1)
    :plain(own) => name.get(at) == own and fits(tokens, name, next + 1, at + 1)
  }
}

// After a mismatch, only the latest `*` need take another character, since it can make up for
// whatever an earlier one might have taken. So no pattern is slow for its many stars.
pub fn matches(tokens: [Token], name: [Character]) -> Bool {
  claim result == fits(tokens, name, 0, 0)

  // Most names fail here, which spares a pattern such as `*.o` a search.
  if tokens.last() is some(:plain(last)) and name.last() != last {
    proof ends_alike(tokens, name, 0, 0)
    return false
  }

  var next = 0, at = 0
  var retry: (Int, Int)? = none  // the token after the latest `*`, and where that `*` ends
  while at < name.size {
    invariant if retry is some((after_run, run_end)) {
      0 <= after_run <= next and 0 <= run_end <= at
    }

    invariant fits(tokens, name, 0, 0)
      == (fits(tokens, name, next, at)
        or (retry is some((after_run, run_end)) and fits_later(tokens, name, after_run, run_end)))
    invariant if retry is some((after_run, run_end))
        and fits_later(tokens, name, after_run, run_end) {
      fits_later(tokens, name, next, at)
    }

    if next < tokens.size and tokens[next] is :any_run {
      next += 1
      retry = (next, at)
    } else if next < tokens.size and tokens[next].takes(name[at]) {
      (next, at) = (next + 1, at + 1)
    } else {
      (after_run, run_end) = retry else return false
      (next, at) = (after_run, run_end + 1)
      retry = (next, at)
    }
  }

  proof only_stars_fit_nothing(tokens, name, next)
  tokens[next..].all(token => token is :any_run)
}

fn Token.takes(self, character: Character) -> Bool { self is not :plain(own) or own == character }

spec fn fits_later(tokens: [Token], name: [Character], next: Int, at: Int) -> Bool {
  any later in at + 1..=name.size { fits(tokens, name, next, later) }
}

proof fn only_stars_fit_nothing(tokens: [Token], name: [Character], next: Int) {
  require 0 <= next <= tokens.size
  claim fits(tokens, name, next, name.size)
    == every at in next..tokens.size { tokens[at] is :any_run }
  decreases tokens.size - next

  if next < tokens.size { only_stars_fit_nothing(tokens, name, next + 1) }
}

proof fn ends_alike(tokens: [Token], name: [Character], next: Int, at: Int) {
  require 0 <= next < tokens.size
  claim if tokens.last() is some(:plain(last)) and fits(tokens, name, next, at) {
    name.last() == last
  }

  decreases tokens.size - next

  if next + 1 < tokens.size {
    ends_alike(tokens, name, next + 1, at + 1)
    prove every end in at..=name.size {
      if tokens.last() is some(:plain(last)) and fits(tokens, name, next + 1, end) {
        name.last() == last
      }
    } by {
      ends_alike(tokens, name, next + 1, end)
    }
  }
}
