import ./exclusion_model

fn is_match(part: [u8], name: [u8]) -> Bool { matches(parse(part), characters(name)) }

test is_match {
  "*.o", "a.o"       => true
  "*.o", ".o"        => true
  "*.o", "A.O"       => false
  "*.o", "a.o.c"     => false
  "*", ".git"        => true
  "**", "a"          => true
  "?.md", "é.md"     => true
  "??.md", "é.md"    => false
  "?.md", ".md"      => false
  `\*`, "*"          => true
  `\*`, "a"          => false
  `\[a]`, "[a]"      => true
  `\\*`, `\a`        => true
  `\é`, "é"          => true
  `{a,b} `, `{a,b} ` => true
}

test "a byte that isn't UTF-8 is one character" {
  expect is_match("?", [0xff]) and is_match([0xff], [0xff]) and not is_match([0xff], "ÿ")
  expect is_match("??a", [0xe2, 0x82, 'a'])   // The character is cut off.
  expect is_match("???", [0xed, 0xa0, 0x80])  // It's a surrogate.
  expect not is_match(['*', 0xa9], "é")       // This is the last byte of é.
}

test "a wrong part has a reason" {
  expect parse("") fails Flaw.empty_part
  expect parse(each(".", "..")) fails Flaw.dots
  expect parse(each("*.[ch]", `\\[`)) fails Flaw.bracket
  expect parse(each(`a\`, `\\\`)) fails Flaw.lone_escape
  expect parse(each("...", `\.`, "]", `a\\`)) succeeds
}

test "many stars are no trouble" { expect not is_match("{"*a".repeat(100)}b", "a".repeat(255)) }

// Returns every way to join up to `most` of the pieces, but for none of them.
fn spellings(pieces: [Str], most: Int) -> List<Text> {
  if most == 0 { return [] }
  ends = [Text("")] + spellings(pieces, most - 1)
  pieces.flat_map(piece => ends.map(end => "{piece}{end}"))
}

test "every short part matches the names that the model says" {
  names = spellings(["a", "é", "*"], 4)
  for part in spellings(["a", "é", "*", "?", `\*`], 4) {
    tokens = parse(part)
    for name in names {
      expect matches(tokens, characters(name))
        == exclusion_model.name_matches(part.char_list(), name.char_list())
    }
  }
}
