import ./exclusion_model { Rules }

// A path that ends in a slash is a folder's.
fn is_excluded(patterns: Str, path: Str) -> Bool {
  names: List<Text> = path.trim_suffix("/").split('/').map(name => Text(name))
  Patterns.of(patterns.words().map(word => Text(word))).excludes_path(names, path.ends_with("/"))
}

test is_excluded {
  "", "a"                          => false
  "*.o", "src/b.o"                 => true
  "build/", "src/build/"           => true
  "build/", "src/build"            => false
  "/log", "log"                    => true
  "/log", "x/log"                  => false
  "doc/?.md", "doc/1.md"           => true
  "doc/?.md", "x/doc/1.md"         => false
  "a/*/c", "a/b/b/c"               => false
  "x/**/cache", "x/cache"          => true
  "x/**/cache", "x/y/z/cache/f"    => true
  "x/**/cache", "cache"            => false
  "**/a/b", "a/a/b"                => true
  "a/**", "a/"                     => false
  "a/** !a/b", "a/b/c"             => false
  "**/", "a"                       => false
  "*.o !keep.o", "keep.o"          => false
  "!keep.o *.o", "keep.o"          => true
  "build/ !keep.o", "build/keep.o" => true
  "* !*/ !*.c", "src/a.c"          => false
  "* !*/ !*.c", "src/a.h"          => true
  "* !!a", "!a"                    => false
  `\!a`, "!a"                      => true
}

test "a wrong pattern is named" {
  text =
    each("", "/", "!", "!/", "//", "//a", "a//", "a//b", "../a", "a/./b", "*.[ch]", `a\`, `a\/b`)
  _ = Patterns.of(["fine", text]) catch e {
    expect e.text == text and "{e}".contains("'{text}'")
    return
  }

  expect false
}

test "a character that's used to escape bytes is still one character" {
  name = system.decode_file_name(each(List<u8>.filled(1, 0xff), [0xf4, 0x8f, 0xbb, 0xbf]))
  expect Patterns.of([each("?", name)]).excludes_path([name], false)
}

type Name = a | b | c
type Names = List<Name> where 1 <= it.size <= 6

test "a path is excluded just if the model says so" (rules: Rules, paths: List<Names>) {
  texts = exclusion_model.spell(rules)
  patterns = Patterns.of(texts)
  for path in paths {
    names = path.map(name => Text(name.name))
    for is_folder in [false, true] {
      expect patterns.excludes_path(names, is_folder)
        == exclusion_model.is_excluded(texts, names.join("/"), is_folder)
    }
  }
}
