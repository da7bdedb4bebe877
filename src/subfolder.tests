fn prefix_of(text: Str) -> Text? { Subfolder.read(text)?.prefix }

test prefix_of {
  "docs"        => "docs/"
  "docs/"       => "docs/"
  "docs/sub"    => "docs/sub/"
  "*/.../.a/ "  => "*/.../.a/ /"
  ""            => none
  "/"           => none
  "/docs"       => none
  "."           => none
  "./docs"      => none
  "docs/./"     => none
  "docs/../src" => none
  "docs//sub"   => none
  "docs//"      => none
}

fn holds_and_overlaps(path: Str) -> (Bool, Bool) {
  folder = Subfolder.read("docs/sub") else panic("it's a path")
  (folder.holds(path), folder.overlaps(path))
}

test holds_and_overlaps {
  "docs/sub/b"     => (true, true)
  "docs/sub/b/c"   => (true, true)
  "docs/sub"       => (false, true)
  "docs"           => (false, true)
  "doc"            => (false, false)
  "docs/s"         => (false, false)
  "docs/sub2"      => (false, false)
  "docs/sub2/b"    => (false, false)
  "src/docs/sub/b" => (false, false)
}
