// Each pattern's outcome is its own spelling.
fn table_of(patterns: Str) -> PatternTable<Text> {
  var result = PatternTable<Text>.new()
  for pattern in patterns.words() { result.add(pattern, pattern) }
  result
}

fn winner(patterns: Str, name: Str) -> Text? {
  table_of(patterns).closest(Host.parse(name))?.outcome
}

test "an exact pattern matches one name" {
  expect winner("example.com", each("example.com", "EXAMPLE.com.")) == "example.com"
  expect winner("example.com", each("www.example.com", "badexample.com", "com")) is none
}

test "a wildcard matches the names under it, at any depth" {
  expect winner("*.example.com", each("a.example.com", "a.b.c.example.com")) == "*.example.com"
  expect winner("*.example.com", each("example.com", "a.badexample.com", "a.example.com.io"))
    is none
}

test "the closest pattern wins, whatever the order of the table" {
  patterns = each("* *.com *.example.com www.example.com", "www.example.com *.example.com *.com *")
  expect winner(patterns, "www.example.com") == "www.example.com"
  expect winner(patterns, "a.www.example.com") == "*.example.com"
  expect winner(patterns, "example.com") == "*.com"
  expect winner(patterns, each("com", "example.org")) == "*"
}

test "an exception takes a name and those under it out of a wildcard" {
  patterns = "*.example.com !ads.example.com"
  expect winner(patterns, each("ads.example.com", "a.b.ads.example.com")) == "!ads.example.com"
  expect winner(patterns, "uploads.example.com") == "*.example.com"
}

test "an exception beats the wildcard for its own domain" {
  patterns = each("!a.com *.a.com", "*.a.com !a.com")
  expect winner(patterns, each("a.com", "b.a.com", "B.A.com.", "c.b.a.com")) == "!a.com"
  expect winner(patterns, "ba.com") is none
}

test "only an exact pattern or a longer exception wins inside an exception" {
  patterns = "* !ads.x.com *.cdn.ads.x.com ok.ads.x.com !img.ads.x.com"
  expect winner(patterns, each("i.cdn.ads.x.com", "a.ok.ads.x.com")) == "!ads.x.com"
  expect winner(patterns, "ok.ads.x.com") == "ok.ads.x.com"
  expect winner(patterns, "a.img.ads.x.com") == "!img.ads.x.com"
  expect winner(patterns, "badads.x.com") == "*"
}

test "an exact pattern beats the exception for its name, and wildcards get what's left" {
  expect winner("!a.com a.com", "a.com") == "a.com"

  patterns = "*.com *.a.com !b.a.com b.a.com"
  expect winner(patterns, "b.a.com") == "b.a.com"
  expect winner(patterns, "c.b.a.com") == "!b.a.com"
  expect winner(patterns, "c.a.com") == "*.a.com"
  expect winner(patterns, "a.com") == "*.com"
}

expect winner("", "example.com") is none
expect winner("*.bücher.de", "www.xn--bcher-kva.de") == "*.bücher.de"

test "a bad or repeated pattern is refused, and changes nothing" {
  var patterns = table_of("*.example.com")
  expect patterns.add("*.EXAMPLE.com.", "again") fails PatternError { problem: :duplicate, .. }
  expect patterns.add("*example.com", "bad") fails PatternError { problem: :bad_name(_), .. }
  expect patterns.add("*.xn--example-.com", "bad") fails PatternError {
    problem: :bad_name(:disguised_label),
    ..,
  }

  expect patterns.entries.map(entry => entry.outcome) == ["*.example.com"]
}

test "a refusal names the pattern as it was written" {
  (pattern, message) = each(
    ("A.com.", "the table already has the pattern A.com."),
    ("*a.com", "bad pattern *a.com: a host name can't contain U+002A"),
  )

  var patterns = table_of("a.com")
  _ = patterns.add(pattern, "again") catch e {
    expect "{e}" == message
    return
  }

  expect false
}
