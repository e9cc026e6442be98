import ./helpers { pattern_for, table_of }

// Each hidden wildcard, followed by its exception. The www option makes no difference.
fn hidden_in(patterns: Str) -> List<Text> {
  found = table_of(patterns).hidden_wildcards()
  expect table_of(patterns, covers_www: true).hidden_wildcards() == found
  found.map(hidden => "{hidden.wildcard} {hidden.exception}")
}

test "a wildcard under an exception is listed, with the first one that was added" {
  patterns = "*.internal.a.com !a.com *.a.com:25 !internal.a.com *.com *.nota.com db.a.com *"
  expect hidden_in(patterns) == ["*.internal.a.com !a.com", "*.a.com:25 !a.com"]
  expect pattern_for(patterns, "mail.a.com:25", covers_www: each(false, true)) == "!a.com"
  expect hidden_in("!b.a.com !a.com *.b.a.com") == ["*.b.a.com !b.a.com"]
}

test "a wildcard over a shared suffix can be hidden too" {
  expect hidden_in("!io *.github.io") == ["*.github.io !io"]
  expect pattern_for("!io *.github.io", "ann.github.io") == "!io"
}

test "one exception has to have all of a wildcard's ports" {
  patterns = "!b.com:80-90 !b.com:91-99 *.b.com:80-90 *.x.b.com:85 *.y.b.com:85-95 *.b.com !c.com:1-65535 *.c.com"
  expect hidden_in(patterns) == ["*.b.com:80-90 !b.com:80-90", "*.x.b.com:85 !b.com:80-90"]
  expect hidden_in("!a.com:80 *.a.com:80-81 *.a.com:81").is_empty()
}

test "the first exception is named, however narrow or wide its ports are" {
  first = each("!a.com", "!a.com:80", "!a.com:80-90", "!a.com:1-99")
  others = ["!a.com:1-99", "!a.com", "!a.com:80", "!a.com:80-90"].filter(other => other != first)
  expect hidden_in("*.a.com:80 {first} {others.join(" ")}") == ["*.a.com:80 {first}"]
}

expect hidden_in(each("", "!com * *:80", "*.a.com !www.a.com", "!a.com !b.a.com 10.0.0.1"))
  .is_empty()

expect "{table_of("!A.com. *.Bücher.a.com:25").hidden_wildcards()[0]}"
  == "*.xn--bcher-kva.a.com:25 has no effect, since !a.com matches all that it does"
