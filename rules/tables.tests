import ./helpers { pattern_for, table_of }

test "an exact pattern matches one name" {
  expect pattern_for("example.com", each("example.com", "EXAMPLE.com.")) == "example.com"
  expect pattern_for("example.com", each("www.example.com", "badexample.com", "com")) is none
}

test "a wildcard matches the names under it, at any depth" {
  expect pattern_for("*.example.com", each("a.example.com", "a.b.c.example.com")) == "*.example.com"
  expect pattern_for("*.example.com", each("example.com", "a.badexample.com", "a.example.com.io"))
    is none
}

test "the closest pattern wins, whatever the order of the table" {
  patterns = "* *.com *.example.com www.example.com"
  expect pattern_for(patterns, "www.example.com") == "www.example.com"
  expect pattern_for(patterns, "a.www.example.com") == "*.example.com"
  expect pattern_for(patterns, "example.com") == "*.com"
  expect pattern_for(patterns, each("com", "example.org")) == "*"
}

test "an exception takes a name and those under it out of a wildcard" {
  patterns = "*.example.com !ads.example.com"
  expect pattern_for(patterns, each("ads.example.com", "a.b.ads.example.com")) == "!ads.example.com"
  expect pattern_for(patterns, "uploads.example.com") == "*.example.com"
}

test "an exception beats the wildcard for its own domain" {
  patterns = "!a.com *.a.com"
  expect pattern_for(patterns, each("a.com", "b.a.com", "B.A.com.", "c.b.a.com")) == "!a.com"
  expect pattern_for(patterns, "ba.com") is none
}

test "only an exact pattern or a longer exception wins inside an exception" {
  patterns = "* !ads.x.com *.cdn.ads.x.com ok.ads.x.com !img.ads.x.com"
  expect pattern_for(patterns, each("i.cdn.ads.x.com", "a.ok.ads.x.com")) == "!ads.x.com"
  expect pattern_for(patterns, "ok.ads.x.com") == "ok.ads.x.com"
  expect pattern_for(patterns, "a.img.ads.x.com") == "!img.ads.x.com"
  expect pattern_for(patterns, "badads.x.com") == "*"
}

test "an exact pattern beats the exception for its name, and wildcards get what's left" {
  expect pattern_for("!a.com a.com", "a.com") == "a.com"

  patterns = "*.com *.a.com !b.a.com b.a.com"
  expect pattern_for(patterns, "b.a.com") == "b.a.com"
  expect pattern_for(patterns, "c.b.a.com") == "!b.a.com"
  expect pattern_for(patterns, "c.a.com") == "*.a.com"
  expect pattern_for(patterns, "a.com") == "*.com"
}

expect pattern_for("", "example.com") is none
expect pattern_for("*.bücher.de", "www.xn--bcher-kva.de") == "*.xn--bcher-kva.de"
expect pattern_for("* !пример.рф", "xn--e1afmkfd.xn--p1ai") == "!xn--e1afmkfd.xn--p1ai"

test "a name with ß or σ needs a pattern apart from the one with ss or ς" {
  patterns = "* !strasse.de !οδος.gr"
  expect pattern_for(patterns, each("straße.de", "ΟΔΟΣ.gr")) == "*"

  both = "{patterns} !straße.de !οδοσ.gr"
  expect pattern_for(both, "straße.de") == "!xn--strae-oqa.de"
  expect pattern_for(both, "ΟΔΟΣ.gr") == "!xn--pxavbq.gr"
}

test "a name that's matched may begin with a hyphen, or be too long for DNS" {
  spelling = each("-o", "a".repeat(300)) + ".a.com:443"
  expect pattern_for("!a.com", spelling) == "!a.com"
  expect Destination.parse(spelling).text() == spelling
}

test "a bad or repeated pattern is refused, and changes nothing" {
  var patterns = table_of("*.example.com")
  expect patterns.add("*.EXAMPLE.com.", "again") fails PatternError { problem: :duplicate, .. }
  expect patterns.add("*example.com", "bad") fails PatternError { problem: :bad_name(_), .. }
  expect patterns.add("*.xn--example-.com", "bad") fails PatternError {
    problem: :bad_name(:disguised_label),
    ..,
  }

  expect patterns.entries.map(entry => entry.outcome) == ["*.example.com"]
}

test "a refusal names the pattern as it was written" {
  (pattern, message) = each(
    ("A.com.", "the table already has the pattern A.com."),
    ("*a.com", "bad pattern *a.com: a host name can't contain U+002A"),
    ("A.com:90-99", "the pattern A.com:90-99 partly overlaps a.com:80-90"),
  )

  var patterns = table_of("a.com a.com.:80-90")
  expect patterns.add(pattern, "again") fails e and "{e}" == message
}

test "of the patterns whose ports match, the host part decides first" {
  patterns = "* *:25 *.x.com:443 !ads.x.com ok.ads.x.com:443"
  expect pattern_for(patterns, "https://www.x.com/") == "*.x.com:443"
  expect pattern_for(patterns, each("http://www.x.com/", "www.x.com")) == "*"
  expect pattern_for(patterns, each("www.x.com:25", "10.0.0.1:25")) == "*:25"
  expect pattern_for(patterns, "https://ok.ads.x.com") == "ok.ads.x.com:443"
  expect pattern_for(patterns, each("a.ads.x.com:443", "ads.x.com:25", "ok.ads.x.com:80"))
    == "!ads.x.com"
}

test "an exception with ports leaves the others to a wildcard" {
  patterns = "*.a.com !b.a.com:80"
  expect pattern_for(patterns, "b.a.com:80") == "!b.a.com:80"
  expect pattern_for(patterns, each("b.a.com:81", "b.a.com")) == "*.a.com"
}

const nested_ranges = "a.com a.com:1-65535 a.com:8000-8099 a.com:8080"

test "for one host part, the narrowest range wins" {
  expect pattern_for(nested_ranges, "a.com:8080") == "a.com:8080"
  expect pattern_for(nested_ranges, each("a.com:8000", "a.com:8099")) == "a.com:8000-8099"
  expect pattern_for(nested_ranges, "a.com:8100") == "a.com:1-65535"
  expect pattern_for(nested_ranges, "a.com") == "a.com"
  expect pattern_for("a.com:1-65535", "a.com") is none
}

test "a repeated or partly overlapping range is refused, and changes nothing" {
  var patterns = table_of(nested_ranges)
  expect patterns.add("A.com.:8080-8080", "") fails PatternError { problem: :duplicate, .. }
  expect patterns.add("a.com:8099-8200", "") fails e
    and e.problem == :overlap(Pattern.parse("a.com:8000-8099"))
  expect patterns.add("a.com:90-80", "") fails PatternError { problem: :backward_range, .. }
  expect patterns.entries.size == 4
  expect patterns.lookup(Destination.parse("a.com:8200"))?.outcome == "a.com:1-65535"
  expect patterns.add("a.com:8100-8200", "") succeeds
  expect patterns.add("!a.com:8050-8150", "") succeeds
}

test "an address gets the smallest network whose ports match" {
  patterns = "* ::/0 10.0.0.0/8:443 10.1.0.0/16 10.1.2.3:22 [2001:db8::]/32:443"
  expect pattern_for(patterns, "10.255.255.255:443") == "10.0.0.0/8:443"
  expect pattern_for(patterns, "10.1.2.3:443") == "10.1.0.0/16"
  expect pattern_for(patterns, "[::ffff:10.1.2.3]:22") == "10.1.2.3:22"
  expect pattern_for(patterns, "https://[2001:db8::1]/") == "[2001:db8::]/32:443"
  expect pattern_for(patterns, "http://[2001:db8::1]/") == "[::]/0"

  other = each("11.0.0.0:443", "[::ffff:11.0.0.0]:443", "10.2.0.1", "10.1.2.3.example.com:22")
  expect pattern_for(patterns, other) == "*"
}

test "IPv4 and IPv6 networks match only their own addresses" {
  expect pattern_for("::/0 ::fffe:0:0/95 ::/96", each("1.2.3.4", "::ffff:1.2.3.4")) is none
  expect pattern_for("::ffff:0:0/96", "1.2.3.4") == "0.0.0.0/0"
  expect pattern_for("0.0.0.0/0", each("::1", "64:ff9b::1.2.3.4", "2002:102:304::", "a.com"))
    is none
}

test "a pattern may hold an address of all zeros" {
  patterns = "0.0.0.0/0 ::/0 0.0.0.0 ::"
  expect pattern_for(patterns, "0.0.0.1:80") == "0.0.0.0/0"
  expect pattern_for(patterns, "[::1]:80") == "[::]/0"
}

test "IPv6 in brackets keeps its port, in a pattern and in a destination" {
  patterns = "* 127.0.0.0/8 ::1 [2001:db8::1]:443"
  expect pattern_for(patterns, "[::1]:80") == "[::1]"
  expect pattern_for(patterns, "[2001:db8::1]:443") == "[2001:db8::1]:443"
}

test "a network is a duplicate in any spelling" {
  var patterns = table_of("10.0.0.0/8 10.1.2.3")
  expect patterns.add(each("::ffff:10.0.0.0/104", "10.1.2.3/32"), "") fails PatternError {
    problem: :duplicate,
    ..,
  }

  expect patterns.lookup(Destination.parse(each("11.0.0.1", "a.com:443"))) is none
}

fn www_pattern_for(patterns: Str, spelling: Str) -> Text? {
  pattern_for(patterns, spelling, covers_www: true)
}

test "with the option, a site's pattern covers its www name and no other" {
  patterns = table_of("example.com Bücher.de", covers_www: true)
  covered = Host.parse(each("example.com", "www.example.com", "WWW.Example.com."))
  expect patterns.closest(covered)?.outcome == "example.com"

  other = each(
    "www.www.example.com",
    "www2.example.com",
    "wwwexample.com",
    "a.www.example.com",
    "mail.example.com",
  )

  expect patterns.closest(Host.parse(other)) is none
  expect patterns.entries.map(entry => "{entry.pattern}") == ["example.com", "xn--bcher-kva.de"]
}

test "a destination keeps its www, and gets the pattern that was added" {
  url = "https://www.bücher.de/"
  expect Destination.parse(url).text() == "www.xn--bcher-kva.de:443"
  expect www_pattern_for("example.com Bücher.de", url) == "xn--bcher-kva.de"
  expect www_pattern_for("a.com", "ｗｗｗ。a.com") == "a.com"
}

test "the option is off unless it's asked for" {
  var patterns = PatternTable<Text>.new()
  for pattern in ["example.com", "*"] { patterns.add(pattern, pattern) }
  expect patterns.closest(Host.parse("example.com"))?.outcome == "example.com"
  expect patterns.closest(Host.parse("www.example.com"))?.outcome == "*"
}

test "the option goes one way, and is only for exact names" {
  patterns = "www.a.com 10.0.0.1"
  expect www_pattern_for(patterns, each("www.a.com", "www.www.a.com")) == "www.a.com"
  expect www_pattern_for(patterns, "a.com") is none
  expect www_pattern_for(patterns, "10.0.0.1:80") == "10.0.0.1"
  expect Destination.parse("www.10.0.0.1") fails :bad_address
  expect www_pattern_for("*.www.a.com !www.www.a.com", each("a.com", "www.a.com")) is none
}

test "www may be a whole name" {
  expect www_pattern_for("www *", each("www", "www.www")) == "www"
  expect www_pattern_for("com *", "www") == "*"
}

test "a pattern's ports apply to its www name" {
  patterns = "a.com:443 a.com:1-1024 *.a.com"
  expect www_pattern_for(patterns, "https://www.a.com/") == "a.com:443"
  expect www_pattern_for(patterns, "http://www.a.com/") == "a.com:1-1024"
  expect www_pattern_for(patterns, each("www.a.com:8080", "www.a.com", "mail.a.com:443"))
    == "*.a.com"
  expect www_pattern_for(patterns, "a.com:8080") is none
}

test "a site and its www name are different host parts" {
  patterns = "a.com:80 a.com:85-95 www.a.com:80-90"
  expect www_pattern_for(patterns, each("www.a.com:80", "www.a.com:90")) == "www.a.com:80-90"
  expect www_pattern_for(patterns, each("www.a.com:91", "a.com:90")) == "a.com:85-95"
  expect www_pattern_for(patterns, "a.com:80") == "a.com:80"

  var policy = table_of(patterns, covers_www: true)
  expect policy.add("A.com.:80", "") fails PatternError { problem: :duplicate, .. }
}

test "a site's pattern loses to the exception for its www name, and beats the others" {
  patterns = "!x.com shop.x.com !www.shop.x.com:25"
  expect www_pattern_for(patterns, each("www.shop.x.com:443", "www.shop.x.com", "shop.x.com:25"))
    == "shop.x.com"
  expect www_pattern_for(patterns, "www.shop.x.com:25") == "!www.shop.x.com:25"
  expect www_pattern_for(patterns, each("cdn.shop.x.com", "www.x.com")) == "!x.com"
  expect www_pattern_for("a.com !a.com", "www.a.com") == "a.com"
  expect www_pattern_for("a.com:25 !www.a.com", "www.a.com:25") == "!www.a.com"
  expect www_pattern_for("www.a.com !www.a.com", each("www.a.com", "www.www.a.com")) == "www.a.com"
}
