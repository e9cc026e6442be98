import ../names/hosts { Host }
import ./helpers { table_of }

const list = "co.uk\n*.ck\n!www.ck\ns3.cloud.com\n*.compute.host.net\n!city.kobe.jp"

fn warnings_for(patterns: Str, suffixes: Str = list, covers_www: Bool = false) -> List<Text> {
  table_of(patterns, covers_www).warnings(SuffixList.parse(suffixes)).map(warning => "{warning}")
}

test "a pattern over a shared suffix gets a warning" {
  (pattern, shared_domain) = each(
    ("*.co.uk", "co.uk"),
    ("!co.uk", "co.uk"),
    ("*.unlisted", "unlisted"),
    ("*.shop.ck", "shop.ck"),
    ("*.kobe.jp", "kobe.jp"),
  )

  expect warnings_for(pattern)
    == ["{pattern} spans many owners, who have names under {shared_domain}"]
}

test "so does one with a shared suffix further down" {
  expect warnings_for("*.host.net *.example.com *.cloud.com") == [
    "*.host.net spans many owners, who have names under compute.host.net",
    "*.cloud.com spans many owners, who have names under s3.cloud.com",
  ]
}

expect warnings_for(each("*", "*.")) == ["* spans every owner"]

test "a pattern for one owner or one name gets none" {
  expect warnings_for("*.example.co.uk !example.com *.www.ck *.ann.s3.cloud.com *.loud.com co.uk")
    == []
}

test "ports make no difference, and networks get their warnings in the table's order" {
  patterns = "*.github.io:443 *.ann.github.io:443 github.io:1-1024 *:25 8.8.8.8 8.8.8.0/24:53"
    + " 10.1.0.0/16 172.0.0.0/11 fd00::/8 ::/0"
  expect warnings_for(patterns, "github.io") == [
    "*.github.io:443 spans many owners, who have names under github.io",
    "*:25 spans every owner",
    "8.8.8.0/24:53 may span many owners",
    "172.0.0.0/11 may span many owners",
    "[::]/0 may span many owners",
  ]
}

test "each kind of warning has its own message and shared domain" {
  patterns = "8.8.8.0/24 github.io * a.com *.github.io:443 10.0.0.0/8"
  found = table_of(patterns, covers_www: true).warnings(SuffixList.parse("github.io"))
  expect found.map(warning => "{warning}") == [
    "8.8.8.0/24 may span many owners",
    "github.io also matches www.github.io, which may have another owner",
    "* spans every owner",
    "*.github.io:443 spans many owners, who have names under github.io",
  ]

  expect found.map(warning => warning.shared_domain) == [none, "github.io", "", "github.io"]
}

test "a wildcard that's hidden gets its warning all the same" {
  expect warnings_for("!io *.github.io", "github.io") == [
    "!io spans many owners, who have names under io",
    "*.github.io spans many owners, who have names under github.io",
  ]
}

test "a local network gets none, but its neighbor and the two together do" {
  (local, neighbor, both) = each(
    ("10.0.0.0/8", "11.0.0.0/8", "10.0.0.0/7"),
    ("127.0.0.0/8", "126.0.0.0/8", "126.0.0.0/7"),
    ("169.254.0.0/16", "169.255.0.0/16", "169.254.0.0/15"),
    ("172.16.0.0/12", "172.0.0.0/12", "172.0.0.0/11"),
    ("192.168.0.0/16", "192.169.0.0/16", "192.168.0.0/15"),
    ("::ffff:10.0.0.0/104", "::ffff:11.0.0.0/104", "::ffff:10.0.0.0/103"),
    ("fc00::/7", "fe00::/7", "fc00::/6"),
    ("fe80::/10", "fec0::/10", "fe80::/9"),
  )

  expect warnings_for(local) == []
  expect warnings_for("{neighbor} {both}").size == 2
}

test "two addresses are enough for a warning" {
  expect warnings_for("8.8.8.8/32 2001:db8::/128") == []
  expect warnings_for("8.8.8.8/31 2001:db8::/127 2001:db8::/32 64:ff9b::10.0.0.0/104").size == 4
}

test "an exact pattern gets a warning if it covers a www name that isn't its owner's" {
  (suffixes, site, shared_domain) = each(
    ("github.io", "github.io", "github.io"),
    ("com", "localhost", "localhost"),
    ("*.ck", "shop.ck", "shop.ck"),
    ("*.a.com", "a.com", "www.a.com"),
    ("www.a.com", "a.com", "www.a.com"),
    ("*.a.com\n!www.a.com", "a.com", "a.com"),
  )

  expect warnings_for(site, suffixes) == []
  expect warnings_for("{site}:443", suffixes, covers_www: true)
    == ["{site}:443 also matches www.{site}, which may have another owner"]

  policy = table_of(site, covers_www: true)
  expect policy.warnings(SuffixList.parse(suffixes))[0].shared_domain == shared_domain
  expect policy.closest(Host.parse("www.{site}")) is not none
}

test "one that covers its owner's www name gets none, whatever else is shared under it" {
  expect warnings_for("example.co.uk www.ck cloud.com kobe.jp 8.8.8.8", covers_www: true) == []
  expect warnings_for("a.com", "*.www.a.com", covers_www: true) == []
}
