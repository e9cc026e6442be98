import ./tables { PatternTable }

const list = "co.uk\n*.ck\n!www.ck\ns3.cloud.com\n*.compute.host.net\n!city.kobe.jp"

fn warnings_for(patterns: Str) -> List<Text> {
  var policy = PatternTable<()>.new()
  for pattern in patterns.words() { policy.add(pattern, ()) }
  policy.warnings(SuffixList.parse(list)).map(warning => "{warning}")
}

test "a pattern over a shared suffix gets a warning" {
  (pattern, shared_domain) = each(
    ("*.co.uk", "co.uk"),
    ("!co.uk", "co.uk"),
    ("*.unlisted", "unlisted"),
    ("*.shop.ck", "shop.ck"),
    ("*.kobe.jp", "kobe.jp"),
  )

  expect warnings_for(pattern)
    == ["{pattern} spans many owners, who have names under {shared_domain}"]
}

test "so does one with a shared suffix further down" {
  expect warnings_for("*.host.net *.example.com *.cloud.com") == [
    "*.host.net spans many owners, who have names under compute.host.net",
    "*.cloud.com spans many owners, who have names under s3.cloud.com",
  ]
}

expect warnings_for(each("*", "*.")) == ["* spans every owner"]

test "a pattern for one owner or one name gets none" {
  expect warnings_for("*.example.co.uk !example.com *.www.ck *.ann.s3.cloud.com *.loud.com co.uk")
    == []
}
