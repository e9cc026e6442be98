test "a rule's name is normalized like a host's" {
  expect Rule.parse("CO.UK.") == Rule { kind: :exact, domain: "co.uk" }
  expect Rule.parse("*.Bücher.de") == Rule { kind: :wildcard, domain: "xn--bcher-kva.de" }
  expect Rule.parse("!WWW.ck.") == Rule { kind: :exception, domain: "www.ck" }
  expect Rule.parse(each("*", "*.", "*。", "*．", "*｡")) == Rule { kind: :wildcard, domain: "" }
}

// The proof that spelling doesn't matter only covers ASCII.
test "a Unicode rule is the same in each spelling" {
  prefix = each("", "*.", "!")
  name = each("bücher.de", "BÜCHER.DE", "bu\u{308}cher｡de", "XN--BCHER-KVA.de")
  dot = each("", ".", "。", "．", "｡")
  expect "{Rule.parse("{prefix}{name}{dot}")}" == "{prefix}xn--bcher-kva.de"
}

test "a rule is printed as it's written" {
  spelling = each("co.uk", "*.ck", "!www.ck", "*")
  expect "{Rule.parse(spelling)}" == spelling
}

test "a star can only be the whole first label" {
  spelling = each("*example.com", "a*.com", "a.*.com", "*.*.com", "com.*", "!*.com", "!*")
  expect Rule.parse(spelling) fails :bad_character('*')
}

expect Rule.parse(each("", "!", "*..")) fails :empty
expect Rule.parse(each("!!a.com", "*.!a.com")) fails :bad_character('!')
expect Rule.parse(".example.com") fails :empty_label

test "a map keeps apart the kinds of rule for one domain" {
  var map = RuleMap<Int>.new()
  map.put(Rule.parse("example.com"), 1)
  map.put(Rule.parse("*.example.com"), 2)
  map.put(Rule.parse("!a.io"), 3)
  expect map.get(:exact, "example.com") == 1 and map.get(:wildcard, "example.com") == 2
  expect map.has(:exception, "a.io") and not map.has(:exception, "example.com")
}
