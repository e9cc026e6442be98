// Names have no length limit. These tests end within their time limit only if no call takes
// quadratic time, which for a name of a million labels is minutes.
import hostrules { Host, PatternTable, SuffixList }

// A Map with just a few keys doesn't hash them, which would hide the cost of a lookup.
fn ordinary_rules() -> List<Text> {
  var rules = List<Text>()
  for n in 0..20 { rules.append(["a{n}.org", "*.b{n}.org", "!c.b{n}.org"]) }
  rules
}

test "a rule with many labels doesn't stall the warnings" {
  list = SuffixList.parse("a.".repeat(1_000_000) + "example.com")
  var patterns = PatternTable<()>.new()
  patterns.add("*.example.com", ())
  expect patterns.warnings(list).size == 1
}

test "one long rule doesn't stall a host with many labels" {
  list = SuffixList.parse(ordinary_rules().join("\n") + "\n" + "x".repeat(2_000_000) + ".com")
  host = Host.parse("a.".repeat(1_000_000) + "example.com")
  expect list.registrable(host) == "example.com"
}

// The ways for a name to be long. Each is its unit, repeated to a megabyte.
table Shape           | unit: Str {
  many_labels         | "a."
  many_xn_labels      | "xn--a."
  one_label           | "a"
  many_unicode_labels | "ü.a.a.a."
  one_unicode_label   | "食狮"
}

fn long_name(shape: Shape, domain: Str) -> Text {
  "{shape.unit.repeat(1_000_000 / shape.unit.size)}a.{domain}"
}

test "every call copes with long rules, patterns and hosts together" {
  name = long_name(each(Shape.all), "site.com")
  rules = ordinary_rules() + ["{name}", "*.{name}", "!www.{name}"]
  list = SuffixList.parse(rules.join("\n"))

  var patterns = PatternTable<Text>.new()
  for rule in rules + ["*.site.com", "*.example.com"] { patterns.add(rule, rule) }

  warned = patterns.warnings(list).filter(warning => "{warning.pattern}".ends_with(".com"))
  expect warned.map(warning => "{warning.pattern}") == ["*.{Host.parse(name)}", "*.site.com"]

  inside = Host.parse("ann.users.{name}")
  expect list.registrable(inside) == inside.text
  expect patterns.closest(inside)?.outcome == "*.{name}"

  for shape in Shape.all {
    outside = Host.parse(long_name(shape, "example.com"))
    expect list.split(outside).registrable == "example.com"
    expect not list.same_owner(inside, outside)
    expect patterns.closest(outside)?.outcome == "*.example.com"
  }
}

test "a wildcard with many labels doesn't stall the list of hidden ones" {
  var patterns = PatternTable<()>.new()
  name = long_name(each(Shape.all), "site.com")
  for rule in ordinary_rules() + ["*.{name}", "!site.com"] { patterns.add(rule, ()) }
  expect patterns.hidden_wildcards().map(hidden => "{hidden.exception}") == ["!site.com"]
}
