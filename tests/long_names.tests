// Names have no length limit. These tests end within their time limit only if no call takes
// quadratic time, which for a name of a million labels is minutes.
import hostrules { Host, PatternTable, SuffixList }

// A Map with just a few keys doesn't hash them, which would hide the cost of a lookup.
fn ordinary_rules() -> List<Text> {
  var rules = List<Text>()
  for n in 0..20 { rules.append(["a{n}.org", "*.b{n}.org", "!c.b{n}.org"]) }
  rules
}

test "a rule with many labels doesn't stall the warnings" {
  list = SuffixList.parse("a.".repeat(1_000_000) + "example.com")
  var patterns = PatternTable<()>.new()
  patterns.add("*.example.com", ())
  expect patterns.warnings(list).size == 1
}

test "one long rule doesn't stall a host with many labels" {
  list = SuffixList.parse(ordinary_rules().join("\n") + "\n" + "x".repeat(2_000_000) + ".com")
  host = Host.parse("a.".repeat(1_000_000) + "example.com")
  expect list.registrable(host) == "example.com"
}
