// Runs large lists, tables and names through the package. If any step took quadratic time, it would
// take minutes.
import hostrules { Host, PatternTable, SuffixList }

const rule_count = 200_000

fn check(is_right: Bool, what: Str) {
  if not is_right { panic("wrong answer for {what}") }
}

fn main() {
  var list_text = "", policy = PatternTable<Int>.new()
  for n in 0..rule_count {
    list_text.add("*.users.site{n}.com\n!www.users.site{n}.com\n")
    policy.add(if n % 2 == 0 { "*.site{n}.com" } else { "*.api.site{n}.com" }, n)
  }

  suffixes = SuffixList.parse(list_text)
  check(policy.warnings(suffixes).size == rule_count / 2, "the warnings")
  for n in 0..rule_count {
    user = Host.parse("WWW.Ann.Users.Site{n}.com.")
    check(suffixes.registrable(user) == user.text, "a user's name")
    check(policy.closest(Host.parse("v1.api.site{n}.com"))?.outcome == n, "a pattern")
  }

  deep = Host.parse("a.".repeat(2_000_000) + "site0.com")
  check(suffixes.registrable(deep) == "site0.com", "the owner of a name with many labels")
  check(policy.closest(deep)?.outcome == 0, "the pattern for a name with many labels")

  var label = ""
  for n in 0..1_000_000 {
    label.push_char(Char.of(u32(0x4e00 + n * 7919 % 20_000)) else panic("no Char"))
  }

  wide = Host.parse("{label}.site0.com")
  check(wide.text.starts_with("xn--") and suffixes.same_owner(wide, deep), "a long Unicode label")
}
