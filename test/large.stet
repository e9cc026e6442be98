// Runs large lists, tables and names through the package. If any step took quadratic time, it would
// take minutes.
import hostrules { Host, PatternTable, SuffixList }

const rule_count = 200_000

fn check(is_right: Bool, what: Str) {
  if not is_right { panic("wrong answer for {what}") }
}

// One site in two is a shared suffix, so its www name is someone else's.
fn www_names() {
  var list_text = "", policy = PatternTable<Int>.new(covers_www: true)
  for n in 0..rule_count {
    if n % 2 == 0 { list_text.add("site{n}.com\n") }
    policy.add("site{n}.com", n)
  }

  check(policy.warnings(SuffixList.parse(list_text)).size == rule_count / 2, "the www warnings")
  for n in 0..rule_count {
    check(policy.closest(Host.parse("www.site{n}.com"))?.outcome == n, "a www name")
    check(policy.closest(Host.parse("www.www.site{n}.com")) is none, "a name under a www name")
  }

  deep = "www.".repeat(2_000_000) + "site1.com"
  check(policy.closest(Host.parse(deep)) is none, "a name with many www labels")
  policy.add(deep, -1)
  check(policy.closest(Host.parse("www.{deep}"))?.outcome == -1, "a long pattern's www name")
  check(policy.warnings(SuffixList.parse("com")).is_empty(), "a long pattern's warning")
}

fn hidden_wildcards() {
  var policy = PatternTable<()>.new()
  for n in 1..=100_000 {
    policy.add("!site{n}.com", ())
    policy.add("*.cdn.site{n}.com", ())
  }

  found = policy.hidden_wildcards()
  check(found.size == 100_000, "the number of hidden wildcards")
  for i, hidden in found {
    check("{hidden.wildcard}" == "*.cdn.site{i + 1}.com", "a hidden wildcard")
    check("{hidden.exception}" == "!site{i + 1}.com", "the exception that hides it")
  }
}

// Each site has users who own their names. One pattern in two covers those, and gets a warning.
fn sites_with_users() -> (SuffixList, PatternTable<Int>) {
  var list_text = "", policy = PatternTable<Int>.new()
  for n in 0..rule_count {
    list_text.add("*.users.site{n}.com\n!www.users.site{n}.com\n")
    policy.add(if n % 2 == 0 { "*.site{n}.com" } else { "*.api.site{n}.com" }, n)
  }

  (SuffixList.parse(list_text), policy)
}

fn many_rules(suffixes: SuffixList, policy: PatternTable<Int>) {
  check(policy.warnings(suffixes).size == rule_count / 2, "the warnings")
  for n in 0..rule_count {
    user = Host.parse("WWW.Ann.Users.Site{n}.com.")
    check(suffixes.registrable(user) == user.text, "a user's name")
    check(policy.closest(Host.parse("v1.api.site{n}.com"))?.outcome == n, "a pattern")
  }
}

fn long_names(suffixes: SuffixList, policy: PatternTable<Int>) {
  deep = Host.parse("a.".repeat(2_000_000) + "site0.com")
  check(suffixes.registrable(deep) == "site0.com", "the owner of a name with many labels")
  check(policy.closest(deep)?.outcome == 0, "the pattern for a name with many labels")

  var label = ""
  for n in 0..1_000_000 {
    label.push_char(Char.of(u32(0x4e00 + n * 7919 % 20_000)) else panic("no Char"))
  }

  wide = Host.parse("{label}.site0.com")
  check(wide.text.starts_with("xn--") and suffixes.same_owner(wide, deep), "a long Unicode label")
}

fn main() {
  www_names()
  hidden_wildcards()

  (suffixes, policy) = sites_with_users()
  many_rules(suffixes, policy)
  long_names(suffixes, policy)
}
