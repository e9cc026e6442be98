// Runs large tables of ports and networks, and long destinations, through the package. If a lookup
// tried every pattern, it would take minutes.
import hostrules { Destination, PatternTable, SuffixList }

const pattern_count = 200_000

fn check(policy: PatternTable<Int>, spelling: Str, outcome: Int?) {
  if policy.lookup(Destination.parse(spelling))?.outcome != outcome {
    panic("wrong answer for {spelling.first_bytes(80)}")
  }
}

fn ipv4_prefix(n: Int) -> Text { "{20 + n / 65_536}.{n / 256 % 256}.{n % 256}" }
fn ipv6_prefix(n: Int) -> Text { "{(0x2400 + n / 65_536).hex(1)}:{(n % 65_536).hex(1)}" }

fn many_host_parts() {
  var policy = PatternTable<Int>.new()
  for n in 0..pattern_count {
    policy.add("*.site{n}.com:443", n)
    policy.add("{ipv4_prefix(n)}.0/24:400-499", n)
    policy.add("[{ipv6_prefix(n)}::]/{32 + n % 97}:443", n)
  }

  for n in 0..pattern_count {
    for target in ["www.site{n}.com", "{ipv4_prefix(n)}.255", "[{ipv6_prefix(n)}::]"] {
      check(policy, "https://{target}/", n)
      check(policy, "{target}:80", none)
    }
  }

  // One IPv6 network in 97 is a single address.
  if policy.warnings(SuffixList.parse("com")).size != 2 * pattern_count - pattern_count / 97 {
    panic("wrong number of warnings")
  }

  check(policy, "https://{"a.".repeat(2_000_000)}site7.com/{":@".repeat(2_000_000)}", 7)
}

// Halving the ports again and again gives the most ranges that one host part can have.
fn most_ranges() {
  var policy = PatternTable<Int>.new(), pending: List<(Int, Int)> = [(1, 65_535)]
  while pending.pop() is some((first, last)) {
    policy.add("*:{first}-{last}", if first == last { first } else { 0 })
    middle = (first + last) / 2
    if first < last { pending.append([(first, middle), (middle + 1, last)]) }
  }

  for port in 1..=65_535 by 31 { check(policy, "a.com:{port}", port) }
}

fn main() {
  many_host_parts()
  most_ranges()
}
