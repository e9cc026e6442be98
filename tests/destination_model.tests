// Compares tables of ports and networks with a slow model, in which a range is a list of ports and
// an address is a list of bits. The model calls nothing of the package's.
import hostrules { Destination, HiddenWildcard, Host, PatternError, PatternTable }

// With so few ports, ranges often touch and overlap.
type ModelPort = Int where 1 <= it <= 5

// Each rule has the names that it matches, and any that it gains in a table that covers www names.
// They go from the closest to the widest.
table NameRule    | written: Str | matched: Str                                    | gained: Str {
  www_exact       | "www.c.b.a"  | "www.c.b.a"                                     | "www.www.c.b.a"
  www_exception   | "!www.c.b.a" | "www.c.b.a www.www.c.b.a"                       | ""
  exact           | "c.b.a"      | "c.b.a"                                         | "www.c.b.a"
  long_exception  | "!c.b.a"     | "c.b.a d.c.b.a www.c.b.a www.www.c.b.a"         | ""
  short_exception | "!b.a"       | "b.a c.b.a d.c.b.a www.c.b.a www.www.c.b.a"     | ""
  long_wildcard   | "*.c.b.a"    | "d.c.b.a www.c.b.a www.www.c.b.a"               | ""
  short_wildcard  | "*.a"        | "e.a b.a c.b.a d.c.b.a www.c.b.a www.www.c.b.a" | ""
  star            | "*"          | "a e.a b.a c.b.a d.c.b.a www.c.b.a www.www.c.b.a" | ""
}

// The fixed bits that come before the drawn ones: at each end of an address, and across the middle
// of IPv6.
table Region | width: Size | fixed: Size {
  v4_start   | 32          | 0
  v4_end     | 32          | 30
  v6_start   | 128         | 0
  v6_middle  | 128         | 63
  v6_end     | 128         | 126
}

type Bits = List<Bool> where it.size <= 2
type ModelHosts = names(NameRule) | network(Region, Bits)
data ModelPattern { hosts: ModelHosts, ends: (ModelPort, ModelPort)? }

fn prefix(region: Region, bits: [Bool]) -> List<Bool> { List.filled(region.fixed, false) + bits }

fn address_bits(region: Region, bits: [Bool]) -> List<Bool> {
  prefix(region, bits) + List.filled(region.width - region.fixed - bits.size, false)
}

fn number(bits: [Bool]) -> Int {
  var total = 0
  for bit in bits {
    total = total * 2 + if bit { 1 } else { 0 }
  }

  total
}

// The long spelling of IPv4 is its mapped form.
fn address_text(bits: [Bool], is_long: Bool) -> Text {
  groups = bits.chunks(16).map(group => number(group).hex(if is_long { 4 } else { 1 })).join(":")
  if bits.size == 128 { return "[{groups}]" }
  if is_long { "[::FFFF:{groups}]" } else { bits.chunks(8).map(byte => "{number(byte)}").join(".") }
}

fn name_text(name: Str, is_long: Bool) -> Text {
  if is_long { "{name.upper_ascii()}." } else { name }
}

fn pattern_text(pattern: ModelPattern, is_long: Bool) -> Text {
  hosts = match pattern.hosts {
    :names(rule) => name_text(rule.written, is_long)
    :network(region, bits) => {
      length = region.fixed + bits.size + if is_long { 128 - region.width } else { 0 }
      "{address_text(address_bits(region, bits), is_long)}/{length}"
    }
  }

  (first, last) = pattern.ends else return hosts
  if first == last and not is_long { "{hosts}:{first}" } else { "{hosts}:{first}-{last}" }
}

// The ports that a pattern matches, with 0 for no port.
fn ports_of(pattern: ModelPattern) -> List<Int> {
  [0, 1, 2, 3, 4, 5, 6].filter(n => pattern.ends.map(ends => ends.0 <= n <= ends.1) else true)
}

fn partly_overlap(a: ModelPattern, b: ModelPattern) -> Bool {
  common = ports_of(a).count(n => ports_of(b).has(n))
  a.hosts == b.hosts and 0 < common < min(ports_of(a).size, ports_of(b).size)
}

// Adds the patterns, and expects just those that the model refuses to be refused.
fn table_of(drawn: [(ModelPattern, Bool)], covers_www: Bool) -> PatternTable<ModelPattern> {
  var patterns = PatternTable<ModelPattern>.new(covers_www), kept = List<ModelPattern>()
  for (pattern, is_long) in drawn {
    text = pattern_text(pattern, is_long)
    if ports_of(pattern).is_empty() {
      expect patterns.add(text, pattern) fails PatternError { problem: :backward_range, .. }
    } else if kept.has(pattern) {
      expect patterns.add(text, pattern) fails PatternError { problem: :duplicate, .. }
    } else if kept.find_where(other => partly_overlap(other, pattern)) is some(at) {
      other = patterns.entries[at].pattern
      expect patterns.add(text, pattern) fails e and e.problem == :overlap(other)
    } else {
      patterns.add(text, pattern)
      kept.push(pattern)
    }
  }

  expect patterns.entries.map(entry => entry.outcome) == kept
  patterns
}

// Tries a name or an address with each port. The host part with the lowest distance is the closest.
fn compare(patterns: PatternTable<ModelPattern>, target: Str, distance: fn(ModelHosts) -> Int?) {
  near =
    patterns.entries.filter_map(entry => distance(entry.outcome.hosts).map(n => (n, entry.outcome)))
  for port in 0..=6 {
    matching = near.filter(pair => ports_of(pair.1).has(port))
    expected = matching.min_by(pair => (pair.0, ports_of(pair.1).size)).map(pair => pair.1)
    destination = Destination.parse(if port == 0 { "{target}" } else { "{target}:{port}" })
    expect patterns.lookup(destination)?.outcome == expected
    if port != 0 {
      expect patterns.lookup(Destination.parse("wss://{target}:{port}/"))?.outcome == expected
    } else if destination.target is :name(_) {
      expect patterns.closest(Host.parse(target))?.outcome == expected
    }
  }
}

// Each host part is drawn with several ranges, so that they meet.
type Ranges = List<((ModelPort, ModelPort)?, Bool)> where it.size <= 8
type Groups = List<(ModelHosts, Ranges)> where it.size <= 12

test "every destination gets the model's closest pattern" (groups: Groups, is_long: Bool) {
  covers_www = each(false, true)
  patterns = table_of(
    groups.flat_map(
      ((hosts, ranges)) => ranges.map(range => (ModelPattern { hosts, ends: range.0 }, range.1))
    ),
    covers_www,
  )
  for name in NameRule.star.matched.words() {
    compare(patterns, name_text(name, is_long), hosts => match hosts {
      :names(rule) if rule.matched.words().has(name) => some(Int(rule))
      :names(rule) if covers_www and rule.gained == name => some(Int(rule))
      else => none
    })
  }

  for region in Region.all {
    for n in 0..4 {
      var address = address_bits(region, [n / 2 == 1, n % 2 == 1])

      // All zeros is no destination, so the next address tries the networks that begin there.
      if not address.has(true) {
        expect Destination.parse(address_text(address, is_long)) fails :unspecified_address
        address[address.size - 1] = true
      }

      compare(patterns, address_text(address, is_long), hosts => address_distance(hosts, address))
    }
  }
}

fn address_distance(hosts: ModelHosts, address: [Bool]) -> Int? {
  match hosts {
    :names(rule) => if rule == :star { 129 } else { none }
    :network(region, bits) => {
      start = prefix(region, bits)
      is_inside = region.width == address.size and address.first_items(start.size) == start
      if is_inside { address.size - start.size } else { none }
    }
  }
}

// Whether a pattern is an exception that matches every name and port that a wildcard does.
fn hides(exception: ModelPattern, wildcard: ModelPattern) -> Bool {
  (:names(outer), :names(inner)) = (exception.hosts, wildcard.hosts) else return false
  outer.written.starts_with("!")
    and inner.written.starts_with("*")
    and inner.matched.words().all(name => outer.matched.words().has(name))
    and ports_of(wildcard).all(port => ports_of(exception).has(port))
}

type NamePatterns = List<(NameRule, (ModelPort, ModelPort)?)> where it.size <= 40

test "the hidden wildcards are the model's" (drawn: NamePatterns, is_long: Bool) {
  patterns = table_of(
    drawn.map(((rule, ends)) => (ModelPattern { hosts: :names(rule), ends }, is_long)),
    each(false, true),
  )

  expected = patterns.entries.filter_map(entry => {
    first = try patterns.entries.first_where(other => hides(other.outcome, entry.outcome))
    HiddenWildcard { wildcard: entry.pattern, exception: first.pattern }
  })

  expect patterns.hidden_wildcards() == expected
}
