// Picks the closest of some patterns.

must only panic explicitly

import addr { Addr, Net }
import ../destinations/destinations { Destination, Target }
import ../destinations/networks { bit_count }
import ../destinations/ports { Port, allows_all }
import ../names/domains { is_within, parent, parent_skips_nothing }
import ../names/hosts { Host }
import ./matching { conflicts, has_rule, is_closer, matches }
import ./network_map { NetworkMap }
import ./pattern_errors { PatternError }
import ./patterns { Pattern }
import ./port_map { PortMap, Slot }
import ./rules { Kind, RuleMap }
import ./suffixes { SuffixList }
import ./warnings { Warning, find_warnings, is_justified, needs_no_warning }

part hidden

pub data Entry<Outcome: Owned> { pattern: Pattern, outcome: Outcome }

// Patterns, each with an outcome of the user's own type.
//
//     example.com     matches just that name, and with `covers_www`, www.example.com too
//     *.example.com   matches every name under it, at any depth
//     !example.com    matches that name and every name under it
//     10.0.0.1        matches just that address
//     10.0.0.0/8      matches every address in that network
//     *               matches every name and every address
//
// Any of them may end with a port or a range, such as :443 or :8000-8099.
pub type PatternTable<Outcome: Owned> {
  pub readonly entries: List<Entry<Outcome>>,
  pub readonly covers_www: Bool,
  names: RuleMap<PortMap>,
  networks: NetworkMap<PortMap>,
}
  claim every i, a in @entries {
    every j, b in @entries { i == j or not conflicts(a.pattern, b.pattern) }
  }

  // The maps have a slot for each entry, and no others.
  claim every i, entry in @entries {
    find_ports(@names, @networks, entry.pattern) is some(ports)
      and ports.holds(Slot { ports: entry.pattern.ports, position: i })
  }
  claim every kind: Kind {
    every domain: Text {
      every slot: Slot {
        if @names.get(kind, domain) is some(ports) and ports.holds(slot) {
          slot.position < @entries.size
            and has_rule(@entries[slot.position].pattern, kind, domain)
            and @entries[slot.position].pattern.ports == slot.ports
        }
      }
    }
  }
  claim every network: Net {
    every slot: Slot {
      if @networks.values.get(network) is some(ports) and ports.holds(slot) {
        slot.position < @entries.size
          and @entries[slot.position].pattern.hosts == :network(network)
          and @entries[slot.position].pattern.ports == slot.ports
      }
    }
  }

// With `covers_www`, each exact name pattern also matches its name with the one label "www" in
// front.
pub fn PatternTable.new(covers_www: Bool = false) -> PatternTable<Outcome> {
  claim result.entries.is_empty() and result.covers_www == covers_www

  PatternTable { entries: [], covers_www, names: RuleMap.new(), networks: NetworkMap.new() }
}

// Refuses a pattern that the table has in any spelling, or whose range partly overlaps another for
// the same host part, since the order of the two could then decide the outcome.
pub fn PatternTable.add(edit self, pattern: Str, take outcome: Outcome) fails PatternError {
  claim @covers_www == old @covers_www
  claim if fails { identical(self, old self) }
  claim if Pattern.parse(pattern) returns parsed {
    fails == (old @entries).any(entry => conflicts(entry.pattern, parsed))
  }

  claim if Pattern.parse(pattern) returns parsed and fails error {
    any entry in old @entries {
      conflicts(entry.pattern, parsed)
        and error.problem
          == if entry.pattern == parsed { :duplicate } else { :overlap(entry.pattern) }
    }
  }

  claim if succeeds {
    identical(
      @entries,
      old @entries + [Entry { pattern: Pattern.parse(pattern), outcome: old outcome }],
    )
  }

  parsed = Pattern.parse(pattern)
  if @find_conflict(parsed) is some(at) {
    other = @entries[at].pattern
    fail PatternError {
      pattern,
      problem: if other == parsed { :duplicate } else { :overlap(other) },
    }
  }

  @insert(parsed, outcome)
}

// Finds the first entry that can't be in a table beside this pattern.
fn PatternTable.find_conflict(self, pattern: Pattern) -> Size? {
  claim match result {
    some(at) => at < @entries.size and conflicts(@entries[at].pattern, pattern)
    none => every entry in @entries { not conflicts(entry.pattern, pattern) }
  }

  find_ports(@names, @networks, pattern)?.find_clash(pattern.ports)?.position
}

fn PatternTable.insert(edit self, take pattern: Pattern, take outcome: Outcome) {
  proved require every entry in @entries { not conflicts(entry.pattern, pattern) }

  claim @covers_www == old @covers_www
  claim identical(@entries, old @entries + [Entry { pattern: old pattern, outcome: old outcome }])

  slot = Slot { ports: pattern.ports, position: @entries.size }
  match pattern.hosts {
    :names(rule) => @names.get_or_insert(rule, PortMap.new()).add(slot)
    :network(network) => @networks.get_or_insert(network, PortMap.new()).add(slot)
  }

  @entries.push(Entry { pattern, outcome })
}

// Finds the slots of the patterns that have the same host part as this one.
fn find_ports(
  names: RuleMap<PortMap>,
  networks: NetworkMap<PortMap>,
  pattern: Pattern,
) -> read PortMap? {
  from names, networks

  match pattern.hosts {
    :names(rule) => names.get(rule.kind, rule.domain)
    :network(network) => networks.values.get(network)
  }
}

// Returns the entry whose pattern matches a destination most closely, or none if no pattern
// matches. The host part decides first, and then the narrowest range of ports.
pub fn PatternTable.lookup(self, destination: Destination) -> read Entry<Outcome>? {
  from self
  spec target = destination.target
  spec port = destination.port

  claim (result is none)
    == every entry in @entries { not matches(entry.pattern, target, port, @covers_www) }
  claim if result is some(chosen) {
    any at, entry in @entries { identical(entry, chosen) and @is_closest(at, target, port) }
  }

  found = match destination.target {
    :name(host) => @find_name(host, destination.port)
    :address(address) => @find_address(address, destination.port)
  }

  @entries[try found]
}

// Looks up a host as a destination with no port, which no pattern with ports matches.
pub fn PatternTable.closest(self, host: Host) -> read Entry<Outcome>? {
  from self

  claim (result is none)
    == every entry in @entries { not matches(entry.pattern, :name(host), none, @covers_www) }
  claim if result is some(chosen) {
    any at, entry in @entries {
      identical(entry, chosen) and @is_closest(at, :name(host), none)
    }
  }

  @entries[try @find_name(host, none)]
}

// An exact pattern wins, then the longest exception, and then the longest wildcard.
fn PatternTable.find_name(self, host: Host, port: Port?) -> Size? {
  claim match result {
    some(at) => @is_closest(at, :name(host), port)
    none => every entry in @entries { not matches(entry.pattern, :name(host), port, @covers_www) }
  }

  if @find_rule(:exact, host.text, port) is some(i) { return i }

  // A site's pattern comes after those that are written for its www name, and before all the rest.
  if @covers_www and host.text.strip_prefix("www.") is some(site) {
    if @find_rule(:exception, host.text, port) is some(i) { return i }
    if @find_rule(:exact, site, port) is some(i) { return i }
  }

  // The first wildcard that's found is the longest, but an exception further up still beats it.
  var rest: Str = host.text, wildcard: Size? = none
  while rest != "" {
    decreases rest.size
    invariant is_within(host.text, rest)
    invariant every entry in @entries {
      if matches(entry.pattern, :name(host), port, @covers_www)
          and entry.pattern.hosts is :names(rule) {
        if rule.kind == :exception { rule.domain.size <= rest.size }
      }
    }

    invariant if wildcard is some(i) {
      i < @entries.size
        and matches(@entries[i].pattern, :name(host), port, @covers_www)
        and @entries[i].pattern.hosts is :names(rule)
        and rule.kind == :wildcard
    }

    invariant every at, entry in @entries {
      if matches(entry.pattern, :name(host), port, @covers_www)
          and entry.pattern.hosts is :names(rule)
          and rule.kind == :wildcard {
        match wildcard {
          some(i) => at == i or is_closer(@entries[i].pattern, entry.pattern)
          none => rule.domain.size < rest.size
        }
      }
    }

    proof parent_skips_nothing(host.text, rest)
    if @find_rule(:exception, rest, port) is some(i) { return i }
    rest = parent(rest)
    if wildcard is none { wildcard = @find_rule(:wildcard, rest, port) }
  }

  wildcard
}

// The smallest network wins, and "*" comes last.
fn PatternTable.find_address(self, address: Addr, port: Port?) -> Size? {
  claim match result {
    some(at) => @is_closest(at, :address(address), port)
    none => every entry in @entries {
      not matches(entry.pattern, :address(address), port, @covers_www)
    }
  }

  for length in reverse 0..bit_count(address) + 1 {
    if @networks.around(address, length)?.narrowest(port) is some(slot) { return slot.position }
  }

  @find_rule(:wildcard, "", port)
}

fn PatternTable.find_rule(self, kind: Kind, domain: Str, port: Port?) -> Size? {
  @names.get(kind, domain)?.narrowest(port)?.position
}

// Returns a warning for each pattern that spans many owners, in the table's order. It does so even
// if closer patterns cover all but one of them. Each call reads the whole suffix list.
pub fn PatternTable.warnings(self, suffixes: SuffixList) -> List<Warning> {
  claim result.map(warning => warning.pattern) == @entries
    .map(entry => entry.pattern)
    .filter(pattern => not needs_no_warning(pattern, suffixes, @covers_www))
  claim every warning in result { is_justified(warning, suffixes, @covers_www) }

  find_warnings(@entries.map(entry => entry.pattern), suffixes, @covers_www)
}

// Whether the pattern at this position matches, and is closer than every other that does.
pub spec fn PatternTable.is_closest(self, at: Int, target: Target, port: Port?) -> Bool {
  0 <= at < @entries.size
    and matches(@entries[at].pattern, target, port, @covers_www)
    and every i, entry in @entries {
      if i != at and matches(entry.pattern, target, port, @covers_www) {
        is_closer(@entries[at].pattern, entry.pattern)
      }
    }
}
