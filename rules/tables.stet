// Picks the closest of some host patterns.

must only panic explicitly

import ../names/domains { is_within, parent, parent_skips_nothing }
import ../names/hosts { Host }
import ./patterns { PatternError }
import ./rules { Kind, Rule, RuleMap }
import ./suffixes { SuffixList }
import ./warnings { Warning, find_warnings, is_justified, is_narrow }

pub data Entry<Outcome: Owned> { pattern: Rule, outcome: Outcome }

// Host patterns, each with an outcome of the user's own type.
//
//     example.com     matches just that name
//     *.example.com   matches every name under it, at any depth
//     !example.com    matches that name and every name under it
//     *               matches every name
pub type PatternTable<Outcome: Owned> {
  pub readonly entries: List<Entry<Outcome>>,
  positions: RuleMap<Size>,
}
  claim every i, entry in @entries {
    @positions.get(entry.pattern.kind, entry.pattern.domain) == i
  }
  claim every kind: Kind {
    every domain: Text {
      if @positions.get(kind, domain) is some(i) {
        i < @entries.size
          and @entries[i].pattern.kind == kind
          and @entries[i].pattern.domain == domain
      }
    }
  }

pub fn PatternTable.new() -> PatternTable<Outcome> {
  claim result.entries.is_empty()

  PatternTable { entries: [], positions: RuleMap.new() }
}

// Refuses a pattern that the table has in any spelling, since the order of the two would then
// decide the outcome.
pub fn PatternTable.add(edit self, pattern: Str, take outcome: Outcome) fails PatternError {
  claim if fails { identical(self, old self) }
  claim if Rule.parse(pattern) returns rule {
    fails == (old @entries).any(entry => entry.pattern == rule)
  }

  claim if succeeds {
    identical(
      @entries,
      old @entries + [Entry { pattern: Rule.parse(pattern), outcome: old outcome }],
    )
  }

  rule = Rule.parse(pattern) catch e { fail PatternError { pattern, problem: :bad_name(e) } }
  if @positions.has(rule.kind, rule.domain) { fail PatternError { pattern, problem: :duplicate } }
  @positions.put(rule, @entries.size)
  @entries.push(Entry { pattern: rule, outcome })
}

// Returns the entry whose pattern matches a host most closely, or none if no pattern matches. An
// exact pattern wins, then the longest exception, and then the longest wildcard.
pub fn PatternTable.closest(self, host: Host) -> read Entry<Outcome>? {
  from self

  claim (result is none) == every entry in @entries { not matches(entry.pattern, host) }
  claim if result is some(chosen) {
    matches(chosen.pattern, host)
      and (any entry in @entries { identical(entry, chosen) })
      and every entry in @entries {
        if matches(entry.pattern, host) {
          identical(entry, chosen) or is_closer(chosen.pattern, entry.pattern)
        }
      }
  }

  if @positions.get(:exact, host.text) is some(i) { return @entries[i] }

  // The first wildcard that's found is the longest, but an exception further up still beats it.
  var rest: Str = host.text, wildcard: Size? = none
  while rest != "" {
    decreases rest.size
    invariant every entry in @entries {
      if matches(entry.pattern, host) and entry.pattern.kind == :exception {
        entry.pattern.domain.size <= rest.size
      }
    }

    invariant if wildcard is some(i) {
      i < @entries.size
        and @entries[i].pattern.kind == :wildcard
        and matches(@entries[i].pattern, host)
    }

    invariant every at, entry in @entries {
      if matches(entry.pattern, host) and entry.pattern.kind == :wildcard {
        match wildcard {
          some(i) => at == i or is_closer(@entries[i].pattern, entry.pattern)
          none => entry.pattern.domain.size < rest.size
        }
      }
    }

    proof parent_skips_nothing(host.text, rest)
    if @positions.get(:exception, rest) is some(i) { return @entries[i] }
    rest = parent(rest)
    if wildcard is none { wildcard = @positions.get(:wildcard, rest) }
  }

  @entries[try wildcard]
}

// Returns a warning for each pattern that spans many owners, in the table's order. It does so even
// if closer patterns cover all but one of them. Each call reads the whole suffix list.
pub fn PatternTable.warnings(self, suffixes: SuffixList) -> List<Warning> {
  claim result.map(warning => warning.pattern)
    == @entries.map(entry => entry.pattern).filter(pattern => not is_narrow(pattern, suffixes))
  claim every warning in result { is_justified(warning, suffixes) }

  find_warnings(@entries.map(entry => entry.pattern), suffixes)
}

pub spec fn matches(pattern: Rule, host: Host) -> Bool {
  match pattern.kind {
    :exact => host.text == pattern.domain
    :wildcard => is_within(host.text, pattern.domain) and host.text != pattern.domain
    :exception => is_within(host.text, pattern.domain)
  }
}

// Compares two patterns that match one host: first by kind, and then by length.
pub spec fn is_closer(a: Rule, b: Rule) -> Bool {
  if a.kind == b.kind {
    a.domain.size > b.domain.size
  } else {
    a.kind == :exact or b.kind == :wildcard
  }
}
