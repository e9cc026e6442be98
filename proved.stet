// Laws that span several calls. This file is only here for its proofs, and users can't import it.
import ./names/domains { is_within, parent }
import ./names/hosts { Host }
import ./rules/patterns { PatternTable, matches }
import ./rules/suffixes { SuffixList }

// Whoever registers a name under a shared suffix shares an owner with no host outside that name.
pub proof fn neighbors_are_strangers(
  list: SuffixList,
  registered: Text,
  inside: Host,
  outside: Host,
) {
  require list.is_shared(parent(registered)) and parent(registered) != ""
  require is_within(inside.text, registered) and not is_within(outside.text, registered)

  claim not list.same_owner(inside, outside) and not list.same_owner(outside, inside)
}

// If a pattern gets no warning, any two hosts that it matches share an owner.
pub proof fn no_warning_means_one_owner(
  patterns: PatternTable<Int>,
  list: SuffixList,
  at: Size,
  a: Host,
  b: Host,
) {
  require at < patterns.entries.size
  require matches(patterns.entries[at].pattern, a) and matches(patterns.entries[at].pattern, b)

  claim if patterns.warnings(list).all(warning => warning.pattern != patterns.entries[at].pattern) {
    a == b or list.same_owner(a, b)
  }
}

// A generic function's claims are only proved if something calls it.
pub fn closest_outcome(patterns: PatternTable<Int>, host: Host) -> Int? {
  patterns.closest(host)?.outcome
}
