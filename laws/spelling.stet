// Letter case and a trailing dot never change how a host or a rule is read.

import ../names/hosts { Host }
import ../names/idna { ends_with_dot, is_dot }
import ../rules/rules { Rule, mark_size }

// Two spellings that differ only in letter case and a trailing dot are one host, or are both
// refused. Every answer is worked out from the Host, so none can depend on the spelling.
pub proof fn spelling_is_ignored(plain: Str, other: Str) {
  require plain.is_ascii() and other.is_ascii() and not plain.ends_with(".")
  require other.lower_ascii() == plain.lower_ascii()
    or other.lower_ascii() == plain.lower_ascii() + "."

  claim if Host.parse(plain) returns host { Host.parse(other) == host }
  claim if Host.parse(other) returns host { Host.parse(plain) == host }
}

// The same holds for a rule. A suffix list and a pattern both keep just the Rule of a name.
pub proof fn rule_spelling_is_ignored(plain: Str, other: Str) {
  require plain.is_ascii() and other.is_ascii() and not plain.ends_with(".")
  require other.lower_ascii() == plain.lower_ascii()
    or other.lower_ascii() == plain.lower_ascii() + "."

  claim if Rule.parse(plain) returns rule { Rule.parse(other) == rule }
  claim if Rule.parse(other) returns rule { Rule.parse(plain) == rule }

  // Both have the same mark, and what follows it is two spellings of one name.
  if plain != "*" {
    prove other != "*" and other != "*."
    size = mark_size(plain)
    prove mark_size(other) == size
    prove other[..size] == plain[..size]
    prove plain[size..].lower_ascii() == plain.lower_ascii()[size..]
    spelling_is_ignored(plain[size..], other[size..])
  }
}

// A trailing dot of any kind makes no difference to a name, even to one that isn't ASCII.
pub proof fn trailing_dot_is_ignored(plain: Str, dot: Str, dotted: Str) {
  require is_dot(dot) and dotted == plain + dot and not ends_with_dot(plain)

  claim if Host.parse(plain) returns host { Host.parse(dotted) == host }
  claim if Host.parse(dotted) returns host { Host.parse(plain) == host }
}

// Nor does it to a rule.
pub proof fn rule_trailing_dot_is_ignored(plain: Str, dot: Str, dotted: Str) {
  require is_dot(dot) and dotted == plain + dot and not ends_with_dot(plain)

  claim if Rule.parse(plain) returns rule { Rule.parse(dotted) == rule }
  claim if Rule.parse(dotted) returns rule { Rule.parse(plain) == rule }

  if plain != "*" {
    // Neither is the lone star, which has no name to read.
    prove not (plain.starts_with("*") and is_dot(plain[1..]))
    prove dotted != "*" and not (dotted.starts_with("*") and is_dot(dotted[1..]))

    size = mark_size(plain)
    prove mark_size(dotted) == size
    prove dotted[size..] == plain[size..] + dot
    prove not ends_with_dot(plain[size..])
    trailing_dot_is_ignored(plain[size..], dot, dotted[size..])
  }
}
