// Finds the wildcards that an exception leaves nothing to match. It's a part of tables.stet, since
// it searches the table's private maps.

part of tables

// The exception matches every destination that the wildcard does, port included, and beats it.
pub data HiddenWildcard { wildcard: Pattern, exception: Pattern }

pub HiddenWildcard is Shown {
  fn text(self) -> Text {
    "{@wildcard} has no effect, since {@exception} matches all that it does"
  }
}

// Returns each wildcard that a single exception hides, in the table's order, with the first such
// exception that was added.
pub fn PatternTable.hidden_wildcards(self) -> List<HiddenWildcard> {
  claim result.map(hidden => hidden.wildcard) == @entries
    .map(entry => entry.pattern)
    .filter(pattern => @entries.any(other => hides(other.pattern, pattern)))
  claim every hidden in result {
    any at, entry in @entries {
      entry.pattern == hidden.exception and @is_first_to_hide(at, hidden.wildcard)
    }
  }

  var found = List<HiddenWildcard>()
  for entry in @entries {
    if @find_hiding(entry.pattern) is some(at) {
      found.push(HiddenWildcard { wildcard: entry.pattern, exception: @entries[at].pattern })
    }
  }

  found
}

// If this is a wildcard, finds the first exception that's at or above its domain, and has its
// ports.
fn PatternTable.find_hiding(self, pattern: Pattern) -> Size? {
  claim match result {
    some(at) => @is_first_to_hide(at, pattern)
    none => every entry in @entries { not hides(entry.pattern, pattern) }
  }

  :names(rule) = pattern.hosts else return none
  if rule.kind != :wildcard { return none }

  var rest: Str = rule.domain, first: Size? = none
  while rest != "" {
    decreases rest.size
    invariant is_within(rule.domain, rest)
    invariant if first is some(at) { at < @entries.size and hides(@entries[at].pattern, pattern) }

    invariant every i, entry in @entries {
      if hides(entry.pattern, pattern) and entry.pattern.hosts is :names(outer) {
        outer.domain.size <= rest.size or (first is some(at) and at <= i)
      }
    }

    proof parent_skips_nothing(rule.domain, rest)
    if @names.get(:exception, rest)?.first_allowing_all(pattern.ports) is some(slot) {
      first = min(first else slot.position, slot.position)
    }

    rest = parent(rest)
  }

  first
}

// laws/hidden_wildcards.stet shows that this is so exactly when the exception matches all that the
// wildcard does.
pub spec fn hides(exception: Pattern, wildcard: Pattern) -> Bool {
  (:names(outer), :names(inner)) = (exception.hosts, wildcard.hosts) else return false
  outer.kind == :exception
    and inner.kind == :wildcard
    and is_within(inner.domain, outer.domain)
    and allows_all(exception.ports, wildcard.ports)
}

pub spec fn PatternTable.is_first_to_hide(self, at: Int, wildcard: Pattern) -> Bool {
  0 <= at < @entries.size
    and hides(@entries[at].pattern, wildcard)
    and every i in 0..at { not hides(@entries[i].pattern, wildcard) }
}
