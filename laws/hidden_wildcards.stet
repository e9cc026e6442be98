// A wildcard is listed as hidden exactly when one exception matches all that it does.

import ../destinations/destinations { Destination, Target }
import ../destinations/ports { Port, allows }
import ../names/domains { parent }
import ../names/hosts { Host }
import ../rules/matching { has_rule, matches }
import ../rules/patterns { Pattern }
import ../rules/tables { PatternTable, hides }

// A wildcard that's listed as hidden never wins a lookup.
pub proof fn hidden_wildcard_never_wins(
  patterns: PatternTable<Int>,
  destination: Destination,
  host: Host,
) {
  claim every hidden in patterns.hidden_wildcards() {
    patterns.lookup(destination)?.pattern != hidden.wildcard
      and patterns.closest(host)?.pattern != hidden.wildcard
  }
}

// An exception that hides a wildcard matches every destination that the wildcard does.
pub proof fn hiding_leaves_nothing(
  exception: Pattern,
  wildcard: Pattern,
  target: Target,
  port: Port?,
  covers_www: Bool,
) {
  require hides(exception, wildcard) and matches(wildcard, target, port, covers_www)

  claim matches(exception, target, port, covers_www)
}

// No hidden wildcard is missed. If an exception matches even two of the names that are one label
// under a wildcard's domain, on all of the wildcard's ports, then it hides the wildcard.
pub proof fn no_hidden_wildcard_is_missed(
  exception: Pattern,
  wildcard: Pattern,
  a: Host,
  b: Host,
  covers_www: Bool,
) {
  require exception.hosts is :names(outer) and outer.kind == :exception
  require a != b and parent(a.text) == parent(b.text)
  require has_rule(wildcard, :wildcard, parent(a.text))
  require every port: Port? {
    if allows(wildcard.ports, port) {
      matches(exception, :name(a), port, covers_www)
        and matches(exception, :name(b), port, covers_www)
    }
  }

  claim hides(exception, wildcard)

  // The ends of the wildcard's range settle it, or having no port does.
  prove allows(exception.ports, wildcard.ports?.first)
    and allows(exception.ports, wildcard.ports?.last)
}
