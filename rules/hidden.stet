// A wildcard that an exception leaves nothing to match.

must only panic explicitly

import ../destinations/ports { covers }
import ../names/domains { is_within }
import ./patterns { Pattern }

// The exception matches every destination that the wildcard does, port included, and beats it.
pub data HiddenWildcard { wildcard: Pattern, exception: Pattern }

pub HiddenWildcard is Shown {
  fn text(self) -> Text {
    "{@wildcard} has no effect, since {@exception} matches all that it does"
  }
}

// proved.stet shows that this is so exactly when the exception matches all that the wildcard does.
pub spec fn hides(exception: Pattern, wildcard: Pattern) -> Bool {
  (:names(outer), :names(inner)) = (exception.hosts, wildcard.hosts) else return false
  outer.kind == :exception
    and inner.kind == :wildcard
    and is_within(inner.domain, outer.domain)
    and covers(exception.ports, wildcard.ports)
}
