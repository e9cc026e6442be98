// A wildcard that an exception leaves nothing to match.

must only panic explicitly

import ./patterns { Pattern }

// The exception matches every destination that the wildcard does, port included, and beats it.
pub data HiddenWildcard { wildcard: Pattern, exception: Pattern }

pub HiddenWildcard is Shown {
  fn text(self) -> Text {
    "{@wildcard} has no effect, since {@exception} matches all that it does"
  }
}
