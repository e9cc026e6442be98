// Reads and prints IP addresses.

must only panic explicitly

import addr { Addr }
import ../names/idna { trim_final_dot }

// Reads IPv4 with or without a trailing dot, or IPv6 with or without brackets. An IPv4-mapped
// address is returned as it's written, in its IPv6 form.
pub fn parse_address(spelling: Str) -> Addr? {
  if not spelling.has(':') { return addr.parse(trim_final_dot(spelling)) }
  inside = spelling.strip_prefix("[") else return addr.parse(spelling)
  addr.parse(try inside.strip_suffix("]"))
}

// IPv6 always gets brackets, so that a port can follow it.
pub fn address_text(address: Addr) -> Text {
  match address {
    :v4(_) => "{address}"
    :v6(_, _) => "[{address}]"
  }
}
