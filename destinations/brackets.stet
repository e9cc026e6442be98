// Finds IPv6 that needs brackets to settle what was meant: ::1:80 could be [::1]:80 or [::1:80].
//
// There are two tests, since text is only told to use brackets for an ending that it may have. A
// pattern may have a prefix length and a range of ports, and a destination may have neither. So
// ::1:80-90 needs brackets as a pattern, but as a destination it's just a bad address.

must only panic explicitly

import addr
import ./ports { parse_port, parse_range }

// Whether a port follows an IPv6 address that has no brackets.
pub fn destination_needs_brackets(spelling: Str) -> Bool {
  (front, back) = spelling.cut_last(':')
  back is some(digits) and is_bare_ipv6(front) and parse_port(digits) is not none
}

// Whether a port or a range follows an IPv6 address or network that has no brackets.
pub fn pattern_needs_brackets(spelling: Str) -> Bool {
  (front, back) = spelling.cut_last(':')
  range = back else return false
  _ = parse_range(range) catch _ { return false }
  is_bare_ipv6(front.cut('/').0)
}

pub fn is_bare_ipv6(spelling: Str) -> Bool {
  spelling.has(':') and addr.parse(spelling) is not none
}
