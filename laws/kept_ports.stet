// An address, a colon and a port are read as just that address and that port, or are refused.

import addr { Addr }
import ../destinations/addresses { parse_address }
import ../destinations/brackets { is_bare_ipv6, pattern_needs_brackets }
import ../destinations/destinations { Destination }
import ../destinations/networks { is_one_address }
import ../destinations/ports { Port, PortRange, cut_port, parse_range, spells_number }
import ../rules/patterns { Pattern, parse_network }

pub proof fn destination_keeps_its_port(
  front: Str,
  digits: Str,
  text: Str,
  address: Addr,
  port: Port,
) {
  require parse_address(front) == address and spells_number(digits, port)
  require text == front + ":" + digits

  claim if Destination.parse(text) returns destination {
    destination.target == :address(address.unmapped()) and destination.port == port
  }
}

pub proof fn pattern_keeps_its_port(front: Str, digits: Str, text: Str, address: Addr, port: Port) {
  require parse_address(front) == address and spells_number(digits, port)
  require text == front + ":" + digits

  claim if Pattern.parse(text) returns pattern {
    pattern.ports == PortRange { first: port, last: port }
      and pattern.hosts is :network(network)
      and network.first == address.unmapped()
      and is_one_address(network)
  }

  prove text.cut_last(':').0 == front and text.cut_last(':').1 == digits
  prove not front.has('/')
  prove front.cut('/').0 == front and front.cut('/').1 is none
  prove parse_range(digits) == PortRange { first: port, last: port }

  if is_bare_ipv6(front) {
    // Without brackets, it's refused.
    prove pattern_needs_brackets(text)
  } else {
    prove cut_port(text).0 == front and cut_port(text).1 == digits
    prove if parse_network(address, none) returns network { is_one_address(network) }
  }
}
