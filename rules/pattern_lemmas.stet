// Proofs about how a pattern is read.

part of patterns

// An address, a colon and a port are read as just that address and that port, or are refused.
pub proof fn pattern_keeps_its_port(front: Str, digits: Str, text: Str, address: Addr, port: Port) {
  require parse_address(front) == address and spells_number(digits, port)
  require text == front + ":" + digits

  claim if Pattern.parse(text) returns pattern {
    pattern.ports == PortRange { first: port, last: port }
      and pattern.hosts is :network(network)
      and network.first == address.unmapped()
      and is_one_address(network)
  }

  prove text.cut_last(':').0 == front and text.cut_last(':').1 == digits
  prove not front.has('/')
  prove front.cut('/').0 == front and front.cut('/').1 is none
  prove parse_range(digits) == PortRange { first: port, last: port }

  if is_bare_ipv6(front) {
    // Without brackets, it's refused.
    prove pattern_needs_brackets(text)
  } else {
    prove cut_port(text).0 == front and cut_port(text).1 == digits
    prove if parse_network(address, none) returns network { is_one_address(network) }
  }
}

// An IPv4 address ends in a number, which no name does.
proof fn no_rule_is_an_address(spelling: Str) {
  claim if not spelling.has(':') and Rule.parse(spelling) returns _ {
    parse_address(spelling) is none
  }

  bare = trim_final_dot(spelling)
  if not spelling.has(':') and addr.parse(bare) is not none {
    prove not bare.has(':')
    prove bare.size > 0 and every byte in bare.bytes { byte is '0'..='9' | '.' }
    prove spelling[0] == bare[0]
    prove bare.is_ascii() and bare.lower_ascii() == bare
    prove if Host.parse(spelling) returns host { host.text == bare }
    prove not (Host.parse(spelling) returns _)
  }
}
