// Networks of IP addresses, such as 10.0.0.0/8.

must only panic explicitly

import addr { Addr, Net, is_network_start, net_contains }
import ./addresses { address_text }

// The prefix length of a network that has just this address.
pub fn bit_count(address: Addr) -> Int {
  match address {
    :v4(_) => 32
    :v6(_, _) => 128
  }
}

pub fn is_one_address(network: Net) -> Bool { network.prefix_length == bit_count(network.first) }

pub fn network_text(network: Net) -> Text {
  first = address_text(network.first)
  if is_one_address(network) { first } else { "{first}/{network.prefix_length}" }
}

// Returns the network of this prefix length that an address is in.
pub fn network_around(address: Addr, length: Int) -> Net {
  proved require 0 <= length <= bit_count(address)

  claim never panics

  Net.new(address, length) else panic("the prefix fits the address")
}

// Turns a network of IPv4-mapped addresses into the IPv4 network, and leaves any other as it is.
pub fn unmapped_network(network: Net) -> Net {
  proved require is_network_start(network.first, network.prefix_length)

  claim is_normal_network(result)
  claim every address: Addr {
    net_contains(result, address) == net_contains(network, address)
  }

  first = network.first.unmapped()
  if first == network.first { network } else { network_around(first, network.prefix_length - 96) }
}

// A network in normal form has no bits set after its prefix, and isn't IPv4 in its IPv6 form.
pub spec fn is_normal_network(network: Net) -> Bool {
  is_network_start(network.first, network.prefix_length)
    and network.first.unmapped() == network.first
}
