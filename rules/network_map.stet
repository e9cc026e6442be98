// A value for each of some networks.

must only panic explicitly

import addr { Addr, Net }
import ../destinations/networks { bit_count, network_around }

// Most tables use just a few prefix lengths, so a search skips the others without hashing.
pub type NetworkMap<V: Owned> { pub readonly values: Map<Net, V>, has_length: [Bool; 129] }
  claim every network, _ in @values { @has_length[network.prefix_length] }

pub fn NetworkMap.new() -> NetworkMap<V> {
  claim result.values.is_empty()

  NetworkMap { values: Map(), has_length: [false; 129] }
}

// Returns the value for the network of this prefix length that an address is in.
pub fn NetworkMap.around(self, address: Addr, length: Int) -> read V? {
  from self
  proved require 0 <= length <= bit_count(address)

  claim identical(result, @values.get(network_around(address, length)))

  if not @has_length[length] { return none }
  @values.get(network_around(address, length))
}

pub fn NetworkMap.get_or_insert(edit self, network: Net, take value: V) -> edit V {
  @has_length[network.prefix_length] = true
  @values.get_or_insert(network, value)
}
