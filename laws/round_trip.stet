// A destination's printed form reads back as that destination.

import addr { Addr }
import ../destinations/addresses { address_text, parse_address }
import ../destinations/destinations { Destination, DestinationError, parse_authority, parse_target }
import ../destinations/ports { cut_port }
import ../names/hosts { Host }
import ../names/idna { trim_final_dot }

// Nothing calls this. It makes the two calls so that a claim can be about both.
pub fn print_and_read_back(destination: Destination) -> Destination fails DestinationError {
  claim succeeds and result == destination

  text = destination.text()
  proof authority_reads_back(destination, destination.target.text(), text)
  Destination.parse(text)
}

proof fn authority_reads_back(destination: Destination, front: Str, text: Str) {
  require front == destination.target.text() and text == destination.text()

  claim parse_authority(text) == destination and not text.has('/')

  match destination.target {
    :name(host) => name_reads_back(host)
    :address(address) => address_reads_back(address, "{address}", front)
  }

  prove parse_target(front) == destination.target
  if destination.port is some(port) {
    digits = "{port}"
    prove text == front + ":" + digits
    prove text.find_last(':') == front.size
    prove cut_port(text).0 == front and cut_port(text).1 == digits
  }
}

proof fn name_reads_back(host: Host) {
  claim parse_target(host.text) == :name(host)
  claim not host.text.has(':') and not host.text.has('/')

  prove host.text.is_ascii() and not host.text.has(':')
  prove trim_final_dot(host.text) == host.text
  prove addr.parse(host.text) is none
}

proof fn address_reads_back(address: Addr, bare: Str, text: Str) {
  require bare == "{address}" and text == address_text(address)

  claim parse_address(text) == address
  claim not text.has('/')
  claim if text.has(':') {
    text.starts_with("[") and every i in 0..text.size - 1 { text[i] != ']' }
  }

  addr.text_round_trip(address)
  addr.address_characters(bare, address)
  if address is :v4(_) { prove not bare.ends_with(".") }
}
