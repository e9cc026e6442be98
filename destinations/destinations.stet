// Gives each place that a proxy can be sent to one spelling.

must only panic explicitly

import addr { Addr }
import ../names/hosts { Host, HostError }
import ./addresses { address_text, parse_address }
import ./ports { Port, cut_port, parse_port }

pub type Target = name(Host) | address(Addr)

pub Target is Shown {
  fn text(self) -> Text {
    match self {
      :name(host) => host.text
      :address(address) => address_text(address)
    }
  }
}

// A name or an address in its normal form, and any port.
pub type Destination { pub readonly target: Target, pub readonly port: Port? }
  // No IPv4 address is left in its IPv6 form, where the rules for IPv4 would miss it.
  claim if @target is :address(address) { address.unmapped() == address }

pub Destination is Equal

pub Destination is Shown {
  fn text(self) -> Text {
    if @port is some(port) { "{@target}:{port}" } else { "{@target}" }
  }
}

pub type DestinationError = bad_name(HostError) | bad_address | bad_port

pub DestinationError is Shown {
  fn text(self) -> Text {
    match self {
      :bad_name(error) => "{error}"
      :bad_address =>
        "an address is four decimal numbers without leading zeros, or IPv6 without a zone"
      :bad_port => "a port is a number from 1 to 65535, without leading zeros"
    }
  }
}

// Accepts a name or an IP address, with an optional port.
pub fn Destination.parse(spelling: Str) -> Destination fails DestinationError {
  (front, back) = cut_port(spelling)
  target = parse_target(front)
  digits = back else return Destination { target, port: none }
  Destination { target, port: parse_port(digits) else fail :bad_port }
}

fn parse_target(spelling: Str) -> Target fails DestinationError {
  if parse_address(spelling) is some(address) { return :address(address.unmapped()) }
  if spelling.has(':') { fail :bad_address }
  :name(Host.parse(spelling) catch e {
    fail if e == :ip_address { :bad_address } else { :bad_name(e) }
  })
}
