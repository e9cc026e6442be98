// Gives each place that a proxy can be sent to one spelling.

must only panic explicitly

import addr { Addr }
import ../names/hosts { Host, HostError }
import ./addresses { address_text, parse_address }
import ./brackets { destination_needs_brackets }
import ./ports { Port, cut_port, parse_port }

pub type Target = name(Host) | address(Addr)

pub Target is Shown {
  fn text(self) -> Text {
    match self {
      :name(host) => host.text
      :address(address) => address_text(address)
    }
  }
}

// A name or an address in its normal form, and any port.
pub type Destination { pub readonly target: Target, pub readonly port: Port? }
  // No IPv4 address is left in its IPv6 form, where the rules for IPv4 would miss it.
  claim if @target is :address(address) { address.unmapped() == address }

  // An address says which machine is meant. One of all zeros leaves that to the system.
  claim match @target {
    :address(:v4(bits)) => bits > 0
    :address(:v6(high, low)) => high > 0 or low > 0
    :name(_) => true
  }

pub Destination is Equal

pub Destination is Shown {
  fn text(self) -> Text {
    if @port is some(port) { "{@target}:{port}" } else { "{@target}" }
  }
}

pub type DestinationError =
  | bad_name(HostError)
  | bad_address
  | bad_port
  | unknown_scheme
  | user_in_url
  | missing_brackets
  | port_needs_brackets
  | unspecified_address

pub DestinationError is Shown {
  fn text(self) -> Text {
    match self {
      :bad_name(error) => "{error}"
      :bad_address =>
        "an address is four decimal numbers without leading zeros, or IPv6 without a zone"
      :bad_port => "a port is a number from 1 to 65535, without leading zeros"
      :unknown_scheme => "a URL has to begin with http://, https://, ws:// or wss://"
      :user_in_url => "a URL can't have a user name or an @ in front of its host"
      :missing_brackets => "an IPv6 address in a URL needs brackets"
      :port_needs_brackets =>
        "IPv6 that could end in a port needs brackets, as in [::1]:80 or [::1:80]"
      :unspecified_address =>
        "0.0.0.0 and :: can't be destinations, since connecting to them reaches loopback"
    }
  }
}

table Scheme | default_port: Port {
  http       | 80
  https      | 443
  ws         | 80
  wss        | 443
}

// A URL's authority is its host and port, which end at the first of these.
const authority_ends = ascii_set("/?#")

// Accepts a name or an IP address, with an optional port, or a URL. A URL always gives a port.
pub fn Destination.parse(spelling: Str) -> Destination fails DestinationError {
  claim if not spelling.has('/') {
    succeeds == (parse_authority(spelling) succeeds)
      and if succeeds { result == parse_authority(spelling) }
  }

  (front, back) = spelling.cut(':')
  rest = back?.strip_prefix("//") else return parse_authority(spelling)
  parse_url(Scheme.from_name(front.lower_ascii()) else fail :unknown_scheme, rest)
}

// Reads what follows "://". Programs disagree on which host a URL names if its authority has an @,
// a \, a % or whitespace. Those are all refused, since no name, address or port can have one.
fn parse_url(scheme: Scheme, rest: Str) -> Destination fails DestinationError {
  authority = rest[..rest.find_in(authority_ends) else rest.size]
  if authority.has('@') { fail :user_in_url }
  written = parse_authority(authority) catch :port_needs_brackets { fail :missing_brackets }
  if written.port is not none { return written }
  if authority.has(':') and not authority.starts_with("[") { fail :missing_brackets }
  Destination { ..written, port: scheme.default_port }
}

pub fn parse_authority(spelling: Str) -> Destination fails DestinationError {
  if destination_needs_brackets(spelling) { fail :port_needs_brackets }
  (front, back) = cut_port(spelling)
  target = parse_target(front)
  digits = back else return Destination { target, port: none }
  Destination { target, port: parse_port(digits) else fail :bad_port }
}

pub fn parse_target(spelling: Str) -> Target fails DestinationError {
  if parse_address(spelling)?.unmapped() is some(address) {
    if address is :v4(0) | :v6(0, 0) { fail :unspecified_address }
    return :address(address)
  }

  if spelling.has(':') { fail :bad_address }
  :name(Host.parse(spelling) catch e {
    fail if e == :ip_address { :bad_address } else { :bad_name(e) }
  })
}

// Whether text was meant as an address, be it a good one or not: it has a colon, or it ends in a
// number, as 127.1 does.
pub fn resembles_address(spelling: Str) -> Bool {
  claim if parse_address(spelling) is none { result == (parse_target(spelling) fails :bad_address) }

  if spelling.has(':') { return true }
  _ = Host.parse(spelling) catch e { return e == :ip_address }
  false
}
