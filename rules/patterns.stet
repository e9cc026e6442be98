// The notation of a pattern table, and what it means.

must only panic explicitly

import addr { Addr, Net }
import ../destinations/addresses { address_text, is_bare_ipv6, parse_address }
import ../destinations/destinations { DestinationError, Target, parse_target }
import ../destinations/networks {
  bit_count, is_normal, is_one_address, network_text, unmapped_network,
}
import ../destinations/ports {
  Port, PortRange, allows, clashes, cut_port, is_narrower, parse_decimal, parse_port, spells_number,
}
import ../names/domains { is_within, is_www_name }
import ../names/hosts { Host, HostError }
import ../names/idna { trim_final_dot }
import ./rules { Kind, Rule }

// A lone address is a network of that one address. The rule "*" matches addresses as well as names.
pub type HostPart = names(Rule) | network(Net)

pub HostPart is Shown {
  fn text(self) -> Text {
    match self {
      :names(rule) => "{rule}"
      :network(network) => network_text(network)
    }
  }
}

// A pattern in its normal form. Without `ports`, it matches any port, or none.
pub type Pattern { pub readonly hosts: HostPart, pub readonly ports: PortRange? }
  claim if @hosts is :network(network) { is_normal(network) }

  // What was meant for addresses is never kept as a name, which would match none of them.
  claim if @hosts is :names(rule) { not spells_addresses(rule.domain) }

pub Pattern is Equal

pub Pattern is Shown {
  fn text(self) -> Text {
    if @ports is some(ports) { "{@hosts}:{ports}" } else { "{@hosts}" }
  }
}

pub data PatternError { pattern: Text, problem: PatternProblem }

pub type PatternProblem =
  | bad_name(HostError)
  | duplicate
  | url
  | bad_port
  | port_needs_brackets
  | backward_range
  | bad_prefix_length
  | bits_after_prefix
  | address_range
  | bad_address
  | overlap(Pattern)

pub PatternError is Shown {
  fn text(self) -> Text {
    reason = match @problem {
      :duplicate => return "the table already has the pattern {@pattern}"
      :overlap(other) => return "the pattern {@pattern} partly overlaps {other}"
      :bad_name(error) => "{error}"
      :url => "a pattern can't be a URL"
      :bad_port => "a port is a number from 1 to 65535, without leading zeros"
      :port_needs_brackets =>
        "IPv6 that could end in a port needs brackets, as in [::1]:80, [::1:80] or [fc00::]/7:80"
      :backward_range => "the range of ports goes backward"
      :bad_prefix_length =>
        "a prefix length is a number up to 32, or 128 for IPv6, without leading zeros"
      :bits_after_prefix => "the address has bits set after the prefix"
      :address_range => "for a range of addresses, write a network, such as 192.168.1.0/24"
      :bad_address => "{DestinationError.bad_address}"
    }

    "bad pattern {@pattern}: {reason}"
  }
}

// Reads a rule, an address or a network, and then any port or range of ports.
pub fn Pattern.parse(spelling: Str) -> Pattern fails PatternError {
  // Its name is read as a rule's is, so the laws on how a rule is spelled hold for patterns too.
  claim if succeeds and result.hosts is :names(rule) { rule == Rule.parse(cut_port(spelling).0) }
  claim if not spelling.has(':') and not spelling.has('/') and Rule.parse(spelling) returns rule {
    if spells_addresses(rule.domain) {
      fails error and error.problem == :address_range
    } else {
      succeeds and result.hosts == :names(rule) and result.ports is none
    }
  }

  proof no_rule_is_an_address(spelling)
  parse_parts(spelling) catch problem { fail PatternError { pattern: spelling, problem } }
}

fn parse_parts(spelling: Str) -> Pattern fails PatternProblem {
  if spelling.contains("://") { fail :url }
  if is_bare_ipv6_with_ports(spelling) { fail :port_needs_brackets }
  (front, back) = cut_port(spelling)
  hosts = parse_host_part(front)
  range = back else return Pattern { hosts, ports: none }
  Pattern { hosts, ports: parse_range(range) }
}

// Whether a port or a range follows an IPv6 address or network that has no brackets.
fn is_bare_ipv6_with_ports(spelling: Str) -> Bool {
  (front, back) = spelling.cut_last(':')
  range = back else return false
  _ = parse_range(range) catch _ { return false }
  is_bare_ipv6(front.cut('/').0)
}

fn parse_host_part(spelling: Str) -> HostPart fails PatternProblem {
  (front, back) = spelling.cut('/')
  if parse_address(front) is some(first) { return :network(parse_network(first, back)) }
  rule = Rule.parse(spelling) catch e { fail explain_bad_rule(spelling, e) }
  if is_address_range(rule.domain) { fail :address_range }
  :names(rule)
}

// Text that was meant for addresses isn't told that it's a bad name.
fn explain_bad_rule(spelling: Str, error: HostError) -> PatternProblem {
  // A range such as 10.0.x.1 ends in a number, so it was never read as a name.
  name = trim_final_dot(spelling).trim_prefix("*.").trim_prefix("!").lower_ascii()
  if error == :ip_address and is_address_range(name) and (name.has('-') or name.has('x')) {
    return :address_range
  }

  // Only a name can follow a mark.
  if spelling.get(0) is some('*' | '!') { return :bad_name(error) }
  _ = parse_target(spelling.cut('/').0) catch e {
    if e == :bad_address { return :bad_address }
  }

  :bad_name(error)
}

// 192.168.1.10-20 and 10.x.x.x are valid names, but as patterns they'd match no address.
fn is_address_range(name: Str) -> Bool {
  claim result == spells_addresses(name)

  name.get(0) is some('0'..='9')
    and name.bytes.all(byte => byte is '0'..='9' | '-' | 'x' | '.')
    and name.split('.').count() == 4
}

fn parse_network(first: Addr, prefix_length: Str?) -> Net fails PatternProblem {
  claim if succeeds { is_normal(result) and result.first == first.unmapped() }

  length = match prefix_length {
    some(digits) => parse_decimal(digits) else fail :bad_prefix_length
    none => bit_count(first)
  }

  written = Net.new(first, length) else fail :bad_prefix_length
  if written.first != first { fail :bits_after_prefix }
  unmapped_network(written)
}

fn parse_range(spelling: Str) -> PortRange fails PatternProblem {
  spec ends = spelling.cut('-')

  claim every range: PortRange {
    (succeeds and result == range)
      == (spells_number(ends.0, range.first) and spells_number(ends.1 else ends.0, range.last))
  }

  (front, back) = spelling.cut('-')
  first = parse_port(front) else fail :bad_port
  last = parse_port(back else front) else fail :bad_port
  if first > last { fail :backward_range }
  PortRange { first, last }
}

// An address, a colon and a port are read as just that address and that port, or are refused.
pub proof fn pattern_keeps_its_port(front: Str, digits: Str, text: Str, address: Addr, port: Port) {
  require parse_address(front) == address and spells_number(digits, port)
  require text == front + ":" + digits

  claim if Pattern.parse(text) returns pattern {
    pattern.ports == PortRange { first: port, last: port }
      and pattern.hosts is :network(network)
      and network.first == address.unmapped()
      and is_one_address(network)
  }

  prove text.cut_last(':').0 == front and text.cut_last(':').1 == digits
  prove not front.has('/')
  prove front.cut('/').0 == front and front.cut('/').1 is none
  prove parse_range(digits) == PortRange { first: port, last: port }

  if is_bare_ipv6(front) {
    // Without brackets, it's refused.
    prove is_bare_ipv6_with_ports(text)
  } else {
    prove cut_port(text).0 == front and cut_port(text).1 == digits
    prove if parse_network(address, none) returns network { is_one_address(network) }
  }
}

// An IPv4 address ends in a number, which no name does.
proof fn no_rule_is_an_address(spelling: Str) {
  claim if not spelling.has(':') and Rule.parse(spelling) returns _ {
    parse_address(spelling) is none
  }

  bare = trim_final_dot(spelling)
  if not spelling.has(':') and addr.parse(bare) is not none {
    prove not bare.has(':')
    prove bare.size > 0 and every byte in bare.bytes { byte is '0'..='9' | '.' }
    prove spelling[0] == bare[0]
    prove bare.is_ascii() and bare.lower_ascii() == bare
    prove if Host.parse(spelling) returns host { host.text == bare }
    prove not (Host.parse(spelling) returns _)
  }
}

// Whether a name begins with a digit, and has four labels of just digits, hyphens and x.
pub spec fn spells_addresses(name: [u8]) -> Bool {
  name.first() is some('0'..='9')
    and name.parts('.').size == 4
    and every byte in name { byte is '0'..='9' | '-' | 'x' | '.' }
}

pub spec fn matches(pattern: Pattern, target: Target, port: Port?, covers_www: Bool) -> Bool {
  allows(pattern.ports, port) and match (pattern.hosts, target) {
    (:names(rule), :name(host)) => matches_name(rule, host, covers_www)
    (:names(rule), :address(_)) => rule.kind == :wildcard and rule.domain == ""
    (:network(network), :address(address)) => network.contains_exact(address)
    (:network(_), :name(_)) => false
  }
}

pub spec fn matches_name(rule: Rule, host: Host, covers_www: Bool) -> Bool {
  match rule.kind {
    :exact => host.text == rule.domain or (covers_www and is_www_name(host.text, rule.domain))
    :wildcard => is_within(host.text, rule.domain) and host.text != rule.domain
    :exception => is_within(host.text, rule.domain)
  }
}

// Compares two patterns that match one destination: first by host part, and then by ports.
pub spec fn is_closer(a: Pattern, b: Pattern) -> Bool {
  if a.hosts == b.hosts { return is_narrower(a.ports, b.ports) }
  match (a.hosts, b.hosts) {
    (:names(x), :names(y)) => is_closer_rule(x, y)
    (:network(x), :network(y)) => x.prefix_length > y.prefix_length
    (:network(_), :names(_)) => true
    (:names(_), :network(_)) => false
  }
}

// Compares two rules that match one host: first by kind, and then by length. But !www.a.com beats
// a.com, which is the only way for an exception to be longer than an exact rule that matches too.
spec fn is_closer_rule(a: Rule, b: Rule) -> Bool {
  if a.kind == b.kind { return a.domain.size > b.domain.size }
  match (a.kind, b.kind) {
    (:exact, :exception) => a.domain.size >= b.domain.size
    (:exception, :exact) => a.domain.size > b.domain.size
    else => b.kind == :wildcard
  }
}

// Whether two patterns can't be in one table.
pub spec fn conflicts(a: Pattern, b: Pattern) -> Bool {
  a.hosts == b.hosts and clashes(a.ports, b.ports)
}

pub spec fn has_rule(pattern: Pattern, kind: Kind, domain: Str) -> Bool {
  pattern.hosts is :names(rule) and rule.kind == kind and rule.domain == domain
}
