// The notation of a pattern table, and what it means.

must only panic explicitly

import addr { Addr, Net }
import ../destinations/addresses { address_text, parse_address }
import ../destinations/networks { is_normal, network_text, unmapped_network, bit_count }
import ../destinations/ports { PortRange, cut_port, parse_decimal, parse_port }
import ../names/hosts { HostError }
import ./rules { Rule }

// A lone address is a network of that one address. The rule "*" matches addresses as well as names.
pub type HostPart = names(Rule) | network(Net)

pub HostPart is Shown {
  fn text(self) -> Text {
    match self {
      :names(rule) => "{rule}"
      :network(network) => network_text(network)
    }
  }
}

// A pattern in its normal form. Without `ports`, it matches any port, or none.
pub type Pattern { pub readonly hosts: HostPart, pub readonly ports: PortRange? }
  claim if @hosts is :network(network) { is_normal(network) }

pub Pattern is Equal

pub Pattern is Shown {
  fn text(self) -> Text {
    if @ports is some(ports) { "{@hosts}:{ports}" } else { "{@hosts}" }
  }
}

pub data PatternError { pattern: Text, problem: PatternProblem }

pub type PatternProblem =
  | bad_name(HostError)
  | duplicate
  | url
  | bad_port
  | backward_range
  | bad_prefix_length
  | bits_after_prefix
  | overlap(Pattern)

pub PatternError is Shown {
  fn text(self) -> Text {
    reason = match @problem {
      :duplicate => return "the table already has the pattern {@pattern}"
      :overlap(other) => return "the pattern {@pattern} partly overlaps {other}"
      :bad_name(error) => "{error}"
      :url => "a pattern can't be a URL"
      :bad_port => "a port is a number from 1 to 65535, without leading zeros"
      :backward_range => "the range of ports goes backward"
      :bad_prefix_length =>
        "a prefix length is a number up to 32, or 128 for IPv6, without leading zeros"
      :bits_after_prefix => "the address has bits set after the prefix"
    }

    "bad pattern {@pattern}: {reason}"
  }
}

// Reads a rule, an address or a network, and then any port or range of ports.
pub fn Pattern.parse(spelling: Str) -> Pattern fails PatternError {
  parse_parts(spelling) catch problem { fail PatternError { pattern: spelling, problem } }
}

fn parse_parts(spelling: Str) -> Pattern fails PatternProblem {
  if spelling.contains("://") { fail :url }
  (front, back) = cut_port(spelling)
  hosts = parse_host_part(front)
  range = back else return Pattern { hosts, ports: none }
  Pattern { hosts, ports: parse_range(range) }
}

fn parse_host_part(spelling: Str) -> HostPart fails PatternProblem {
  (front, back) = spelling.cut('/')
  if parse_address(front) is some(first) { return :network(parse_network(first, back)) }
  :names(Rule.parse(spelling) catch e { fail :bad_name(e) })
}

fn parse_network(first: Addr, prefix_length: Str?) -> Net fails PatternProblem {
  length = match prefix_length {
    some(digits) => parse_decimal(digits) else fail :bad_prefix_length
    none => bit_count(first)
  }

  written = Net.new(first, length) else fail :bad_prefix_length
  if written.first != first { fail :bits_after_prefix }
  unmapped_network(written)
}

fn parse_range(spelling: Str) -> PortRange fails PatternProblem {
  (front, back) = spelling.cut('-')
  first = parse_port(front) else fail :bad_port
  last = parse_port(back else front) else fail :bad_port
  if first > last { fail :backward_range }
  PortRange { first, last }
}
