// The patterns of a table, and how they're printed. matching.stet says what they mean.

must only panic explicitly

import addr { Addr, Net }
import ../destinations/addresses { parse_address }
import ../destinations/brackets { pattern_needs_brackets }
import ../destinations/destinations { resembles_address }
import ../destinations/networks { bit_count, is_normal_network, network_text, unmapped_network }
import ../destinations/ports { PortRange, cut_port, parse_decimal, parse_range }
import ../names/hosts { Host, HostError, normalize }
import ../names/idna { trim_final_dot }
import ./pattern_errors { PatternError, PatternProblem }
import ./rules { Rule, cut_mark }

part pattern_reader, pattern_lemmas

// A lone address is a network of that one address. The rule "*" matches addresses as well as names.
pub type HostPart = names(Rule) | network(Net)

pub HostPart is Shown {
  fn text(self) -> Text {
    match self {
      :names(rule) => "{rule}"
      :network(network) => network_text(network)
    }
  }
}

// A pattern in its normal form. Without `ports`, it matches any port, or none.
pub type Pattern { pub readonly hosts: HostPart, pub readonly ports: PortRange? }
  claim if @hosts is :network(network) { is_normal_network(network) }

  // What was meant for addresses is never kept as a name, which would match none of them.
  claim if @hosts is :names(rule) { not spells_addresses(rule.domain) }

pub Pattern is Equal

pub Pattern is Shown {
  fn text(self) -> Text {
    if @ports is some(ports) { "{@hosts}:{ports}" } else { "{@hosts}" }
  }
}

// Whether a name begins with a digit, and has four labels of just digits, hyphens and x.
pub spec fn spells_addresses(name: [u8]) -> Bool {
  name.first() is some('0'..='9')
    and name.parts('.').size == 4
    and every byte in name { byte is '0'..='9' | '-' | 'x' | '.' }
}
