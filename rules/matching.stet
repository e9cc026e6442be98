// What a pattern matches, and which of two is the closer. These definitions are only for claims,
// and share no code with the search in tables.stet that they check.

import ../destinations/destinations { Target }
import ../destinations/ports { Port, allows, clashes, is_narrower }
import ../names/domains { is_within, is_www_name }
import ../names/hosts { Host }
import ./patterns { Pattern }
import ./rules { Kind, Rule }

pub spec fn matches(pattern: Pattern, target: Target, port: Port?, covers_www: Bool) -> Bool {
  allows(pattern.ports, port) and match (pattern.hosts, target) {
    (:names(rule), :name(host)) => matches_name(rule, host, covers_www)
    (:names(rule), :address(_)) => rule.kind == :wildcard and rule.domain == ""
    (:network(network), :address(address)) => network.contains_exact(address)
    (:network(_), :name(_)) => false
  }
}

spec fn matches_name(rule: Rule, host: Host, covers_www: Bool) -> Bool {
  match rule.kind {
    :exact => host.text == rule.domain or (covers_www and is_www_name(host.text, rule.domain))
    :wildcard => is_within(host.text, rule.domain) and host.text != rule.domain
    :exception => is_within(host.text, rule.domain)
  }
}

// Compares two patterns that match one destination: first by host part, and then by ports.
pub spec fn is_closer(a: Pattern, b: Pattern) -> Bool {
  if a.hosts == b.hosts { return is_narrower(a.ports, b.ports) }
  match (a.hosts, b.hosts) {
    (:names(x), :names(y)) => is_closer_rule(x, y)
    (:network(x), :network(y)) => x.prefix_length > y.prefix_length
    (:network(_), :names(_)) => true
    (:names(_), :network(_)) => false
  }
}

// Compares two rules that match one host: first by kind, and then by length. But !www.a.com beats
// a.com, which is the only way for an exception to be longer than an exact rule that matches too.
spec fn is_closer_rule(a: Rule, b: Rule) -> Bool {
  if a.kind == b.kind { return a.domain.size > b.domain.size }
  match (a.kind, b.kind) {
    (:exact, :exception) => a.domain.size >= b.domain.size
    (:exception, :exact) => a.domain.size > b.domain.size
    else => b.kind == :wildcard
  }
}

// Whether two patterns can't be in one table.
pub spec fn conflicts(a: Pattern, b: Pattern) -> Bool {
  a.hosts == b.hosts and clashes(a.ports, b.ports)
}

pub spec fn has_rule(pattern: Pattern, kind: Kind, domain: Str) -> Bool {
  pattern.hosts is :names(rule) and rule.kind == kind and rule.domain == domain
}
