// No warning is missing, and none about names is a false alarm.

import addr { Addr, Net, shares_prefix }
import ../destinations/ports { Port, allows }
import ../names/domains { is_within, is_www_name, parent }
import ../names/hosts { Host }
import ../rules/matching { matches }
import ../rules/suffixes { SuffixList }
import ../rules/tables { PatternTable }
import ../rules/warnings {
  Warning, has_nothing_shared, is_justified, local_networks, needs_no_warning,
}

// If a pattern gets no warning, any two hosts that it matches share an owner.
pub proof fn no_warning_means_one_owner(
  patterns: PatternTable<Int>,
  list: SuffixList,
  at: Size,
  a: Host,
  b: Host,
  ports: (Port?, Port?),
) {
  require at < patterns.entries.size
  require matches(patterns.entries[at].pattern, :name(a), ports.0, patterns.covers_www)
  require matches(patterns.entries[at].pattern, :name(b), ports.1, patterns.covers_www)

  claim if patterns.warnings(list).all(warning => warning.pattern != patterns.entries[at].pattern) {
    a == b or list.same_owner(a, b)
  }

  pattern = patterns.entries[at].pattern
  if needs_no_warning(pattern, list, patterns.covers_www)
      and pattern.hosts is :names(rule)
      and rule.kind != :exact {
    unshared_domain_has_one_owner(rule.domain, list, a)
    unshared_domain_has_one_owner(rule.domain, list, b)
  }
}

// No rule lies inside such a domain, so each of its hosts has the domain's owner.
proof fn unshared_domain_has_one_owner(domain: Text, list: SuffixList, host: Host) {
  require has_nothing_shared(domain, list) and is_within(host.text, domain)

  claim is_within(domain, list.suffix(host)) and list.suffix(host) != domain
  claim list.registrable(host) is some(name) and is_within(domain, name)
}

// If a pattern gets no warning, it matches just one address, or only ones that are local.
pub proof fn no_warning_means_local(
  patterns: PatternTable<Int>,
  list: SuffixList,
  at: Size,
  a: Addr,
  b: Addr,
  ports: (Port?, Port?),
) {
  require at < patterns.entries.size
  require matches(patterns.entries[at].pattern, :address(a), ports.0, patterns.covers_www)
  require matches(patterns.entries[at].pattern, :address(b), ports.1, patterns.covers_www)

  claim if patterns.warnings(list).all(warning => warning.pattern != patterns.entries[at].pattern) {
    a == b or any local in local_networks {
      shares_prefix(local.first, local.prefix_length, a)
        and shares_prefix(local.first, local.prefix_length, b)
    }
  }

  pattern = patterns.entries[at].pattern
  if needs_no_warning(pattern, list, patterns.covers_www) and pattern.hosts is :network(network) {
    if local_networks.first_where(local => local.contains_net(network)) is some(local) {
      // Both addresses are in the local network that has the pattern's.
      wider_network_has_address(local, network, a)
      wider_network_has_address(local, network, b)
    } else {
      // The network is one address.
      prove a == network.first and b == network.first
    }
  }
}

proof fn wider_network_has_address(outer: Net, inner: Net, address: Addr) {
  require outer.contains_net(inner) and inner.contains_exact(address)

  claim shares_prefix(outer.first, outer.prefix_length, address)
}

// No warning about a wildcard or an exception is a false alarm. Its pattern matches any two names
// that are one label under its shared domain, and they have no owner in common. If an exception is
// all that makes the domain shared, one of the two has to be that exception.
pub proof fn warning_means_many_owners(
  warning: Warning,
  list: SuffixList,
  a: Host,
  b: Host,
  port: Port?,
  covers_www: Bool,
) {
  require is_justified(warning, list, covers_www) and allows(warning.pattern.ports, port)
  require not covers_www or (warning.pattern.hosts is :names(rule) and rule.kind != :exact)
  require a != b
  require warning.shared_domain == parent(a.text) and warning.shared_domain == parent(b.text)
  require list.is_excepted(a.text) or not list.has_exception_under(parent(a.text))

  claim matches(warning.pattern, :name(a), port, covers_www)
    and matches(warning.pattern, :name(b), port, covers_www)
  claim not list.same_owner(a, b)
}

// Nor is one about an exact pattern. It matches a site and its www name, which have no owner in
// common.
pub proof fn exact_warning_means_two_owners(
  patterns: PatternTable<Int>,
  list: SuffixList,
  site: Host,
  www: Host,
) {
  require is_www_name(www.text, site.text)

  claim every warning in patterns.warnings(list) {
    if warning.pattern.hosts is :names(rule) and rule.kind == :exact and rule.domain == site.text {
      patterns.covers_www and not list.same_owner(site, www)
    }
  }
}
