// Finds the patterns that match the names or addresses of many owners.

must only panic explicitly

import addr { Net }
import ../destinations/networks { is_one_address }
import ../names/domains { is_within, is_www_name, parent, parent_skips_nothing }
import ./patterns { Pattern }
import ./suffixes { SuffixList }

// `shared_domain` is a domain under which unrelated owners have names. It depends on the pattern:
//
//     8.8.8.0/24    none
//     *             the root, which is empty
//     github.io     that name or its www name, in a table that covers www names
//     *.github.io   one domain inside the pattern, as for !github.io
pub data Warning { pattern: Pattern, shared_domain: Text? }

type WarningKind = wide_network | every_owner | www_name(Str) | shared_suffix(Str)

// The kind isn't a field, since callers build a Warning from its two fields, and take it apart.
fn kind_of(warning: Warning) -> WarningKind {
  match (warning.pattern.hosts, warning.shared_domain) {
    (_, none) => :wide_network
    (_, some("")) => :every_owner
    (:names(rule), _) if rule.kind == :exact => :www_name(rule.domain)
    (_, some(domain)) => :shared_suffix(domain)
  }
}

pub Warning is Shown {
  fn text(self) -> Text {
    match kind_of(self) {
      :wide_network => "{@pattern} may span many owners"
      :every_owner => "{@pattern} spans every owner"
      :www_name(site) => "{@pattern} also matches www.{site}, which may have another owner"
      :shared_suffix(domain) => "{@pattern} spans many owners, who have names under {domain}"
    }
  }
}

// The private, loopback and link-local networks.
pub const local_networks: List<Net> = [
  "10.0.0.0/8", "127.0.0.0/8", "169.254.0.0/16", "172.16.0.0/12", "192.168.0.0/16", "fc00::/7",
  "fe80::/10",
].map(text => addr.parse_net(text) else panic("each of these is a network"))

pub fn find_warnings(patterns: [Pattern], list: SuffixList, covers_www: Bool) -> List<Warning> {
  claim result.map(warning => warning.pattern)
    == patterns.filter(pattern => not needs_no_warning(pattern, list, covers_www))

  claim every warning in result { is_justified(warning, list, covers_www) }

  sizes = Set.of(patterns.map(domain_size))
  shared_inside = index_by_ancestor(list.shared_domains, sizes)
  var warnings = List<Warning>()
  for pattern in patterns {
    if warning_for(pattern, list, shared_inside, covers_www) is some(warning) {
      warnings.push(warning)
    }
  }

  warnings
}

fn domain_size(pattern: Pattern) -> Int {
  if pattern.hosts is :names(rule) { rule.domain.size } else { 0 }
}

fn warning_for(
  pattern: Pattern,
  list: SuffixList,
  shared_inside: Map<Str, Str>,
  covers_www: Bool,
) -> Warning? {
  match pattern.hosts {
    :names(rule) if rule.kind != :exact => Warning {
      pattern,
      shared_domain: try shared_domain_in(rule.domain, list, shared_inside),
    }
    :names(rule) if covers_www => Warning {
      pattern,
      shared_domain: try shared_domain_at_www(rule.domain, list),
    }
    :network(network) if is_wide(network) => Warning { pattern, shared_domain: none }
    else => none
  }
}

fn is_wide(network: Net) -> Bool {
  not is_one_address(network) and not local_networks.any(local => local.contains_net(network))
}

// Returns the domain itself if owners have names under it, or else one inside it that they do.
fn shared_domain_in(domain: Str, list: SuffixList, shared_inside: Map<Str, Str>) -> Text? {
  if domain == "" or list.compute_is_shared(domain) { return domain }
  try shared_inside.get(domain)
}

// If a site and its www name don't share an owner, returns the one of them that owners have names
// under.
fn shared_domain_at_www(site: Str, list: SuffixList) -> Text? {
  www = "www." + site
  if list.compute_is_shared(site) or list.compute_is_excepted(www) { return site }
  if list.compute_is_shared(www) { www } else { none }
}

// Maps each domain that has any of these names within it to one of them. It only has the domains of
// the given sizes, since hashing every domain above a very long name would take quadratic time.
fn index_by_ancestor(names: [Text], sizes: Set<Int>) -> Map<Str, Str> {
  claim every domain, name in result {
    domain != "" and names.has(name) and is_within(name, domain)
  }

  claim every name in names {
    every domain: Text {
      if domain != "" and sizes.has(domain.size) and is_within(name, domain) { result.has(domain) }
    }
  }

  var index = Map<Str, Str>()
  for at, name in names {
    var rest: Str = name
    while rest != "" {
      decreases rest.size

      invariant every done in names[..at] {
        every domain: Text {
          if domain != "" and sizes.has(domain.size) and is_within(done, domain) {
            index.has(domain)
          }
        }
      }

      invariant every domain: Text {
        if sizes.has(domain.size) and is_within(name, domain) and domain.size > rest.size {
          index.has(domain)
        }
      }

      proof parent_skips_nothing(name, rest)
      if sizes.has(rest.size) and not index.has(rest) { index[rest] = name }
      rest = parent(rest)
    }
  }

  index
}

// Whether a pattern needs no warning. Its ports make no difference.
pub spec fn needs_no_warning(pattern: Pattern, list: SuffixList, covers_www: Bool) -> Bool {
  match pattern.hosts {
    :names(rule) if rule.kind == :exact => not covers_www or owns_www_name(rule.domain, list)
    :names(rule) => has_nothing_shared(rule.domain, list)
    :network(network) => network.prefix_length == (if network.first is :v4(_) { 32 } else { 128 })
      or any local in local_networks { local.contains_net(network) }
  }
}

// Whether a site's www name belongs to the site's owner.
spec fn owns_www_name(site: Str, list: SuffixList) -> Bool {
  not list.is_shared(site) and every www: Text {
    if is_www_name(www, site) { not list.is_shared(www) and not list.is_excepted(www) }
  }
}

// Whether a domain isn't shared, and has nothing shared inside it.
pub spec fn has_nothing_shared(domain: Str, list: SuffixList) -> Bool {
  domain != ""
    and not list.is_shared(domain)
    and every shared in list.shared_domains { not is_within(shared, domain) }
}

// Whether a warning's message is true: its rule covers a domain that unrelated owners share. A
// network's warning names no domain.
pub spec fn is_justified(warning: Warning, list: SuffixList, covers_www: Bool) -> Bool {
  :names(rule) = warning.pattern.hosts else return warning.shared_domain is none
  shared = warning.shared_domain else return false
  list.has_owners_under(shared)
    and if rule.kind == :exact {
      covers_www and (shared == rule.domain or is_www_name(shared, rule.domain))
    } else {
      is_within(shared, rule.domain)
    }
}
