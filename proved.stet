// Laws that span several calls. This file is only here for its proofs, and users can't import it.
import addr { Addr, Net, shares_prefix }
import ./destinations/destinations { Destination, Target }
import ./destinations/ports { Port, allows }
import ./names/domains { is_within, is_www_name, parent }
import ./names/hosts { Host }
import ./names/idna { ends_with_dot, is_dot }
import ./rules/matching { has_rule, matches }
import ./rules/patterns { Pattern }
import ./rules/rules { Kind, Rule, mark_size }
import ./rules/suffixes { SuffixList, read_line, split_lines }
import ./rules/tables { PatternTable, hides }
import ./rules/warnings {
  Warning, has_nothing_shared, is_justified, needs_no_warning, local_networks,
}

// Whoever registers a name under a shared suffix shares an owner with no host outside that name.
pub proof fn neighbors_are_strangers(
  list: SuffixList,
  registered: Text,
  inside: Host,
  outside: Host,
) {
  require list.is_shared(parent(registered)) or list.is_excepted(registered)
  require parent(registered) != ""
  require is_within(inside.text, registered) and not is_within(outside.text, registered)

  claim not list.same_owner(inside, outside) and not list.same_owner(outside, inside)
}

// The same, from the text of a list: no other line can undo a line that names a shared suffix.
pub proof fn listed_suffix_keeps_owners_apart(
  text: Str,
  line: Str,
  registered: Text,
  inside: Host,
  outside: Host,
) {
  require split_lines(text).has(line)
  require is_within(inside.text, registered) and not is_within(outside.text, registered)

  claim if SuffixList.parse(text) returns list and read_line(line) returns some(rule) {
    if rule.kind == :exact and parent(registered) == rule.domain {
      not list.same_owner(inside, outside)
    }
  }
}

// An exception gives its name an owner, whatever wildcards the list has.
pub proof fn exception_beats_wildcards(list: SuffixList, host: Host) {
  require list.has_rule(:exception, host.text) and not list.has_rule(:exact, host.text)

  claim list.registrable(host) == host.text
}

// Two lists with the same rules give a host the same suffix, whatever the order of their lines.
pub proof fn list_order_is_ignored(a: SuffixList, b: SuffixList, host: Host) {
  require every kind: Kind {
    every domain: Text { a.has_rule(kind, domain) == b.has_rule(kind, domain) }
  }

  claim a.suffix(host) == b.suffix(host)
}

// Two tables with the same entries and option give a destination or a host the same outcome,
// whatever their order.
pub proof fn table_order_is_ignored(
  a: PatternTable<Int>,
  b: PatternTable<Int>,
  destination: Destination,
  host: Host,
) {
  require a.covers_www == b.covers_www
  require every entry in a.entries { b.entries.has(entry) }
  require every entry in b.entries { a.entries.has(entry) }

  claim a.closest(host)?.outcome == b.closest(host)?.outcome
  claim a.lookup(destination)?.outcome == b.lookup(destination)?.outcome
}

// Looking up a plain host is looking up a destination with no port.
pub proof fn host_is_a_destination(
  patterns: PatternTable<Int>,
  host: Host,
  destination: Destination,
) {
  require destination.target == :name(host) and destination.port is none

  claim patterns.closest(host)?.outcome == patterns.lookup(destination)?.outcome
}

// Turning the option on changes a lookup only for a www name, which then gets its site's pattern.
// It never overrides a pattern that was written for the very name, such as one that blocks it.
pub proof fn option_changes_only_www_names(
  plain: PatternTable<Int>,
  covering: PatternTable<Int>,
  destination: Destination,
) {
  require not plain.covers_www and covering.covers_www and plain.entries == covering.entries

  claim if covering.lookup(destination)?.pattern != plain.lookup(destination)?.pattern {
    destination.target is :name(host)
      and covering.lookup(destination)?.pattern.hosts is :names(site)
      and site.kind == :exact
      and host.text == "www." + site.domain
  }

  claim if plain.lookup(destination) is some(before)
      and before.pattern.hosts is :names(rule)
      and destination.target is :name(host)
      and rule.domain == host.text {
    covering.lookup(destination)?.outcome == before.outcome
  }
}

// A www name can't get past its site's pattern by way of a wildcard or a wider exception.
pub proof fn site_covers_its_www_name(
  patterns: PatternTable<Int>,
  at: Size,
  site: Rule,
  host: Host,
  destination: Destination,
) {
  require patterns.covers_www and at < patterns.entries.size
  require patterns.entries[at].pattern.hosts == :names(site) and site.kind == :exact
  require destination.target == :name(host) and host.text == "www." + site.domain
  require allows(patterns.entries[at].pattern.ports, destination.port)

  claim patterns.lookup(destination)?.pattern.hosts is :names(winner)
    and (winner == site or winner.domain == host.text)
}

// No destination gets the outcome of a pattern for other ports, or for other addresses.
pub proof fn outcome_stays_in_bounds(patterns: PatternTable<Int>, destination: Destination) {
  claim if patterns.lookup(destination) is some(chosen) and chosen.pattern.ports is some(range) {
    destination.port is some(port) and range.first <= port <= range.last
  }

  claim if patterns.lookup(destination) is some(chosen) {
    match chosen.pattern.hosts {
      :network(network) => destination.target is :address(address) and network.contains(address)
      :names(rule) => destination.target is :name(_) or rule.domain == ""
    }
  }
}

// No wildcard can let in a host that an exception keeps out, wherever the two are in the table.
pub proof fn excepted_host_gets_no_wildcard(
  patterns: PatternTable<Int>,
  at: Size,
  host: Host,
  destination: Destination,
) {
  require at < patterns.entries.size
  require patterns.entries[at].pattern.hosts is :names(rule)
    and rule.kind == :exception
    and is_within(host.text, rule.domain)

  claim if patterns.entries[at].pattern.ports is none {
    patterns.closest(host) is some(chosen)
      and chosen.pattern.hosts is :names(winner)
      and winner.kind != :wildcard
  }

  claim if destination.target == :name(host)
      and allows(patterns.entries[at].pattern.ports, destination.port) {
    patterns.lookup(destination) is some(chosen)
      and chosen.pattern.hosts is :names(winner)
      and winner.kind != :wildcard
  }
}

// A wildcard that's listed as hidden never wins a lookup.
pub proof fn hidden_wildcard_never_wins(
  patterns: PatternTable<Int>,
  destination: Destination,
  host: Host,
) {
  claim every hidden in patterns.hidden_wildcards() {
    patterns.lookup(destination)?.pattern != hidden.wildcard
      and patterns.closest(host)?.pattern != hidden.wildcard
  }
}

// An exception that hides a wildcard matches every destination that the wildcard does.
pub proof fn hiding_leaves_nothing(
  exception: Pattern,
  wildcard: Pattern,
  target: Target,
  port: Port?,
  covers_www: Bool,
) {
  require hides(exception, wildcard) and matches(wildcard, target, port, covers_www)

  claim matches(exception, target, port, covers_www)
}

// No hidden wildcard is missed. If an exception matches even two of the names that are one label
// under a wildcard's domain, on all of the wildcard's ports, then it hides the wildcard.
pub proof fn covering_is_hiding(
  exception: Pattern,
  wildcard: Pattern,
  a: Host,
  b: Host,
  covers_www: Bool,
) {
  require exception.hosts is :names(outer) and outer.kind == :exception
  require a != b and parent(a.text) == parent(b.text)
  require has_rule(wildcard, :wildcard, parent(a.text))
  require every port: Port? {
    if allows(wildcard.ports, port) {
      matches(exception, :name(a), port, covers_www)
        and matches(exception, :name(b), port, covers_www)
    }
  }

  claim hides(exception, wildcard)

  // The ends of the wildcard's range settle it, or having no port does.
  prove allows(exception.ports, wildcard.ports?.first)
    and allows(exception.ports, wildcard.ports?.last)
}

// If a pattern gets no warning, any two hosts that it matches share an owner.
pub proof fn no_warning_means_one_owner(
  patterns: PatternTable<Int>,
  list: SuffixList,
  at: Size,
  a: Host,
  b: Host,
  ports: (Port?, Port?),
) {
  require at < patterns.entries.size
  require matches(patterns.entries[at].pattern, :name(a), ports.0, patterns.covers_www)
  require matches(patterns.entries[at].pattern, :name(b), ports.1, patterns.covers_www)

  claim if patterns.warnings(list).all(warning => warning.pattern != patterns.entries[at].pattern) {
    a == b or list.same_owner(a, b)
  }

  pattern = patterns.entries[at].pattern
  if needs_no_warning(pattern, list, patterns.covers_www)
      and pattern.hosts is :names(rule)
      and rule.kind != :exact {
    unshared_domain_has_one_owner(rule.domain, list, a)
    unshared_domain_has_one_owner(rule.domain, list, b)
  }
}

// No rule lies inside such a domain, so each of its hosts has the domain's owner.
proof fn unshared_domain_has_one_owner(domain: Text, list: SuffixList, host: Host) {
  require has_nothing_shared(domain, list) and is_within(host.text, domain)

  claim is_within(domain, list.suffix(host)) and list.suffix(host) != domain
  claim list.registrable(host) is some(name) and is_within(domain, name)
}

// If a pattern gets no warning, it matches just one address, or only ones that are local.
pub proof fn no_warning_means_local(
  patterns: PatternTable<Int>,
  list: SuffixList,
  at: Size,
  a: Addr,
  b: Addr,
  ports: (Port?, Port?),
) {
  require at < patterns.entries.size
  require matches(patterns.entries[at].pattern, :address(a), ports.0, patterns.covers_www)
  require matches(patterns.entries[at].pattern, :address(b), ports.1, patterns.covers_www)

  claim if patterns.warnings(list).all(warning => warning.pattern != patterns.entries[at].pattern) {
    a == b or any local in local_networks {
      shares_prefix(local.first, local.prefix_length, a)
        and shares_prefix(local.first, local.prefix_length, b)
    }
  }

  pattern = patterns.entries[at].pattern
  if needs_no_warning(pattern, list, patterns.covers_www) and pattern.hosts is :network(network) {
    if local_networks.first_where(local => local.contains_net(network)) is some(local) {
      // Both addresses are in the local network that has the pattern's.
      wider_network_has_address(local, network, a)
      wider_network_has_address(local, network, b)
    } else {
      // The network is one address.
      prove a == network.first and b == network.first
    }
  }
}

proof fn wider_network_has_address(outer: Net, inner: Net, address: Addr) {
  require outer.contains_net(inner) and inner.contains_exact(address)

  claim shares_prefix(outer.first, outer.prefix_length, address)
}

// No warning about a wildcard or an exception is a false alarm. Its pattern matches any two names
// that are one label under its shared domain, and they have no owner in common. If an exception is
// all that makes the domain shared, one of the two has to be that exception.
pub proof fn warning_means_many_owners(
  warning: Warning,
  list: SuffixList,
  a: Host,
  b: Host,
  port: Port?,
  covers_www: Bool,
) {
  require is_justified(warning, list, covers_www) and allows(warning.pattern.ports, port)
  require not covers_www or (warning.pattern.hosts is :names(rule) and rule.kind != :exact)
  require a != b
  require warning.shared_domain == parent(a.text) and warning.shared_domain == parent(b.text)
  require list.is_excepted(a.text) or not list.has_exception_under(parent(a.text))

  claim matches(warning.pattern, :name(a), port, covers_www)
    and matches(warning.pattern, :name(b), port, covers_www)
  claim not list.same_owner(a, b)
}

// Nor is one about an exact pattern. It matches a site and its www name, which have no owner in
// common.
pub proof fn exact_warning_means_two_owners(
  patterns: PatternTable<Int>,
  list: SuffixList,
  site: Host,
  www: Host,
) {
  require is_www_name(www.text, site.text)

  claim every warning in patterns.warnings(list) {
    if warning.pattern.hosts is :names(rule) and rule.kind == :exact and rule.domain == site.text {
      patterns.covers_www and not list.same_owner(site, www)
    }
  }
}

// A generic function's claims are only proved if something calls it.
pub fn closest_outcome(patterns: PatternTable<Int>, host: Host) -> Int? {
  patterns.closest(host)?.outcome
}

// Two spellings that differ only in letter case and a trailing dot are one host, or are both
// refused. Every answer is worked out from the Host, so none can depend on the spelling.
pub proof fn spelling_is_ignored(plain: Str, other: Str) {
  require plain.is_ascii() and other.is_ascii() and not plain.ends_with(".")
  require other.lower_ascii() == plain.lower_ascii()
    or other.lower_ascii() == plain.lower_ascii() + "."

  claim if Host.parse(plain) returns host { Host.parse(other) == host }
  claim if Host.parse(other) returns host { Host.parse(plain) == host }
}

// The same holds for a rule. A suffix list and a pattern both keep just the Rule of a name.
pub proof fn rule_spelling_is_ignored(plain: Str, other: Str) {
  require plain.is_ascii() and other.is_ascii() and not plain.ends_with(".")
  require other.lower_ascii() == plain.lower_ascii()
    or other.lower_ascii() == plain.lower_ascii() + "."

  claim if Rule.parse(plain) returns rule { Rule.parse(other) == rule }
  claim if Rule.parse(other) returns rule { Rule.parse(plain) == rule }

  // Both have the same mark, and what follows it is two spellings of one name.
  if plain != "*" {
    prove other != "*" and other != "*."
    size = mark_size(plain)
    prove mark_size(other) == size
    prove other[..size] == plain[..size]
    prove plain[size..].lower_ascii() == plain.lower_ascii()[size..]
    spelling_is_ignored(plain[size..], other[size..])
  }
}

// A trailing dot of any kind makes no difference to a name, even to one that isn't ASCII.
pub proof fn trailing_dot_is_ignored(plain: Str, dot: Str, dotted: Str) {
  require is_dot(dot) and dotted == plain + dot and not ends_with_dot(plain)

  claim if Host.parse(plain) returns host { Host.parse(dotted) == host }
  claim if Host.parse(dotted) returns host { Host.parse(plain) == host }
}

// Nor does it to a rule.
pub proof fn rule_trailing_dot_is_ignored(plain: Str, dot: Str, dotted: Str) {
  require is_dot(dot) and dotted == plain + dot and not ends_with_dot(plain)

  claim if Rule.parse(plain) returns rule { Rule.parse(dotted) == rule }
  claim if Rule.parse(dotted) returns rule { Rule.parse(plain) == rule }

  if plain != "*" {
    size = mark_size(plain)
    prove mark_size(dotted) == size
    prove dotted[size..] == plain[size..] + dot
    prove not ends_with_dot(plain[size..])
    trailing_dot_is_ignored(plain[size..], dot, dotted[size..])
  }
}
