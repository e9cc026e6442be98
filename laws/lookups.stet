// What follows from a lookup's giving the closest pattern.

import ../destinations/destinations { Destination }
import ../destinations/ports { allows }
import ../names/domains { is_within }
import ../names/hosts { Host }
import ../rules/rules { Rule }
import ../rules/tables { PatternTable }

// Two tables with the same entries and option give a destination or a host the same outcome,
// whatever their order.
pub proof fn table_order_is_ignored(
  a: PatternTable<Int>,
  b: PatternTable<Int>,
  destination: Destination,
  host: Host,
) {
  require a.covers_www == b.covers_www
  require every entry in a.entries { b.entries.has(entry) }
  require every entry in b.entries { a.entries.has(entry) }

  claim a.closest(host)?.outcome == b.closest(host)?.outcome
  claim a.lookup(destination)?.outcome == b.lookup(destination)?.outcome
}

// Looking up a plain host is looking up a destination with no port.
pub proof fn host_is_a_destination(
  patterns: PatternTable<Int>,
  host: Host,
  destination: Destination,
) {
  require destination.target == :name(host) and destination.port is none

  claim patterns.closest(host)?.outcome == patterns.lookup(destination)?.outcome
}

// Turning the option on changes a lookup only for a www name, which then gets its site's pattern.
// It never overrides a pattern that was written for the very name, such as one that blocks it.
pub proof fn option_changes_only_www_names(
  plain: PatternTable<Int>,
  covering: PatternTable<Int>,
  destination: Destination,
) {
  require not plain.covers_www and covering.covers_www and plain.entries == covering.entries

  claim if covering.lookup(destination)?.pattern != plain.lookup(destination)?.pattern {
    destination.target is :name(host)
      and covering.lookup(destination)?.pattern.hosts is :names(site)
      and site.kind == :exact
      and host.text == "www." + site.domain
  }

  claim if plain.lookup(destination) is some(before)
      and before.pattern.hosts is :names(rule)
      and destination.target is :name(host)
      and rule.domain == host.text {
    covering.lookup(destination)?.outcome == before.outcome
  }
}

// A www name can't get past its site's pattern by way of a wildcard or a wider exception.
pub proof fn site_covers_its_www_name(
  patterns: PatternTable<Int>,
  at: Size,
  site: Rule,
  host: Host,
  destination: Destination,
) {
  require patterns.covers_www and at < patterns.entries.size
  require patterns.entries[at].pattern.hosts == :names(site) and site.kind == :exact
  require destination.target == :name(host) and host.text == "www." + site.domain
  require allows(patterns.entries[at].pattern.ports, destination.port)

  claim patterns.lookup(destination)?.pattern.hosts is :names(winner)
    and (winner == site or winner.domain == host.text)
}

// No destination gets the outcome of a pattern for other ports, or for other addresses.
pub proof fn outcome_stays_in_bounds(patterns: PatternTable<Int>, destination: Destination) {
  claim if patterns.lookup(destination) is some(chosen) and chosen.pattern.ports is some(range) {
    destination.port is some(port) and range.first <= port <= range.last
  }

  claim if patterns.lookup(destination) is some(chosen) {
    match chosen.pattern.hosts {
      :network(network) => destination.target is :address(address) and network.contains(address)
      :names(rule) => destination.target is :name(_) or rule.domain == ""
    }
  }
}

// No wildcard can let in a host that an exception keeps out, wherever the two are in the table.
pub proof fn excepted_host_gets_no_wildcard(
  patterns: PatternTable<Int>,
  at: Size,
  host: Host,
  destination: Destination,
) {
  require at < patterns.entries.size
  require patterns.entries[at].pattern.hosts is :names(rule)
    and rule.kind == :exception
    and is_within(host.text, rule.domain)

  claim if patterns.entries[at].pattern.ports is none {
    patterns.closest(host) is some(chosen)
      and chosen.pattern.hosts is :names(winner)
      and winner.kind != :wildcard
  }

  claim if destination.target == :name(host)
      and allows(patterns.entries[at].pattern.ports, destination.port) {
    patterns.lookup(destination) is some(chosen)
      and chosen.pattern.hosts is :names(winner)
      and winner.kind != :wildcard
  }
}
