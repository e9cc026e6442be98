// Finds the patterns that match the names of many owners.

must only panic explicitly

import ../names/domains { is_within, parent, parent_skips_nothing }
import ./rules { Rule }
import ./suffixes { SuffixList }

// `shared_domain` is one domain inside the pattern under which unrelated owners have names. For the
// pattern "*" it's the root, which is empty.
pub data Warning { pattern: Rule, shared_domain: Text }

pub Warning is Shown {
  fn text(self) -> Text {
    if @shared_domain == "" { return "{@pattern} spans every owner" }
    "{@pattern} spans many owners, who have names under {@shared_domain}"
  }
}

pub fn find_warnings(patterns: [Rule], list: SuffixList) -> List<Warning> {
  claim result.map(warning => warning.pattern)
    == patterns.filter(pattern => not is_narrow(pattern, list))

  claim every pattern in patterns {
    is_narrow(pattern, list) or any warning in result { warning.pattern == pattern }
  }

  claim every warning in result {
    patterns.has(warning.pattern) and not is_narrow(warning.pattern, list)
  }

  claim every warning in result { is_justified(warning, list) }

  sizes = Set.of(patterns.map(pattern => pattern.domain.size))
  shared_inside = index_by_ancestor(list.shared_domains, sizes)
  var warnings = List<Warning>()
  for pattern in patterns {
    if pattern.kind == :exact { continue }
    if pattern.domain == "" or list.is_suffix(pattern.domain) {
      warnings.push(Warning { pattern, shared_domain: pattern.domain })
    } else if shared_inside.get(pattern.domain) is some(shared_domain) {
      warnings.push(Warning { pattern, shared_domain })
    }
  }

  warnings
}

// Maps each domain that has any of these names within it to one of them. It only has the domains of
// the given sizes, since hashing every domain above a very long name would take quadratic time.
fn index_by_ancestor(names: [Text], sizes: Set<Int>) -> Map<Str, Str> {
  claim every domain, name in result {
    domain != "" and names.has(name) and is_within(name, domain)
  }

  claim every name in names {
    every domain: Text {
      if domain != "" and sizes.has(domain.size) and is_within(name, domain) { result.has(domain) }
    }
  }

  var index = Map<Str, Str>()
  for at, name in names {
    var rest: Str = name
    while rest != "" {
      decreases rest.size

      invariant every done in names[..at] {
        every domain: Text {
          if domain != "" and sizes.has(domain.size) and is_within(done, domain) {
            index.has(domain)
          }
        }
      }

      invariant every domain: Text {
        if sizes.has(domain.size) and is_within(name, domain) and domain.size > rest.size {
          index.has(domain)
        }
      }

      proof parent_skips_nothing(name, rest)
      if sizes.has(rest.size) and not index.has(rest) { index[rest] = name }
      rest = parent(rest)
    }
  }

  index
}

// A pattern needs no warning if it matches one name, or if its domain isn't shared and has nothing
// shared inside it.
pub spec fn is_narrow(pattern: Rule, list: SuffixList) -> Bool {
  pattern.kind == :exact
    or (pattern.domain != ""
      and not list.is_shared(pattern.domain)
      and every shared in list.shared_domains { not is_within(shared, pattern.domain) })
}

// Whether a warning's message is true: its pattern covers a domain that unrelated owners share.
pub spec fn is_justified(warning: Warning, list: SuffixList) -> Bool {
  warning.pattern.kind != :exact
    and is_within(warning.shared_domain, warning.pattern.domain)
    and list.has_owners_under(warning.shared_domain)
}
