// The notation that suffix lists and pattern tables share.

must only panic explicitly

import ../names/hosts { Host, HostError, is_disguised, is_normal_name }
import ../names/idna { is_dot, trim_final_dot }

// Written as example.com, *.example.com and !example.com.
pub type Kind = exact | wildcard | exception

// `domain` is the name after any "*." or "!", in its normal form. A lone "*" is the wildcard of the
// root, whose name is empty.
pub type Rule { pub readonly kind: Kind, pub readonly domain: Text }
  claim is_normal_name(@domain) or (@kind == :wildcard and @domain == "")
  claim not is_disguised(@domain)

pub Rule is Equal

pub Rule is Shown {
  fn text(self) -> Text {
    match @kind {
      :exact => @domain
      :wildcard => if @domain == "" { "*" } else { "*.{@domain}" }
      :exception => "!{@domain}"
    }
  }
}

// Reads a rule's mark, and then its name, which is accepted and normalized just as a host's is.
pub fn Rule.parse(spelling: Str) -> Rule fails HostError {
  spec is_root = spelling == "*" or (spelling.starts_with("*") and is_dot(spelling[1..]))
  spec name = spelling[mark_size(spelling)..]

  claim if is_root {
    succeeds and result.kind == :wildcard and result.domain == ""
  }

  claim if not is_root { succeeds == (Host.parse(name) succeeds) }
  claim if not is_root and succeeds {
    spelling == mark(result.kind) + name and result.domain == Host.parse(name).text
  }

  if trim_final_dot(spelling) == "*" { return Rule { kind: :wildcard, domain: "" } }

  (kind, name) = cut_mark(spelling)
  Rule { kind, domain: Host.parse(name).text }
}

// Returns the kind that a rule's "*." or "!" gives it, and the name as it's written after that.
pub fn cut_mark(spelling: Str) -> (Kind, Str) {
  if spelling.strip_prefix("*.") is some(name) { return (:wildcard, name) }
  if spelling.strip_prefix("!") is some(name) { return (:exception, name) }
  (:exact, spelling)
}

// What's written in front of a rule's name.
pub spec fn mark(kind: Kind) -> Str {
  match kind {
    :exact => ""
    :wildcard => "*."
    :exception => "!"
  }
}

pub spec fn mark_size(spelling: Str) -> Int {
  if spelling.starts_with("*.") { 2 } else if spelling.starts_with("!") { 1 } else { 0 }
}

// A value for each of some rules, which can be looked up by a slice of a host's name.
pub type RuleMap<V: Owned> {
  exact: Map<Text, V>,
  wildcards: Map<Text, V>,
  exceptions: Map<Text, V>,
  domain_sizes: Set<Size>,
}
  claim every domain, _ in @exact { @domain_sizes.has(domain.size) }
  claim every domain, _ in @wildcards { @domain_sizes.has(domain.size) }
  claim every domain, _ in @exceptions { @domain_sizes.has(domain.size) }

pub fn RuleMap.new() -> RuleMap<V> {
  claim every kind: Kind {
    every domain: Text { not result.has(kind, domain) }
  }

  RuleMap { exact: Map(), wildcards: Map(), exceptions: Map(), domain_sizes: Set() }
}

pub fn RuleMap.get(self, kind: Kind, domain: Str) -> read V? {
  from self

  // Hashing each suffix of a very long name would take quadratic time, so only those that are the
  // size of some rule are hashed.
  if not @domain_sizes.has(domain.size) { return none }
  match kind {
    :exact => @exact.get(domain)
    :wildcard => @wildcards.get(domain)
    :exception => @exceptions.get(domain)
  }
}

pub fn RuleMap.has(self, kind: Kind, domain: Str) -> Bool {
  claim result == (@get(kind, domain) is not none)

  @get(kind, domain) is not none
}

pub fn RuleMap.put(edit self, rule: Rule, take value: V) {
  claim identical(@get(rule.kind, rule.domain), some(old value))
  claim every kind: Kind {
    every domain: Text {
      (kind == rule.kind and domain == rule.domain)
        or identical(@get(kind, domain), (old self).get(kind, domain))
    }
  }

  @domain_sizes.add(rule.domain.size)
  match rule.kind {
    :exact => @exact[rule.domain] = value
    :wildcard => @wildcards[rule.domain] = value
    :exception => @exceptions[rule.domain] = value
  }
}

pub fn RuleMap.get_or_insert(edit self, rule: Rule, take value: V) -> edit V {
  @domain_sizes.add(rule.domain.size)
  match rule.kind {
    :exact => @exact.get_or_insert(rule.domain, value)
    :wildcard => @wildcards.get_or_insert(rule.domain, value)
    :exception => @exceptions.get_or_insert(rule.domain, value)
  }
}
