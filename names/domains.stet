// How names in normal form nest. The empty name is the root, which is above all others.

must only panic explicitly

// Returns the name without its first label.
pub fn parent(name: Str) -> Str {
  claim is_parent(result, name)

  name.cut('.').1 else ""
}

// Returns `domain` and the one label of `name` that comes before it, if there is one.
pub fn child_toward(name: Str, domain: Str) -> Str? {
  from name
  proved require domain != "" and is_within(name, domain)

  claim (result is none) == (name == domain)
  claim if result is some(child) { is_within(name, child) and parent(child) == domain }

  if name.size == domain.size { return none }
  dot = name[..name.size - domain.size - 1].find_last('.') else return name
  name[dot + 1..]
}

// Whether `name` is `domain` itself, or `domain` with whole labels in front.
pub spec fn is_within(name: [u8], domain: [u8]) -> Bool {
  start = name.size - domain.size
  start >= 0
    and name[start..] == domain
    and (start == 0 or domain.size == 0 or name[start - 1] == '.')
}

// Whether `child` is `domain` with no dots in front but the one that joins them.
pub spec fn is_parent(domain: [u8], child: [u8]) -> Bool {
  is_within(child, domain)
    and (domain.size < child.size or child.size == 0)
    and every i in 0..child.size - domain.size - 1 { child[i] != '.' }
}

// Whether `name` is `domain` with the one label "www" in front.
pub spec fn is_www_name(name: Str, domain: Str) -> Bool { name == "www." + domain }

// Going from a name to its parent skips none of the domains that it's within.
pub proof fn parent_skips_nothing(name: Str, current: Str) {
  require is_within(name, current)

  claim is_within(name, parent(current))
  claim every domain: Text {
    if is_within(name, domain) and parent(current).size < domain.size <= current.size {
      domain == current
    }
  }
}
