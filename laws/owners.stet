// A suffix list keeps owners apart, whatever the order of its lines.

import ../names/domains { is_within, parent }
import ../names/hosts { Host }
import ../rules/rules { Kind }
import ../rules/suffixes { SuffixList, read_line, split_lines }

// Whoever registers a name under a shared suffix shares an owner with no host outside that name.
pub proof fn neighbors_are_strangers(
  list: SuffixList,
  registered: Text,
  inside: Host,
  outside: Host,
) {
  require list.is_shared(parent(registered)) or list.is_excepted(registered)
  require parent(registered) != ""
  require is_within(inside.text, registered) and not is_within(outside.text, registered)

  claim not list.same_owner(inside, outside) and not list.same_owner(outside, inside)
}

// The same, from the text of a list: no other line can undo a line that names a shared suffix.
pub proof fn listed_suffix_keeps_owners_apart(
  text: Str,
  line: Str,
  registered: Text,
  inside: Host,
  outside: Host,
) {
  require split_lines(text).has(line)
  require is_within(inside.text, registered) and not is_within(outside.text, registered)

  claim if SuffixList.parse(text) returns list and read_line(line) returns some(rule) {
    if rule.kind == :exact and parent(registered) == rule.domain {
      not list.same_owner(inside, outside)
    }
  }
}

// An exception gives its name an owner, whatever wildcards the list has.
pub proof fn exception_beats_wildcards(list: SuffixList, host: Host) {
  require list.has_rule(:exception, host.text) and not list.has_rule(:exact, host.text)

  claim list.registrable(host) == host.text
}

// Two lists with the same rules give a host the same suffix, whatever the order of their lines.
pub proof fn list_order_is_ignored(a: SuffixList, b: SuffixList, host: Host) {
  require every kind: Kind {
    every domain: Text { a.has_rule(kind, domain) == b.has_rule(kind, domain) }
  }

  claim a.suffix(host) == b.suffix(host)
}
