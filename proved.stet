// Laws that span several calls. This file is only here for its proofs, and users can't import it.
import ./names/domains { is_within, parent }
import ./names/hosts { Host }
import ./rules/suffixes { SuffixList }

// Whoever registers a name under a shared suffix shares an owner with no host outside that name.
pub proof fn neighbors_are_strangers(
  list: SuffixList,
  registered: Text,
  inside: Host,
  outside: Host,
) {
  require list.is_shared(parent(registered)) and parent(registered) != ""
  require is_within(inside.text, registered) and not is_within(outside.text, registered)

  claim not list.same_owner(inside, outside) and not list.same_owner(outside, inside)
}
