// What the claims of Pattern.parse need, kept out of the reader's way.

part of patterns

// An IPv4 address ends in a number, which no name does.
proof fn no_rule_is_an_address(spelling: Str) {
  claim if not spelling.has(':') and Rule.parse(spelling) returns _ {
    parse_address(spelling) is none
  }

  bare = trim_final_dot(spelling)
  if not spelling.has(':') and addr.parse(bare) is not none {
    prove not bare.has(':')
    prove bare.size > 0 and every byte in bare.bytes { byte is '0'..='9' | '.' }
    prove spelling[0] == bare[0]
    prove bare.is_ascii() and bare.lower_ascii() == bare
    prove if Host.parse(spelling) returns host { host.text == bare }
    prove not (Host.parse(spelling) returns _)
  }
}
