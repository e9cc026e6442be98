# Notes

## Open questions about the spec
None.

## Rules that must always hold
1. **Whole labels.** Only whole labels match, so a rule for `example.com` never matches `badexample.com`.
2. **Spelling.** Letter case, and a trailing dot on a name or an IPv4 address, never change the answer, in a host, a destination, a suffix rule or a pattern. Every accepted spelling of one destination gets the same outcome, and its printed form reads back as that destination.
3. **No disguises.** No accepted host, destination, rule or pattern has an `xn--` label that ends with a hyphen, or one that begins with `xn---` and has no later hyphen, however it was spelled.
4. **No zero address.** No destination is `0.0.0.0` or `::`, however it was spelled. A pattern may hold them.
5. **No lost port.** An IP address followed by a colon and a valid port is read as that address and port, or is refused, in a destination and in a pattern.
6. **No range as a name.** No pattern has a name that begins with a digit and is four labels of just digits, hyphens and `x`, since it would match none of the addresses that were meant.
7. **Whole lists.** A suffix list that's accepted has every rule of its text, and at least one, since a dropped rule makes many owners look like one.
8. **Longest suffix.** In a suffix list, an exception beats only the wildcards above it, and otherwise the longest suffix wins, even under an exception. So two people who registered different names under a shared suffix are never taken for one owner.
9. **Closest pattern.** A destination gets the outcome of the closest pattern that matches it, port included, whatever the order of the table. A plain host is a destination with no port.
   - The host part decides first. Then the narrowest range of ports wins, and the pattern without ports comes last.
   - For a name, an exact pattern wins, failing that the longest exception, and failing that the longest wildcard. So a destination that an exception matches never gets a wildcard's outcome.
   - For an address, the smallest network wins, with `*` last.
   - A table covers www names only if that's asked for when it's made. The exact `a.com` then also matches `www.a.com`, after `www.a.com` and `!www.a.com`, and before the other exceptions. The option changes no other lookup.
10. **Bounds.** A pattern never matches a port outside its range, or an address outside its network. Only `*` matches both names and addresses.
11. **No conflicts.** A table never has a pattern twice, nor two ranges for one host part that overlap while neither contains the other.
12. **Warnings.** A pattern that gets no warning never matches the hosts of two owners, nor two addresses unless both are in a private, loopback or link-local network.
13. **Hidden wildcards.** A wildcard is listed as hidden exactly when a single exception matches every destination that it does, port included. One that's listed never wins a lookup.

## Other rules
- A label may hold underscores, and may end with a hyphen unless rule 3 forbids it.
- A name that breaks rule 3 and has another fault is refused for the other one. One that breaks it in both ways is refused for the hyphen at the end.
- Whitespace around a name isn't trimmed, and two trailing dots are refused.
- Unicode names are folded as in browsers, but invisible characters are refused, even the joiners that some Persian and Sinhala names have. The `xn--` form of such a name is accepted.
- A character that hides a dot, such as `⒈` or `︒`, is refused. The `*.` or `!` in front of a rule has to be ASCII.
- `ı` is a letter of its own, as `ß` and `ς` are. Writing them as the capitals `I`, `SS` and `Σ` gives another name, which rule 2 doesn't cover.
- Names that only look alike are different hosts.
- In a suffix list, an exact rule beats an exception for the same name, since its suffix is longer. An exception with no wildcard above it still makes its parent the suffix.
- A line of a suffix list ends with LF, CR LF or a lone CR. A comment with any other line break in it (VT, FF, U+0085, U+2028 or U+2029) is refused, since it could hide rules.
- A star can only be a rule's whole first label. A suffix list refuses a line with two rules, and an exception for a top-level name, but accepts a rule that's repeated.
- A pattern gets its warning even if closer patterns cover all but one of its owners.
- If a pattern covers several shared domains, its warning names one of them, and which one can depend on the order of the suffix list.
- The trailing dot goes before a port or a prefix length, as in `a.com.:25` and `10.0.0.0./8`. After an IPv4 address it may be any of the four dots that can end a name. An IPv6 address can't have one, even if it ends in dotted form.
- An IPv6 network's brackets go around the address alone, so `[2001:db8::/32]` is refused.
- Only `::ffff:0:0/96` is read as IPv4. The obsolete form `::10.0.0.1` is the IPv6 address `[::a00:1]`.
- A URL with a colon and no port, such as `http://a.com:/`, is refused, and doesn't get the default.
- A pattern that doesn't begin with `*` or `!` is told what an address has to look like if its host part, before any `/`, would be told so as a destination. But the advice to write a network wins for a range that ends in a number, such as `10.0.x.1` or `*.10.0.x.1`, if it's written in ASCII and has no `/`.
- If a new range overlaps several patterns, the error names the one that was added first.
