# Notes

## Open questions about the spec
None.

## Rules that must always hold
1. A rule for `example.com` never matches `badexample.com`. Only whole labels match.
2. In a suffix list, an exception beats only the wildcards above it, and otherwise the longest suffix wins. A longer rule under the exception still wins, or many owners would look like one.
3. Letter case, and a trailing dot on a name or an IPv4 address, never change the answer, in a host, a destination, a suffix rule or a pattern.
4. Two people who registered different names under a shared suffix are never taken for one owner.
5. A destination gets the outcome of the closest pattern that matches it, port included, whatever the order of the table. The host part decides first. For a name that's an exact one, failing that the longest exception, and failing that the longest wildcard. In a table that covers www names, the exact `a.com` also matches `www.a.com`, after `www.a.com` and `!www.a.com`, and before the other exceptions. For an address it's the smallest network, with `*` last. Then the narrowest range of ports wins, and the pattern without ports comes last. A plain host is a destination with no port.
6. A pattern that gets no warning never matches the hosts of two owners, nor two addresses unless both are in a private, loopback or link-local network.
7. A suffix list that's accepted has every rule of its text, since a dropped rule makes many owners look like one.
8. In a table, a destination that an exception matches, port included, never gets a wildcard's outcome, whatever the order of the table.
9. No accepted host, destination, rule or pattern has an `xn--` label that ends with a hyphen, or one that begins with `xn---` and has no later hyphen, however it was spelled.
10. An accepted suffix list has at least one rule.
11. Every accepted spelling of one destination gets the same outcome, and its printed form reads back as that destination.
12. A pattern never matches a port outside its range, or an address outside its network. Only `*` matches both names and addresses.
13. A table never has a pattern twice, nor two ranges for one host part that overlap while neither contains the other.
14. A table covers www names only if that's asked for when it's made. The option changes a lookup only for a name whose first label is `www`, and only by giving it an exact pattern for the rest of that name.
15. No destination is `0.0.0.0` or `::`, however it was spelled. A pattern may hold them.
16. An IP address followed by a colon and a valid port is read as that address and port, or is refused, in a destination and in a pattern.
17. No pattern has a name that begins with a digit and is four labels of just digits, hyphens and `x`, since it would match none of the addresses that were meant.
18. A wildcard is listed as hidden exactly when a single exception matches every destination that it does, port included. One that's listed never wins a lookup.

## Other rules
- A label may hold underscores, and may begin or end with a hyphen, apart from rule 9. A name that breaks that rule and has another fault is refused for the other one. One that breaks it in both ways is refused for the hyphen at the end.
- Names and labels have no length limit, since the spec gives none. A name that's accepted may be too long for DNS.
- Whitespace around a name isn't trimmed, and two trailing dots are refused.
- Unicode names are folded as in browsers, but invisible characters are refused, even the joiners that some Persian and Sinhala names have. The `xn--` form of such a name is accepted.
- A character that hides a dot, such as `⒈` or `︒`, is refused. The `*.` or `!` in front of a rule has to be ASCII.
- `ß`, `ς` and `ı` are letters of their own, as in browsers, so `faß.de` and `fass.de` are different hosts. Writing them as the capitals `SS`, `Σ` and `I` gives another name, which rule 3 doesn't cover.
- Names that only look alike are different hosts.
- In a suffix list, an exact rule beats an exception for the same name, since its suffix is longer. An exception with no wildcard above it still makes its parent the suffix.
- `*.kobe.jp` doesn't make `kobe.jp` a suffix. A list that wants that adds the line `kobe.jp`.
- A line of a suffix list ends with LF, CR LF or a lone CR. A comment with any other line break in it (VT, FF, U+0085, U+2028 or U+2029) is refused, since it could hide rules.
- A star can only be a rule's whole first label. A suffix list refuses a line with two rules, and an exception for a top-level name, but accepts a rule that's repeated.
- The pattern `*.` is `*`, so it matches every destination, and gets its warning.
- A pattern gets its warning even if closer patterns cover all but one of its owners.
- An exact pattern gets a warning only in a table that covers www names, and then exactly when its name and its www name don't share an owner, as with `github.io` or `localhost`. Rule 6 needs that. The pattern still matches both.
- If a pattern covers several shared domains, its warning names one of them, and which one can depend on the order of the suffix list.
- The trailing dot goes before a port or a prefix length, as in `a.com.:25` and `10.0.0.0./8`. After an IPv4 address it may be any of the four dots that can end a name. An IPv6 address can't have one, even if it ends in dotted form.
- An IPv6 network's brackets go around the address alone, so `[2001:db8::/32]` is refused.
- Only `::ffff:0:0/96` is read as IPv4. The obsolete form `::10.0.0.1` is the IPv6 address `[::a00:1]`.
- A URL with a colon and no port, such as `http://a.com:/`, is refused, and doesn't get the default.
- A range of addresses that ends in a number, such as `10.0.x.1`, is told to write a network too.
- A pattern without `*` or `!` is told what an address has to look like if its host part, before any `/`, would be told so as a destination.
- If a new range overlaps several patterns, the error names the one that was added first.
