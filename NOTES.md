# Notes

## Open questions about the spec
None.

## Rules that must always hold
1. A rule for `example.com` never matches `badexample.com`. Only whole labels match.
2. In a suffix list, an exception beats only the wildcards above it, and otherwise the longest suffix wins. A longer rule under the exception still wins, or many owners would look like one.
3. Letter case and a trailing dot never change the answer, in a host, a suffix rule or a pattern.
4. Two people who registered different names under a shared suffix are never taken for one owner.
5. A host gets the outcome of the closest pattern that matches it, whatever the order of the table. That's an exact one, failing that the longest exception, and failing that the longest wildcard.
6. A pattern that gets no warning never matches the hosts of two owners.
7. A suffix list that's accepted has every rule of its text, since a dropped rule makes many owners look like one.
8. In a table, a host that an exception matches never gets a wildcard's outcome, whatever the order of the table.
9. No accepted host, rule or pattern has an `xn--` label that ends with a hyphen, however it was spelled.
10. An accepted suffix list has at least one rule.

## Other rules
- A label may hold underscores, and may begin or end with a hyphen, apart from rule 9. A name that breaks that rule and has another fault is refused for the other one.
- Names and labels have no length limit, since the spec gives none. A name that's accepted may be too long for DNS.
- Whitespace around a name isn't trimmed, and two trailing dots are refused.
- Unicode names are folded as in browsers, but invisible characters are refused, even the joiners that some Persian and Sinhala names have. The `xn--` form of such a name is accepted.
- A character that hides a dot, such as `⒈` or `︒`, is refused. The `*.` or `!` in front of a rule has to be ASCII.
- `ß`, `ς` and `ı` are letters of their own, as in browsers, so `faß.de` and `fass.de` are different hosts. Writing them as the capitals `SS`, `Σ` and `I` gives another name, which rule 3 doesn't cover.
- Names that only look alike are different hosts.
- In a suffix list, an exact rule beats an exception for the same name, since its suffix is longer. An exception with no wildcard above it still makes its parent the suffix.
- `*.kobe.jp` doesn't make `kobe.jp` a suffix. A list that wants that adds the line `kobe.jp`.
- A line of a suffix list ends with LF, CR LF or a lone CR. A comment with any other line break in it (VT, FF, U+0085, U+2028 or U+2029) is refused, since it could hide rules.
- A star can only be a rule's whole first label. A suffix list refuses a line with two rules, and an exception for a top-level name, but accepts a rule that's repeated.
- The pattern `*.` is `*`, so it matches every host, and gets its warning.
- A pattern gets its warning even if closer patterns cover all but one of its owners. An exact pattern never gets one.
- If a pattern covers several shared domains, its warning names one of them, and which one can depend on the order of the suffix list.
