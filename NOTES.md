# Notes

## Open questions about the spec
- **Does `*.kobe.jp` make `kobe.jp` itself a shared suffix?** The Public Suffix List's algorithm says no, and the package follows it, so `kobe.jp` is a registrable name. Some libraries, such as libpsl, say yes. A list that wants that can add the line `kobe.jp`.
- **Are `ß` and `ς` just other cases of `ss` and `σ`?** Registries and browsers say no, so `faß.de` and `fass.de` can have different owners, and the package keeps them apart. So writing a name in capitals changes the answer where that loses a letter: `ß` to `SS`, `ς` to `Σ`, and the Turkish `ı` to `I`.
- **Should the pattern `*.` be refused?** A trailing dot never changes the answer, so it's `*`. A program that builds `*.{domain}` from an empty setting then matches every host, and only `warnings` says so.

## Rules that must always hold
1. A rule for `example.com` never matches `badexample.com`. Only whole labels match.
2. In a suffix list, an exception beats only the wildcards above it, and otherwise the longest suffix wins. A longer rule under the exception still wins, or many owners would look like one.
3. Letter case and a trailing dot never change the answer, in a host, a suffix rule or a pattern.
4. Two people who registered different names under a shared suffix are never taken for one owner.
5. A host gets the outcome of the closest pattern that matches it, whatever the order of the table. That's an exact one, failing that the longest exception, and failing that the longest wildcard.
6. A pattern that gets no warning never matches the hosts of two owners.
7. A suffix list that's accepted has every rule of its text, since a dropped rule makes many owners look like one.
8. In a table, a host that an exception matches never gets a wildcard's outcome, whatever the order of the table.
9. No accepted host, rule or pattern has an `xn--` label that ends with a hyphen, however it was spelled.
10. An accepted suffix list has at least one rule.

## Other rules
- A label may hold underscores, and may begin or end with a hyphen, apart from rule 9. A name that breaks that rule and has another fault is refused for the other one.
- Names and labels have no length limit, since the spec gives none. A name that's accepted may be too long for DNS.
- Whitespace around a name isn't trimmed, and two trailing dots are refused.
- Unicode names are folded as in browsers, but invisible characters are refused, even the joiners that some Persian and Sinhala names have. The `xn--` form of such a name is accepted.
- A character that hides a dot, such as `⒈` or `︒`, is refused. The `*.` or `!` in front of a rule has to be ASCII.
- Names that only look alike are different hosts.
- In a suffix list, an exact rule beats an exception for the same name, since its suffix is longer. An exception with no wildcard above it still makes its parent the suffix.
- A line of a suffix list ends with LF, CR LF or a lone CR. A comment with any other line break in it (VT, FF, U+0085, U+2028 or U+2029) is refused, since it could hide rules.
- A star can only be a rule's whole first label. A suffix list refuses a line with two rules, and an exception for a top-level name, but accepts a rule that's repeated.
- A pattern gets its warning even if closer patterns cover all but one of its owners. An exact pattern never gets one.
- If a pattern covers several shared domains, its warning names one of them, and which one can depend on the order of the suffix list.
