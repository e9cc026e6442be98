# hostrules
A Stet package that matches host names from the right, by whole labels. It finds where a shared suffix ends and one owner's name begins, says whether two names share an owner, picks the closest pattern from a table, and warns about patterns that span many owners. It reads no files and uses no network.

Add it to a program with `stet add DIR local/hostrules`, where DIR is this folder.

```stet
import local/hostrules { Host, PatternTable, SuffixList }

type Action = allow | deny

test "a tour" {
  suffixes = SuffixList.parse("co.uk\ngithub.io\n*.ck\n!www.ck")
  host = Host.parse("WWW.Example.co.uk.")
  expect host.text == "www.example.co.uk"
  expect suffixes.registrable(host) == "example.co.uk"
  expect not suffixes.same_owner(Host.parse("ann.github.io"), Host.parse("bob.github.io"))

  var policy = PatternTable<Action>.new()
  policy.add("*.example.co.uk", :allow)
  policy.add("!ads.example.co.uk", :deny)
  policy.add("*.github.io", :allow)
  expect policy.closest(host)?.outcome == :allow
  expect policy.closest(Host.parse("badexample.co.uk")) is none
  expect "{policy.warnings(suffixes)[0]}" == "*.github.io spans many owners, who have names under github.io"
}
```

demo/main.stet is a whole program. Build it with `stet build demo/main.stet -o tmp/demo`, and run `tmp/demo`.

| Call | What it does |
|-|-|
| `Host.parse(name)` | Normalizes a name: lower case, no trailing dot, and Unicode labels in their `xn--` form. It fails for anything else, such as a URL, a name with a port or an IP address. |
| `SuffixList.parse(text)` | Reads a suffix list. It fails with a `ListError` at the first bad line, and gives its number. If no line is bad and none has a rule, it fails with `EmptyList`. |
| `suffixes.suffix(host)` | Returns the shared suffix, such as `co.uk`. |
| `suffixes.registrable(host)` | Returns the suffix and one more label, or none if the host is itself a suffix. |
| `suffixes.split(host)` | Returns both of those, and the subdomain in front of them. |
| `suffixes.same_owner(a, b)` | Says whether two hosts have the same registrable name. It's false if either has none, even for `localhost` and `localhost`. |
| `policy.add(pattern, outcome)` | Adds a pattern, with an outcome of any type. It fails if the pattern is bad, or is there already. |
| `policy.closest(host)` | Returns the closest `pattern` that matches and its `outcome`, or none. |
| `policy.warnings(suffixes)` | Lists the patterns that span many owners, in the table's order. Call it once the table is built. |

Once a host has been allowed, connect to `host.text` and not to the spelling that you were given, since other libraries may convert a Unicode name differently.

A host, a suffix rule or a pattern is refused if a label of its normal form begins with `xn--` and ends with a hyphen, as `xn--` itself does. Such a label is a disguise: a program that decodes `xn--example-.com` gets `example.com`. That's the only check on `xn--` labels. The others are taken as they're written, and aren't decoded, so an accepted name may not be a valid international one. Some Unicode names that browsers refuse are accepted too, such as `a⿰b.com`, or one that begins with an accent.

## Rules
A suffix list has the format of the Public Suffix List, with one rule on each line and comments that begin with `//`. The package doesn't come with a list.

A list with no rules is refused. If you want only the top-level names to be shared, write the rule `*`. A list that was cut short after some rules can't be told from a short one, and is accepted. Its missing rules make many owners look like one, so check that a download is complete.

| Rule | In a suffix list | In a pattern table |
|-|-|-|
| `a.com` | a.com is a shared suffix | Matches just a.com |
| `*.a.com` | Each name that's one label under a.com is a shared suffix | Matches every name under a.com, at any depth, but not a.com |
| `!b.a.com` | b.a.com has one owner, despite the wildcard | Matches b.a.com and every name under it |
| `*` | Each top-level name is a shared suffix, even without this rule | Matches every name |

In a suffix list, an exception beats the wildcards above it, and otherwise the longest suffix wins.

In a pattern table, an exact pattern wins. Failing that, the longest exception wins, and failing that, the longest wildcard. So a wildcard at or under an exception's domain never wins: with `!ads.x.com` in the table, `*.cdn.ads.x.com` has no effect. To open part of that domain again, add a longer exception, such as `!cdn.ads.x.com`, or an exact pattern, with the outcome that you want.

The order of the rules never changes a suffix or an outcome.

A pattern gets a warning if it covers a shared suffix. That includes `*.amazonaws.com` when the list only has `s3.amazonaws.com`.

## What's proved
**Names and rules**
- Every `Host` is lower-case ASCII with no empty label, and its last label isn't a number.
- No host, suffix rule or pattern has a label that begins with `xn--` and ends with a hyphen, however it was spelled.
- A well-formed ASCII name is refused only if it has such a label, or ends in a decimal or hexadecimal number.
- A rule's kind is the one that its `*.` or `!` says, and the name after that is read just as a host's is.
- Two ASCII spellings of a host, a suffix rule or a pattern that differ only in letter case and a trailing dot give the same result, or are both refused.
- One trailing dot makes no difference to a Unicode name or rule either, whether it's `.`, `。`, `．` or `｡`.
- Each of those four folds to a dot, and no other character folds to anything that has one. The steps that then turn the folded text into labels are only tested.

**Suffix lists**
- A list has the rule of every line of its text, and no other rules. It has at least one.
- `parse` fails exactly when a line is bad, and then names the first such line, or when no line has a rule.
- A list is refused if a comment has a rare line break in it, such as U+2028, which could hide a rule.
- A host's suffix is the longest that the list's rules give, in whole labels, with an exception beating the wildcards above it. A longer rule under the exception still wins. The order of the rules doesn't change it.
- A host's registrable name is one label longer than its suffix, and the parts of a split join up to the host's name.
- A host inside a name that's registered under a shared suffix never shares an owner with a host outside that name.

**Pattern tables**
- `closest` finds a pattern exactly when one matches, and that's the exact one, or else the longest exception, or else the longest wildcard. The order of the table doesn't change the outcome.
- A host that an exception matches never gets a wildcard's outcome.
- `add` stores the pattern and its outcome. If the pattern is bad or is there already, it fails and changes nothing.
- If a pattern gets no warning, any two different hosts that it matches share an owner.
- Each warning names a domain that its pattern covers, and under which the list says that unrelated owners have names. Warnings come in the table's order, and no pattern gets two.

No index or sum in the package's own code can fail, outside the Punycode encoder. Those in it are checked at run time.

The proofs cover calls that return, and rely on what Stet's own libraries claim, such as how text is split into lines and words. The table's proofs are checked with Int as the outcome. proved.stet has the laws that span several calls.

## What's only tested
- Converting a Unicode name to ASCII, including its letter case, the characters that are refused, and Punycode. For such a name or rule, the proofs start from what the conversion returned.
- Which reason is given for a refused name, and the wording of errors and warnings.
- Speed.

tests/model.tests compares suffixes, patterns and warnings with a slow model, on generated rules. test/uts46.py compares every Unicode character with the table in Python's `idna` package, and is skipped if that's missing or has another version of Unicode. tests/long_names.tests tries each call with rules and hosts of a megabyte, and test/large.stet runs 400,000 rules, 200,000 patterns and names of several megabytes.
