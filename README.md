# hostrules
hostrules is a Stet package for programs that allow, deny or group traffic by host name, such as proxies and crawlers. A plain suffix test takes `badexample.com` for part of `example.com`, and takes `ann.github.io` and `bob.github.io` for one site. This package matches names from the right by whole labels, which are the pieces between dots, and it knows where one owner's name begins. It reads no files and uses no network.

## Getting started
Add the package to your program with `stet add DIR local/hostrules`, where DIR is this folder. You then give it either or both of two things.

A **pattern table** says what to do with a host. Each pattern has an outcome of your own type, and a host gets the outcome of the closest pattern that matches it.
- `a.com` matches just that name.
- `*.a.com` is a wildcard. It matches every name under a.com, but not a.com itself.
- `!ads.a.com` is an exception. It matches that name and every name under it, and it beats every wildcard. The `!` doesn't mean "deny", since you choose its outcome too.

A **suffix list** names the suffixes under which unrelated owners register names, such as `co.uk` and `github.io`. It finds the name that a host's owner registered, and shows which patterns span many owners.

Save this example as src/tour.stet, and run it with `stet test`.

```stet
import local/hostrules { Host, PatternTable, SuffixList }

type Action = allow | deny

test "a tour" {
  var policy = PatternTable<Action>.new()
  policy.add("*.example.co.uk", :allow)
  policy.add("!ads.example.co.uk", :deny)
  policy.add("*.github.io", :allow)

  // Letter case and a trailing dot make no difference, and only whole labels match.
  host = Host.parse("WWW.Example.co.uk.")
  expect host.text == "www.example.co.uk"
  expect policy.closest(host)?.outcome == :allow
  expect policy.closest(Host.parse("img.ads.example.co.uk"))?.outcome == :deny
  expect policy.closest(Host.parse("badexample.co.uk")) is none

  // A real program would read the Public Suffix List from a file.
  suffixes = SuffixList.parse("co.uk\ngithub.io\n*.ck\n!www.ck")
  expect suffixes.registrable(host) == "example.co.uk"
  expect not suffixes.same_owner(Host.parse("ann.github.io"), Host.parse("bob.github.io"))
  expect "{policy.warnings(suffixes)[0]}"
    == "*.github.io spans many owners, who have names under github.io"
}
```

Once a host has been allowed, connect to `host.text` and not to the spelling that you were given, since other libraries may convert a Unicode name differently. Read [Limits](#limits) before you rely on a denial.

demo/main.stet is a whole program. In this folder, build it with `stet build demo/main.stet -o tmp/demo`, and run `tmp/demo`.

## The calls
| Call | What it does |
|-|-|
| `Host.parse(name)` | It normalizes a name: lower case, no trailing dot, and Unicode labels in their `xn--` form. It fails for anything else, such as a URL, a name with a port or an IP address. |
| `Destination.parse(text)` | It reads a name or an IP address, with an optional `:port`, or a URL. It gives a `target`, which is `:name(host)` or `:address(address)`, and any `port`. It fails with a `DestinationError`. |
| `SuffixList.parse(text)` | It reads a suffix list. It fails with a `ListError` at the first bad line, and gives its number. If no line is bad and none has a rule, it fails with `EmptyList`. |
| `suffixes.suffix(host)` | It returns the shared suffix, such as `co.uk`. |
| `suffixes.registrable(host)` | It returns the suffix and one more label, or none if the host is itself a suffix. |
| `suffixes.split(host)` | It returns both of those, and the subdomain in front of them. |
| `suffixes.same_owner(a, b)` | It says whether two hosts have the same registrable name. It's false if either has none, even for `localhost` and `localhost`. |
| `PatternTable<Outcome>.new()` | It makes an empty table. With `covers_www: true`, each exact name pattern also matches its www name. |
| `policy.add(pattern, outcome)` | It adds a pattern, with an outcome of any type. It fails if the pattern is bad, is there already, or has ports that partly overlap another's for the same host part. |
| `policy.lookup(destination)` | It returns the closest `pattern` that matches and its `outcome`, or none. A pattern has `hosts`, which is `:names(rule)` or `:network(network)`, and any `ports`. |
| `policy.closest(host)` | It does the same for a plain host, which is a destination with no port. |
| `policy.warnings(suffixes)` | It lists the patterns that span many owners, in the table's order. Call it once the table is built. |
| `policy.hidden_wildcards()` | It lists each `wildcard` that a single `exception` keeps from ever winning, in the table's order. Call it once the table is built. |

## Patterns
A table decides on whole destinations too, so a pattern may name addresses and ports.

| Pattern | What it matches |
|-|-|
| `a.com` | It matches just a.com, and www.a.com too if the table [covers www names](#covering-www-names). |
| `*.a.com` | It matches every name under a.com, at any depth, but not a.com. |
| `!b.a.com` | It matches b.a.com and every name under it. |
| `*` | It matches every name and every address. So does `*.`, since a trailing dot is ignored. |
| `10.0.0.1`, `::1` | It matches just that address. |
| `10.0.0.0/8`, `2001:db8::/32` | It matches every address in that network. |
| `*:25`, `!a.com:8000-8099`, `[2001:db8::]/32:443` | It matches as its host part does, but only with that port, or one in that inclusive range. |

A pattern without ports matches any port, or none. A network can't have bits set after its prefix. `::ffff:10.0.0.0/104` is `10.0.0.0/8`, but an IPv6 network wider than /96, such as `::/0`, matches no IPv4 address.

Write a range of addresses as a network. `192.168.1.10-20` and `10.x.x.x` are valid names, which would match no address, so a pattern is refused if its name begins with a digit and has exactly four labels, each of just digits, hyphens and `x`. That goes by the normal form, after any `*.` or `!`. Hosts, destinations and suffix lists accept such names.

### Which pattern wins
The order of the table never changes an outcome. Of the patterns that match, port included, the host part decides first.
- For a name, an exact pattern for that very name wins. Failing that, the longest exception wins, and failing that, the longest wildcard. The option `covers_www` adds one step, as described below.
- For an address, the smallest network wins, and `*` comes last.
- Among patterns with the same host part, the narrowest range wins, and the one without ports comes last. Their ranges may be apart or one inside the other, but `add` refuses any other overlap, and names a pattern that's in the way.

So a wildcard never wins where an exception matches: with `!ads.x.com` in the table, `*.cdn.ads.x.com` has no effect. To open part of that domain again, add a longer exception, such as `!cdn.ads.x.com`, or an exact pattern, with the outcome that you want.

## Suffix lists
A suffix list has the format of the Public Suffix List, with one rule on each line and comments that begin with `//`. The package doesn't come with a list.

| Rule | What it says |
|-|-|
| `a.com` | The name a.com is a shared suffix. |
| `*.a.com` | Each name that's one label under a.com is a shared suffix. The name a.com isn't, unless another rule says so. |
| `!b.a.com` | The name b.a.com has one owner, despite the wildcard. |
| `*` | Each top-level name is a shared suffix, as it is even without this rule. |

An exception beats the wildcards above it, and otherwise the longest suffix wins. The order of the rules never changes a suffix.

A list with an address, a network or a port in it is refused, and so is a list with no rules. If you want only the top-level names to be shared, write the rule `*`.

## Checking a table
Once a table is built, two calls list the patterns that may not do what was meant. `add` accepts all of these.

### Warnings
`warnings` lists the patterns that span many owners. Ports make no difference to a warning.
- A wildcard or an exception gets one if it covers a shared suffix. That includes `*.amazonaws.com` when the list only has `s3.amazonaws.com`.
- An exact pattern gets one only in a table that covers www names, and then if its two names don't share an owner, as when either is a shared suffix. That includes a name of one label, such as `localhost`. It still matches both.
- A network of several addresses gets one unless it's local, which means within `10.0.0.0/8`, `127.0.0.0/8`, `169.254.0.0/16`, `172.16.0.0/12`, `192.168.0.0/16`, `fc00::/7` or `fe80::/10`. Its `shared_domain` is none.

### Hidden wildcards
An exception beats every wildcard, so a wildcard that denies does nothing under an exception that allows. `warnings` doesn't report that, so check `hidden_wildcards` too. It needs no suffix list.

```stet
import local/hostrules { PatternTable }

type Action = allow | deny

test "a denial that does nothing" {
  var policy = PatternTable<Action>.new()
  policy.add("!a.com", :allow)
  policy.add("*.internal.a.com", :deny)  // "!internal.a.com" would work.

  expect policy.hidden_wildcards().map(hidden => "{hidden}")
    == ["*.internal.a.com has no effect, since !a.com matches all that it does"]
}
```

A wildcard is hidden when a single exception matches every destination that it does, port included. It's listed once, with the first such exception that was added, whatever their outcomes. `!c.com:1-65535` doesn't hide `*.c.com`, which also matches a destination with no port.

## In a proxy
A request may name a URL, a port or an IP address, so a proxy reads it as a `Destination`.

```stet
import local/hostrules { Destination, PatternTable }

type Action = allow | deny

// Returns where to connect, or none if the request is to be refused.
fn route(policy: PatternTable<Action>, request: Str) -> Destination? {
  destination = Destination.parse(request) catch _ { return none }

  // With no port, it would get past every pattern that has one.
  if destination.port is none { return none }
  if policy.lookup(destination)?.outcome == :allow { destination } else { none }
}

test "a proxy" {
  var policy = PatternTable<Action>.new()
  policy.add("*.example.com:443", :allow)
  policy.add("!ads.example.com", :deny)
  policy.add("10.0.0.0/8:8000-8099", :allow)
  policy.add("10.0.0.1", :deny)

  expect route(policy, "HTTPS://WWW.Example.com./a?b")?.text() == "www.example.com:443"
  expect route(policy, "[::ffff:10.1.2.3]:8080")?.text() == "10.1.2.3:8080"
  expect route(policy, "http://www.example.com/") is none
  expect route(policy, "ads.example.com:443") is none
  expect route(policy, "10.0.0.1:8080") is none
  expect route(policy, "https://www.example.com@evil.com/") is none
}
```

Connect to the destination that was returned, and not to the text of the request. It prints as its normal name or address, and then any `:port`. IPv6 prints as RFC 5952 says, always in brackets. Addresses and networks have the types `addr.Addr` and `addr.Net`.

### Looking up a resolved address
An allowed name may point to an address that you deny. So resolve the name yourself, and look up the address that you'll connect to as well.

```stet
import addr
import local/hostrules { Destination, PatternTable }

type Action = allow | deny

// Whether the proxy may connect to an address that a name resolved to.
fn may_connect(policy: PatternTable<Action>, address: addr.Addr, port: u16) -> Bool {
  // An address prints without brackets, and join_host_port adds them for IPv6.
  destination = Destination.parse(addr.join_host_port("{address}", port)) catch _ { return false }
  policy.lookup(destination)?.outcome == :allow
}

test "a resolved address" {
  var policy = PatternTable<Action>.new()
  policy.add("*:443", :allow)
  policy.add("127.0.0.0/8", :deny)
  policy.add("::1", :deny)

  outside = addr.parse(each("192.0.2.1", "2001:db8::1:80")) else panic("it's an address")
  expect may_connect(policy, outside, 443) and not may_connect(policy, outside, 80)

  loopback = addr.parse(each("127.0.0.1", "::1", "0.0.0.0", "::")) else panic("it's an address")
  expect not may_connect(policy, loopback, 443)
}
```

## Covering www names
People write `example.com` and mean the site, which may redirect to `www.example.com`. In a table that's made with `covers_www: true`, each exact name pattern also matches its name with the one label `www` in front, on the same ports.

```stet
import local/hostrules { Destination, Host, PatternTable, SuffixList }

type Action = allow | deny

test "a site and its www name" {
  var policy = PatternTable<Action>.new(covers_www: true)
  policy.add("example.com", :allow)
  policy.add("www.example.com:25", :deny)

  expect policy.closest(Host.parse("www.example.com"))?.outcome == :allow
  expect policy.lookup(Destination.parse("www.example.com:25"))?.outcome == :deny
  expect policy.closest(Host.parse("mail.example.com")) is none

  // Under a shared suffix, the www name may be a stranger's.
  policy.add("github.io", :allow)
  expect "{policy.warnings(SuffixList.parse("github.io"))[0]}"
    == "github.io also matches www.github.io, which may have another owner"
}
```

- It goes one way, and by one label. `www.a.com` doesn't match `a.com`, and `a.com` doesn't match `www.www.a.com`. Other kinds of pattern aren't affected.
- For `www.a.com`, of the patterns that match, port included, `www.a.com` comes first, then `!www.a.com`, then `a.com`, and then the other exceptions and the wildcards. So `a.com` beats `!a.com` for both names.
- A lookup returns the pattern that was added, and the host keeps its `www`. `a.com` and `www.a.com` are different host parts, so both can be added, with any ports.

## How names and destinations are read
- A name in a destination, a suffix rule or a pattern is read as `Host.parse` reads it.
- IPv4 is four decimal numbers in ASCII, without leading zeros, so `127.1` is refused. A trailing dot is ignored.
- IPv6 needs brackets in a URL or before a port. A destination or a pattern is refused if it's an IPv6 address without brackets, a colon and a valid port, so for `::1:80` write `[::1]:80` or `[::1:80]`. Other IPv6, such as `2001:db8::443`, needs none.
- Zones are refused. `::ffff:10.0.0.1` is `10.0.0.1`.
- `0.0.0.0` and `::` are refused in every spelling, since connecting to them reaches loopback. A pattern may still hold them, as `0.0.0.0/0` does.
- A port is 1 to 65535, without leading zeros.
- A URL begins with `http://` or `ws://` (port 80 by default), or `https://` or `wss://` (443). Its host and port end at the first `/`, `?` or `#`, and can't have `@`, `\`, `%` or whitespace. The rest is ignored.

A name is refused if a label of its normal form begins with `xn--` and ends with a hyphen, as `xn--` itself does. Such a label is a disguise: a program that decodes `xn--example-.com` gets `example.com`. A label that begins with `xn---` and has no later hyphen is refused too, since common decoders read `xn---e1afmkfd` as they do `xn--e1afmkfd`.

## Limits
**A denial may not cover all that you meant.**
- Names are never resolved. Denying `127.0.0.0/8` doesn't deny `localhost`, or any other name that points there. To stop those, [look up the resolved address](#looking-up-a-resolved-address) too.
- A name with `ß` or `ς` is a different host from the one with `ss` or `σ`, so a denial needs both. `!strasse.de` doesn't match `straße.de`. Nor does `!οδος.gr` match `ΟΔΟΣ.gr`, which is read as `οδοσ.gr`.
- NAT64 and 6to4 addresses count as IPv6, so `10.0.0.0/8` matches neither `64:ff9b::10.0.0.1` nor `2002:a00:1::`. Give `64:ff9b::/96` and `2002::/16` patterns of their own.
- `*:25` loses to any closer host part. If `*:25` denies and `*.a.com` allows, `mail.a.com:25` is allowed, until you add `*.a.com:25`.
- Only some notations for a range of addresses are refused. `192.168.x` and `10.0.0.1-10.0.0.x` are taken for names, and deny no address.
- A wildcard that only several exceptions together cover isn't listed as hidden, although it never wins either. `*.b.com:85-95` is an example, under `!b.com:80-90` and `!b.com:91-99`.

**A bad download may pass for a suffix list.** Its missing rules make many owners look like one, so check that a download succeeded and is complete.
- A list that was cut short after some rules can't be told from a short one, and is accepted.
- An error page of one word, such as `Forbidden`, is accepted as a list of one rule. With it, `a.co.uk` and `b.co.uk` share an owner.

**An allowed name may not be safe to pass on.**
- It may begin with a hyphen, as `-o.a.com` does, which a command would take for an option.
- It may be too long for DNS, since names and labels have no length limit.
- It may not be a valid international name. Apart from the two disguises above, `xn--` labels are taken as they're written, and aren't decoded. Some Unicode names that browsers refuse are accepted too, such as `a⿰b.com`, or one that begins with an accent.

**Many ranges of ports are slow.** Names, networks and single ports are hashed, but the ranges of one host part are searched in turn. With the most that one can have, about 65,000, a lookup takes about 0.1 ms, and adding them all takes a few seconds. `hidden_wildcards` takes about as long as one lookup for each wildcard.

## What's proved
Reading a destination or a pattern from text is mostly only tested. So the rules for tables hold for what was read: it's proved that a pattern for port 443 matches no other port, but only tested that `a.com:443` is read as such a pattern.

**Names and rules**
- Every `Host` is lower-case ASCII with no empty label, and its last label isn't a number.
- No host, suffix rule or pattern has a label that begins with `xn--` and ends with a hyphen, or that begins with `xn---` and has no later hyphen, however it was spelled.
- A name of ASCII letters, digits, hyphens, underscores and dots is refused only if it has such a label or an empty one, or its last label is a decimal or hexadecimal number.
- A rule's kind is the one that its `*.` or `!` says, and the name after that is read just as a host's is.
- Letter case and a trailing dot never change how an ASCII host or rule is read, or whether it's accepted.
- One trailing dot makes no difference to a Unicode name or rule either, whether it's `.`, `。`, `．` or `｡`.
- The first step in converting a Unicode name turns each of those four into a dot, and makes a dot from no other character. The later steps are only tested.

**Destinations**
- Every destination's printed form reads back as that destination.
- No destination is `0.0.0.0` or `::`, however it was spelled.
- An IP address, a colon and a valid port are read as just that address and port, or are refused, as a destination and as a pattern. Inside a URL, that's only tested.
- No pattern has a name that begins with a digit and is four labels of just digits, hyphens and `x`. Any other rule for names, written without ports, is accepted as a pattern.
- No destination or pattern holds an IPv4 address or network in its IPv6 form.
- Text counts as a port exactly when it's 1 to 65535 in ASCII digits without leading zeros, and gives that number. A range is one port, or two in order. That a bad port gets the whole destination or pattern refused is only tested.

**Suffix lists**
- A list has the rule of every line of its text, and no other rules. It has at least one.
- `parse` fails exactly when a line is bad, and then names the first such line, or when no line has a rule.
- A list is refused if a comment has a rare line break in it, such as U+2028, which could hide a rule.
- A host's suffix is the longest that the list's rules give, in whole labels, with an exception beating the wildcards above it. A longer rule under the exception still wins. The order of the rules doesn't change it.
- A host's registrable name is one label longer than its suffix, and the parts of a split join up to the host's name.
- A host inside a name that's registered under a shared suffix never shares an owner with a host outside that name.

**Pattern tables**
- `lookup` returns the closest pattern that matches, as "Which pattern wins" describes, with or without `covers_www`. It returns none only if no pattern matches. The order of the table doesn't change the outcome.
- `closest` gives a host the outcome of that name with no port.
- No destination gets the outcome of a pattern whose range lacks its port, or whose network lacks its address. No name gets a network's, and no address gets that of a pattern for names other than `*`.
- A destination that an exception matches, port included, never gets a wildcard's outcome.
- The only change that `covers_www` makes to a lookup is to give a name such as `www.a.com` the pattern `a.com`. For that name, of the patterns that match, `a.com` always beats the wildcards and `!a.com`, and never beats `www.a.com` or `!www.a.com`.
- `add` stores the pattern and its outcome. It fails exactly when the pattern is bad, is there already or partly overlaps another, and then changes nothing. An overlap's error names a pattern that it overlaps.
- `hidden_wildcards` lists just the wildcards that a single exception hides, once each and in the table's order, with the first such exception. A wildcard that it lists never wins a lookup.
- If a pattern gets no warning, any two different hosts that it matches share an owner, and any two different addresses are in one local network. The list of local networks is only tested.
- Each warning about names gives a domain that its pattern covers, and under which the list says that unrelated owners have names. Warnings come in the table's order, and no pattern gets two.
- An exact pattern gets a warning only if the table covers www names and its two names don't share an owner.

No index or sum in the package's own code can fail, outside the Punycode encoder. Those in it are checked at run time.

The proofs cover calls that return, and rely on what Stet's own libraries claim, such as how text is split into lines and words, and how addresses are read and printed. The table's proofs are checked with Int as the outcome. The laws that span several calls are in laws/, and proved.stet says where to look for each rule of NOTES.md.

## What's only tested
- The conversion of a Unicode name to ASCII is only tested, including its letter case, the characters that are refused, and Punycode. For such a name or rule, the proofs start from what the conversion returned.
- So is finding a URL's host and port, and which other spellings of a destination are accepted, and as what. A lookup sees only the destination that was read, so spellings that read alike get one outcome.
- Only tests show that a pattern gets the ports, address and prefix length that were written, and how it's printed.
- Only tests show which reason is given for a refused name, destination or bad pattern, and how errors and warnings are worded.
- Speed is only tested.

These tests go beyond single cases, and `stet test --thorough --scripts` runs them all:
- tests/model.tests compares suffixes, patterns, warnings and hidden wildcards with a slow model, on generated rules. tests/destination_model.tests compares tables of ports and networks with another. Both run with and without `covers_www`.
- test/uts46.py compares every Unicode character with the table in Python's `idna` package. It's skipped if that's missing or has another version of Unicode.
- tests/long_names.tests tries each call with rules and hosts of a megabyte.
- test/large.stet runs 400,000 rules, 200,000 patterns, 200,000 more that cover www names, 100,000 hidden wildcards, and names of several megabytes. test/large_destinations.stet runs 200,000 each of names, IPv4 networks and IPv6 networks, all with ports.
- test/readme.py runs the examples on this page as they're shown.
