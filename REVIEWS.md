# Reviews

## 2027-01-06, at 8dfed0b
**No bug found.**

### What was tried
Everything went through a separate program that added the package, as a user would.
- The real Public Suffix List (9,506 rules), with 48,000 hosts, against libpsl. They differ only on the parents of wildcards, such as `kobe.jp`, which the owner has ruled on.
- 330,000 odd URLs against Node. Wherever both accept one, they agree on the host and port, except that mapped addresses become IPv4, as they should. Each printed destination read back.
- 400,000 Unicode names, with combining marks, Hangul and decomposed forms. Each that's accepted agrees with Python's `idna` table. Changing a letter's case changed the host only for `ß`, `ς` and `ı`, which the owner has ruled on.
- 210,000 good and bad IPv6 addresses and networks against Python's `ipaddress`, with no difference.
- 4,000 random tables and 200,000 lookups against a new model, with and without `covers_www`, and with many duplicates, nested ranges and `www` labels. There was no difference.
- README.md's examples, a copied table, outcomes that are optional, empty or can't be copied, and a list with a byte order mark.
- Size. 200,000 names and as many lookups took under 0.2 s, with the option or without. 65,534 nested ranges and 10,000 lookups took 2.6 s. Megabytes of combining marks, labels, colons or digits took under 2 s.

### For the owner to decide
Each of these follows the rules as they're written, but could hurt a user. Each was seen.

README.md doesn't warn of these:
1. **`0.0.0.0` gets past a ban on loopback.** With `*` allowing, and `127.0.0.0/8` and `::1` denying, `0.0.0.0:80` and `[::]:80` are allowed. On Linux, a connection to `0.0.0.0` reached a listener on `127.0.0.1`. Should the limits say to deny those two as well?
2. **A range of addresses is taken for a name.** The patterns `192.168.1.10-20` and `192.168.1.x` are accepted, as host names. With the first denying and `*` allowing, `192.168.1.15:80` is allowed, and the range gets no warning. Should such a pattern be refused, or warned of?
3. **A one-word error page is a suffix list.** The text `Forbidden` is accepted as a list of one rule, and then `a.co.uk` and `b.co.uk` share an owner. That's the harm for which empty lists are refused. Is the advice to check a download enough?

README.md or NOTES.md names these gaps:

4. **Another `xn--` disguise gets through.** With `*` allowing and `!пример.рф` (`xn--e1afmkfd.xn--p1ai`) denying, `xn---e1afmkfd.xn--p1ai`, with a third hyphen, is allowed. Node's `domainToUnicode` decodes it to `пример.рф`. It's a different name in DNS, so it only matters to a caller that decodes it. The owner chose to take other `xn--` labels as written. Should those that begin with `xn---` be looked at again?
5. **`covers_www` can open a name that was denied.** With `a.com` allowing and `!a.com` denying, the option allows `www.a.com`, with no warning. With `github.io` allowing, it allows `www.github.io`, which may be a stranger's, and only `warnings` says so. Are both wanted?
6. **An IPv6 pattern without brackets swallows its port.** `2001:db8::1:443` is accepted as one address, so denying it doesn't deny `[2001:db8::1]:443`. README.md says this of destinations. Should it say so of patterns too?

The limits that the owner has already accepted behave as described: a list that's cut short, names that aren't resolved, NAT64, and `*:25` losing to a closer host part.

## 2027-01-06, at bf2483f
**No bug found.** This second review looked where the one above didn't.

### What was tried
Everything went through a separate program that added the package.
- Warnings, against a count of the owners whose hosts each pattern matches, with `covers_www`. That took in 116,000 patterns around the real Public Suffix List, and 277,000 around 3,000 random lists of nested wildcards and exceptions. No warning was missing, false or out of order.
- 500,000 good and damaged patterns, with ports, prefix lengths and brackets, against a separate reader of their grammar. There was no difference, and each printed pattern read back. About 100 odd patterns and destinations were tried by hand, such as numbers that overflow and a full-width `／` or `：`.
- The real list doubled, reversed, in capitals, with trailing dots, and with CR or CR LF. No split changed. A byte order mark in the middle, as when two files are joined, is refused at its line.
- 167,000 spellings of the letters that have a case, with accents, composed and decomposed. Of those that Node accepts, only the ones with `ẞ` give another host (see 3 below).
- The package from a caller's side. Hosts and destinations work as keys, and two spellings make one key. The compiler refuses a forged `Host`, one read from JSON, an edit to `entries`, and an answer that's kept while its table changes. 1,000 tasks read one table. A line break in a bad pattern is escaped in the log.
- A caller built as JavaScript and as WebAssembly. Both agreed with the native build on 100,000 patterns and 14,000 lookups. `stet prove deps` passes in the caller, and `stet release` in a copy of the package.
- Input chosen to be slow. 200,000 IPv6 networks that differ in only a few bits, or that use every prefix length, and 200,000 long names with the same ends, each took under 0.4 s to add or to look up. Names of a million Unicode characters took about 1 s at most. The slowest call was `warnings`, when the list and the table both have a rule at every depth of one name: 0.6 s for 2,000 labels, and 10 s for 5,000. No real list is like that.

### For the owner to decide
Each of these follows the rules as they're written, but could hurt a user. Each was seen. The six above are still open.

1. **The obvious way to check a resolved address lets IPv6 past a ban.** README.md says to resolve a name and look up the address too, but a destination can only be made from text. With `*` allowing, and `127.0.0.0/8` and `::1` denying, `Destination.parse("{address}:80")` is denied for the `addr.Addr` `127.0.0.1`, and allowed for `::1`, since it reads as `[::1:80]`. README.md says that IPv6 needs brackets, but not that an `addr.Addr` prints without them. Its `route` would refuse this, for having no port, and `addr.join_host_port` gives the right text. Should README.md show that step, or the package take an address and a port?
2. **A wildcard that denies does nothing under an exception that allows.** `!a.com` is the only single pattern for a site and all its subdomains. With it allowing, and `*.internal.a.com` and `*.a.com:25` denying, `db.internal.a.com:443` and `mail.a.com:25` are both allowed. The owner chose that order, and README.md gives it, but `add` accepts the two patterns and `warnings` is empty. Should a pattern that can never win be reported?
3. **Capitals can get a Unicode name past a ban.** With `*` allowing and `!strasse.de` denying, `https://straẞe.de/` is allowed, as `xn--strae-oqa.de:443`. Python's `idna` agrees, but Node 22 converts that name to `strasse.de`. It only hurts a caller that passes on the request's own text, which README.md says not to do. And `ΟΔΟΣ.gr` gets past `!οδος.gr`, as the owner has ruled, which only NOTES.md says. Should README.md tell users to list both forms of a name with `ß` or `ς`?
4. **An allowed name may not be safe to pass on.** With `!a.com` allowing, `-o.a.com:443` is allowed, which a command would take for an option. So is a name of 306 bytes, which is too long for DNS, and for the one byte that holds its length in SOCKS5. Only NOTES.md says that these are accepted, while README.md says to connect to what was returned. Should its limits name them?
