# Reviews

## 2027-01-06, at 8dfed0b
**No bug found.**

### What was tried
Everything went through a separate program that added the package, as a user would.
- The real Public Suffix List (9,506 rules), with 48,000 hosts, against libpsl. They differ only on the parents of wildcards, such as `kobe.jp`, which the owner has ruled on.
- 330,000 odd URLs against Node. Wherever both accept one, they agree on the host and port, except that mapped addresses become IPv4, as they should. Each printed destination read back.
- 400,000 Unicode names, with combining marks, Hangul and decomposed forms. Each that's accepted agrees with Python's `idna` table. Changing a letter's case changed the host only for `ß`, `ς` and `ı`, which the owner has ruled on.
- 210,000 good and bad IPv6 addresses and networks against Python's `ipaddress`, with no difference.
- 4,000 random tables and 200,000 lookups against a new model, with and without `covers_www`, and with many duplicates, nested ranges and `www` labels. There was no difference.
- README.md's examples, a copied table, outcomes that are optional, empty or can't be copied, and a list with a byte order mark.
- Size. 200,000 names and as many lookups took under 0.2 s, with the option or without. 65,534 nested ranges and 10,000 lookups took 2.6 s. Megabytes of combining marks, labels, colons or digits took under 2 s.

### For the owner to decide
Each of these follows the rules as they're written, but could hurt a user. Each was seen.

README.md doesn't warn of these:
1. **`0.0.0.0` gets past a ban on loopback.** With `*` allowing, and `127.0.0.0/8` and `::1` denying, `0.0.0.0:80` and `[::]:80` are allowed. On Linux, a connection to `0.0.0.0` reached a listener on `127.0.0.1`. Should the limits say to deny those two as well?
2. **A range of addresses is taken for a name.** The patterns `192.168.1.10-20` and `192.168.1.x` are accepted, as host names. With the first denying and `*` allowing, `192.168.1.15:80` is allowed, and the range gets no warning. Should such a pattern be refused, or warned of?
3. **A one-word error page is a suffix list.** The text `Forbidden` is accepted as a list of one rule, and then `a.co.uk` and `b.co.uk` share an owner. That's the harm for which empty lists are refused. Is the advice to check a download enough?

README.md or NOTES.md names these gaps:

4. **Another `xn--` disguise gets through.** With `*` allowing and `!пример.рф` (`xn--e1afmkfd.xn--p1ai`) denying, `xn---e1afmkfd.xn--p1ai`, with a third hyphen, is allowed. Node's `domainToUnicode` decodes it to `пример.рф`. It's a different name in DNS, so it only matters to a caller that decodes it. The owner chose to take other `xn--` labels as written. Should those that begin with `xn---` be looked at again?
5. **`covers_www` can open a name that was denied.** With `a.com` allowing and `!a.com` denying, the option allows `www.a.com`, with no warning. With `github.io` allowing, it allows `www.github.io`, which may be a stranger's, and only `warnings` says so. Are both wanted?
6. **An IPv6 pattern without brackets swallows its port.** `2001:db8::1:443` is accepted as one address, so denying it doesn't deny `[2001:db8::1]:443`. README.md says this of destinations. Should it say so of patterns too?

The limits that the owner has already accepted behave as described: a list that's cut short, names that aren't resolved, NAT64, and `*:25` losing to a closer host part.
