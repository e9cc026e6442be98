// README.md's example of a table that covers www names.
import hostrules { Destination, Host, PatternTable, SuffixList }

type Action = allow | deny

test "a site and its www name" {
  var policy = PatternTable<Action>.new(covers_www: true)
  policy.add("example.com", :allow)
  policy.add("www.example.com:25", :deny)

  expect policy.closest(Host.parse("www.example.com"))?.outcome == :allow
  expect policy.lookup(Destination.parse("www.example.com:25"))?.outcome == :deny
  expect policy.closest(Host.parse("mail.example.com")) is none

  // Under a shared suffix, the www name may be a stranger's.
  policy.add("github.io", :allow)
  expect "{policy.warnings(SuffixList.parse("github.io"))[0]}"
    == "github.io also matches www.github.io, which may have another owner"
}
