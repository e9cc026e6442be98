// README.md's example of a proxy.
import hostrules { Destination, PatternTable }

type Action = allow | deny

// Returns where to connect, or none if the request is to be refused.
fn route(policy: PatternTable<Action>, request: Str) -> Destination? {
  destination = Destination.parse(request) catch _ { return none }

  // With no port, it would get past every pattern that has one.
  if destination.port is none { return none }
  if policy.lookup(destination)?.outcome == :allow { destination } else { none }
}

test "a proxy" {
  var policy = PatternTable<Action>.new()
  policy.add("*.example.com:443", :allow)
  policy.add("!ads.example.com", :deny)
  policy.add("10.0.0.0/8:8000-8099", :allow)
  policy.add("10.0.0.1", :deny)

  expect route(policy, "HTTPS://WWW.Example.com./a?b")?.text() == "www.example.com:443"
  expect route(policy, "[::ffff:10.1.2.3]:8080")?.text() == "10.1.2.3:8080"
  expect route(policy, "http://www.example.com/") is none
  expect route(policy, "ads.example.com:443") is none
  expect route(policy, "10.0.0.1:8080") is none
  expect route(policy, "https://www.example.com@evil.com/") is none
}
