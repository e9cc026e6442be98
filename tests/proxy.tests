// README.md's examples of a proxy.
import addr
import hostrules { Destination, PatternTable }

type Action = allow | deny

// Returns where to connect, or none if the request is to be refused.
fn route(policy: PatternTable<Action>, request: Str) -> Destination? {
  destination = Destination.parse(request) catch _ { return none }

  // With no port, it would get past every pattern that has one.
  if destination.port is none { return none }
  if policy.lookup(destination)?.outcome == :allow { destination } else { none }
}

test "a proxy" {
  var policy = PatternTable<Action>.new()
  policy.add("*.example.com:443", :allow)
  policy.add("!ads.example.com", :deny)
  policy.add("10.0.0.0/8:8000-8099", :allow)
  policy.add("10.0.0.1", :deny)

  expect route(policy, "HTTPS://WWW.Example.com./a?b")?.text() == "www.example.com:443"
  expect route(policy, "[::ffff:10.1.2.3]:8080")?.text() == "10.1.2.3:8080"
  expect route(policy, "http://www.example.com/") is none
  expect route(policy, "ads.example.com:443") is none
  expect route(policy, "10.0.0.1:8080") is none
  expect route(policy, "https://www.example.com@evil.com/") is none
}

// Whether the proxy may connect to an address that a name resolved to.
fn may_connect(policy: PatternTable<Action>, address: addr.Addr, port: u16) -> Bool {
  // An address prints without brackets, and join_host_port adds them for IPv6.
  destination = Destination.parse(addr.join_host_port("{address}", port)) catch _ { return false }
  policy.lookup(destination)?.outcome == :allow
}

test "a resolved address" {
  var policy = PatternTable<Action>.new()
  policy.add("*:443", :allow)
  policy.add("127.0.0.0/8", :deny)
  policy.add("::1", :deny)

  outside = addr.parse(each("192.0.2.1", "2001:db8::1:80")) else panic("it's an address")
  expect may_connect(policy, outside, 443) and not may_connect(policy, outside, 80)

  loopback = addr.parse(each("127.0.0.1", "::1", "0.0.0.0", "::")) else panic("it's an address")
  expect not may_connect(policy, loopback, 443)
}
