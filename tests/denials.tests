// Tries to get past a denial, in a table that allows everything else.
import hostrules { Destination, PatternTable }

type Verdict = allowed | denied | bad_pattern | bad_destination

fn verdict(denials: Str, request: Str) -> Verdict {
  var policy = PatternTable<Verdict>.new()
  policy.add("*", :allowed)
  for pattern in denials.words() {
    policy.add(pattern, :denied) catch _ { return :bad_pattern }
  }

  destination = Destination.parse(request) catch _ { return :bad_destination }
  policy.lookup(destination)?.outcome else panic("* matches everything")
}

test "an address of all zeros doesn't get past a ban on loopback" {
  request = each(
    "0.0.0.0",
    "0.0.0.0:80",
    "0.0.0.0.:80",
    "http://0.0.0.0:8080/",
    "::",
    "[::]:80",
    "https://[0:0:0:0:0:0:0:0]/",
    "[::ffff:0.0.0.0]:80",
  )

  expect verdict("127.0.0.0/8 ::1", request) == :bad_destination
}

test "IPv6 without brackets doesn't swallow a port" {
  expect verdict("::1", "::1:80") == :bad_destination
  expect verdict("2001:db8::1:443", "[2001:db8::1]:443") == :bad_pattern
  expect verdict("::1 [2001:db8::1]:443", each("[::1]:80", "[2001:db8::1]:443")) == :denied
}

test "a range of addresses isn't taken for a name" {
  range = each("192.168.1.10-20", "192.168.1.x", "192.168.1.X.:80", "!192.168.1.xxx")
  expect verdict(range, "192.168.1.15:80") == :bad_pattern
  expect verdict("192.168.1.0/24", "192.168.1.15:80") == :denied
}
