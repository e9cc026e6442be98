// Tries to get past a denial, in a table that allows everything else.
import hostrules { Destination, Host, PatternTable, SuffixList }

type Verdict = allowed | denied | bad_pattern | bad_destination

fn verdict(denials: Str, request: Str) -> Verdict {
  var policy = PatternTable<Verdict>.new()
  policy.add("*", :allowed)
  for pattern in denials.words() {
    policy.add(pattern, :denied) catch _ { return :bad_pattern }
  }

  destination = Destination.parse(request) catch _ { return :bad_destination }
  policy.lookup(destination)?.outcome else panic("* matches everything")
}

test "an address of all zeros doesn't get past a ban on loopback" {
  request = each(
    "0.0.0.0",
    "0.0.0.0:80",
    "0.0.0.0.:80",
    "http://0.0.0.0:8080/",
    "::",
    "[::]:80",
    "https://[0:0:0:0:0:0:0:0]/",
    "[::ffff:0.0.0.0]:80",
  )

  expect verdict("127.0.0.0/8 ::1", request) == :bad_destination
}

test "IPv6 without brackets doesn't swallow a port" {
  expect verdict("::1", "::1:80") == :bad_destination
  expect verdict("2001:db8::1:443", "[2001:db8::1]:443") == :bad_pattern
  expect verdict("::1 [2001:db8::1]:443", each("[::1]:80", "[2001:db8::1]:443")) == :denied
}

test "a range of addresses isn't taken for a name" {
  range = each("192.168.1.10-20", "192.168.1.x", "192.168.1.X.:80", "!192.168.1.xxx")
  expect verdict(range, "192.168.1.15:80") == :bad_pattern
  expect verdict("192.168.1.0/24", "192.168.1.15:80") == :denied
}

test "only a pattern is refused for looking like such a range" {
  name = each("192.168.1.x", "192.168.1.10-20")
  expect verdict("", "{name}:80") == :allowed
  expect SuffixList.parse(name).suffix(Host.parse("a.{name}")) == name
}

// The ways to write one number of an address, and others with it.
type Notation = number | range | letter | letters

fn written_as(notation: Notation, number: u8) -> Text {
  match notation {
    :number => "{number}"
    :range => "{number}-255"
    :letter => "x"
    :letters => "XXX"
  }
}

test "what's written for some addresses denies them, or is refused" (
  numbers: [u8; 4],
  notations: [Notation; 3],
) {
  first = written_as(each(:number, :range), numbers[0])
  rest = [0, 1, 2].map(i => written_as(notations[i], numbers[i + 1])).join(".")
  pattern = "{each("", "*.", "!")}{first}.{rest}{each("", ".", ":80")}"
  expect verdict(pattern, "{numbers.map(number => "{number}").join(".")}:80") != :allowed
}

fn reason_for_destination(spelling: Str) -> Text {
  _ = Destination.parse(spelling) catch e { return "{e}" }
  "accepted"
}

test "a pattern with a bad address gets the reason that the destination does" {
  address =
    each("10.0.0.256", "[fe80::1%eth0]", "127.1", "010.0.0.1", "１０.0.0.1", "[::g]", "[::1")
  pattern = address + each("", ":80", "/8", "/8:80-90")
  var policy = PatternTable<()>.new()
  expect policy.add(pattern, ()) fails e
    and "{e}" == "bad pattern {pattern}: {reason_for_destination(address)}"
}

test "a third hyphen doesn't disguise a name" {
  expect verdict("!пример.рф", "xn---e1afmkfd.xn--p1ai") == :bad_destination
  expect verdict("!пример.рф", "xn--e1afmkfd.xn--p1ai") == :denied
}
