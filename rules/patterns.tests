import ../destinations/destinations { Destination }
import ./tables { PatternTable }

fn normal_form(spelling: Str) -> Text { "{Pattern.parse(spelling)}" }

test "a pattern prints in its normal form, which reads back" {
  (spelling, expected) = each(
    ("*.:25", "*:25"),
    ("!A.com.:8000-8099", "!a.com:8000-8099"),
    ("*.Bücher.de:80-80", "*.xn--bcher-kva.de:80"),
    ("a.com:1-65535", "a.com:1-65535"),
    ("10.0.0.0./8:443", "10.0.0.0/8:443"),
    ("10.1.2.3/32", "10.1.2.3"),
    ("::ffff:10.0.0.0/104", "10.0.0.0/8"),
    ("[::ffff:10.1.2.3]/128:22", "10.1.2.3:22"),
    ("::ffff:0:0/96", "0.0.0.0/0"),
    ("::fffe:0:0/95", "[::fffe:0:0]/95"),
    ("[2001:0DB8:0::]/32:443", "[2001:db8::]/32:443"),
    ("::/0", "[::]/0"),
    ("::1/128", "[::1]"),
    ("::1", "[::1]"),
    ("2001:db8::443", "[2001:db8::443]"),
    ("::1:0", "[::1:0]"),
    ("::1:8a", "[::1:8a]"),
    ("1:2:3:4:5:6:7:80", "[1:2:3:4:5:6:7:80]"),
    ("::ffff:10.0.0.1", "10.0.0.1"),
    ("[::1:80]", "[::1:80]"),
    ("2001:db8::1:443/128", "[2001:db8::1:443]"),
  )

  expect normal_form(spelling) == expected
  expect Pattern.parse(expected) == Pattern.parse(spelling)
}

test "a bad range of ports is refused" {
  range = each("", "0", "0-80", "080", "80-090", "80-65536", "80-", "-80", "1-2-3", "80,81", "*")
  expect Pattern.parse("a.com:{range}") fails e and e.problem == :bad_port
  expect Pattern.parse("a.com:90-80") fails e and e.problem == :backward_range
}

test "IPv6 that could end in a port or a range needs brackets" {
  spelling = each(
    "::1:80",
    "2001:db8::1:443",
    "::ffff:a00:1",
    "::1:10000",
    "::1:80-90",
    "2001:db8::/32:443",
    "::/0:80-90",
  )

  expect Pattern.parse(spelling) fails e and e.problem == :port_needs_brackets
}

test "a bad network is refused" {
  length = each("", "33", "08", "00", "+8", "8.", "8/8", "255.0.0.0", "18446744073709551624")
  expect Pattern.parse("10.0.0.0/{length}") fails e and e.problem == :bad_prefix_length
  expect Pattern.parse("::/129") fails e and e.problem == :bad_prefix_length
}

expect Pattern.parse(each("10.1.2.3/8", "::1/127", "::ffff:10.0.0.0/8", "::ffff:0:0/95")) fails e
  and e.problem == :bits_after_prefix

expect Pattern.parse(
  each("10.0.0.256", "127.1", "10/8", "[2001:db8::/32]", "[fe80::1%eth0]")
) fails e and e.problem == :bad_address

test "a pattern with a bad address gets the reason that the destination does" {
  address =
    each("10.0.0.256", "[fe80::1%eth0]", "127.1", "010.0.0.1", "１０.0.0.1", "[::g]", "[::1")
  pattern = address + each("", ":80", "/8", "/8:80-90")
  var policy = PatternTable<()>.new()
  expect Destination.parse(address) fails reason
    and policy.add(pattern, ()) fails e
    and "{e}" == "bad pattern {pattern}: {reason}"
}

test "what isn't an address or a network has to be a rule" {
  expect Pattern.parse(each("!10.0.0.1", "*.10.0.0.1", "!::1")) fails e
    and e.problem == :bad_name(:ip_address)
  expect Pattern.parse(each("!10.0.0.0/8", "a.com/8")) fails e
    and e.problem == :bad_name(:bad_character('/'))
  expect Pattern.parse("[10.0.0.1]") fails e and e.problem == :bad_name(:bad_character('['))
  expect Pattern.parse("https://a.com") fails e and e.problem == :url
}

test "a pattern that could be told several things gets one reason" {
  (spelling, problem) = each(
    ("*.10.0.x.1", PatternProblem.address_range),
    ("1.2.3.0x1", PatternProblem.address_range),
    ("10.0.x.1。", PatternProblem.address_range),
    ("10.0.x.1:0", PatternProblem.address_range),
    ("10.0.x.1/24", PatternProblem.bad_address),
    ("１０.0.x.1", PatternProblem.bad_address),
    ("a.com:80:443", PatternProblem.bad_address),
    ("::1:90-80", PatternProblem.bad_address),
    ("!10.0.0.256", PatternProblem.bad_name(:ip_address)),
    ("192.168.1.x/24", PatternProblem.bad_name(:bad_character('/'))),
    ("192.168.1.*", PatternProblem.bad_name(:bad_character('*'))),
    ("*a:80:443", PatternProblem.bad_name(:bad_character('*'))),
    ("10..x.1", PatternProblem.bad_name(:empty_label)),
  )

  expect Pattern.parse(spelling) fails e and e.problem == problem
}

test "each refusal has a message" {
  (spelling, reason) = each(
    ("ws://a", "a pattern can't be a URL"),
    ("a:0", "a port is a number from 1 to 65535, without leading zeros"),
    ("a:2-1", "the range of ports goes backward"),
    ("::/00", "a prefix length is a number up to 32, or 128 for IPv6, without leading zeros"),
    (
      "::1:80",
      "IPv6 that could end in a port needs brackets, as in [::1]:80, [::1:80] or [fc00::]/7:80",
    ),
    ("::1/8", "the address has bits set after the prefix"),
    ("10.x.x.x", "for a range of addresses, write a network, such as 192.168.1.0/24"),
  )

  expect Pattern.parse(spelling) fails e and "{e}" == "bad pattern {spelling}: {reason}"
}
