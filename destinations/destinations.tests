fn normal_form(spelling: Str) -> Text { "{Destination.parse(spelling)}" }

test normal_form {
  "A.com.:25"                    => "a.com:25"
  "Bücher.de。:1"                => "xn--bcher-kva.de:1"
  "10.1.2.3.example.com"         => "10.1.2.3.example.com"
  "10.0.0.1."                    => "10.0.0.1"
  "10.0.0.1。:80"                => "10.0.0.1:80"
  "::ffff:10.0.0.1"              => "10.0.0.1"
  "[0:0:0:0:0:FFFF:0a00:1]:80"   => "10.0.0.1:80"
  "[2001:DB8:0:0:0:0:0:1]:65535" => "[2001:db8::1]:65535"
  "::1:80"                       => "[::1:80]"
  "::"                           => "[::]"
  "1:0:0:2:0:0:3:4"              => "[1::2:0:0:3:4]"
  "1:0:0:2:0:0:0:3"              => "[1:0:0:2::3]"
  "1::2:3:4:5:6:7"               => "[1:0:2:3:4:5:6:7]"
}

test "only a mapped address counts as the IPv4 address inside it" {
  expect normal_form("64:ff9b::10.0.0.1") == "[64:ff9b::a00:1]"
  expect normal_form("2002:a00:1::") == "[2002:a00:1::]"
  expect normal_form("::10.0.0.1") == "[::a00:1]"
}

test "a destination gives its name or address, and any port" {
  expect Destination.parse("A.com:443")
    == Destination { target: :name(Host.parse("a.com")), port: 443 }
  expect Destination.parse("[::1]") == Destination { target: :address(:v6(0, 1)), port: none }
}

test "a bad port is refused" {
  port = each(
    "",
    "0",
    "080",
    "65536",
    "+80",
    "-1",
    " 80",
    "80 ",
    "80.",
    "80-81",
    "８０",
    "0x50",
    "18446744073709551696",
  )
  expect Destination.parse("{each("a.com", "10.0.0.1", "[::1]")}:{port}") fails :bad_port
}

test "other ways to write IPv4 are refused" {
  spelling =
    each("127.1", "2130706433", "010.0.0.1", "0x7f.0.0.1", "1.2.3.256", "１０.0.0.1", "10。0.0.1")
  expect Destination.parse(spelling + each("", ":80")) fails :bad_address
}

test "a zone or malformed IPv6 is refused" {
  spelling = each(
    "[fe80::1%eth0]",
    "fe80::1%eth0",
    "[::1",
    "::1]",
    "::1]:80",
    "[[::1]]",
    "[::1]80",
    "[::1].",
    "::1.",
    "::ffff:10.0.0.1.",
    "::ffff:10.0.0.1:80",
    "::ffff:010.0.0.1",
    "1:2:3:4:5:6:7:8:80",
    "[::1]:80:80",
    "[::]/0",
  )
  expect Destination.parse(spelling) fails :bad_address
}

test "anything else is refused as a name is" {
  expect Destination.parse(each("", ":80")) fails :bad_name(:empty)
  expect Destination.parse(each("a.com/path", "10.0.0.0/8")) fails :bad_name(:bad_character('/'))
  expect Destination.parse(each("[10.0.0.1]", "[a.com]:80")) fails :bad_name(:bad_character('['))
  expect Destination.parse("a.com：80") fails :bad_name(:bad_character(':'))
  expect Destination.parse("*:80") fails :bad_name(:bad_character('*'))
  expect Destination.parse("10.0.0.1..") fails :bad_name(:empty_label)
  expect Destination.parse("xn--example-.com:443") fails :bad_name(:disguised_label)
}

// With so few values, runs of zeros and mapped addresses are common.
table Group | value: u64 {
  zero      | 0
  one       | 1
  mixed     | 0xa0b
  full      | 0xffff
}

test "an address's printed form reads back" (groups: [Group; 8], is_mapped: Bool, port: Port?) {
  var written = groups.map(group => group.value.hex(4))
  if is_mapped { written = ["::FFFF", written[6], written[7]] }
  destination = Destination.parse("[{written.join(":")}]" + (port.map(n => ":{n}") else ""))
  expect destination.port == port
  expect Destination.parse("{destination}") == destination
}

test "so does that of any text that's accepted" (spelling: Text) {
  destination = Destination.parse(spelling) catch _ { return }
  expect Destination.parse("{destination}") == destination
}
