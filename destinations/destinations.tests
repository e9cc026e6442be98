fn normal_form(spelling: Str) -> Text { "{Destination.parse(spelling)}" }

test normal_form {
  "A.com.:25"                    => "a.com:25"
  "Bücher.de。:1"                => "xn--bcher-kva.de:1"
  "10.1.2.3.example.com"         => "10.1.2.3.example.com"
  "10.0.0.1."                    => "10.0.0.1"
  "10.0.0.1。:80"                => "10.0.0.1:80"
  "::ffff:10.0.0.1"              => "10.0.0.1"
  "[0:0:0:0:0:FFFF:0a00:1]:80"   => "10.0.0.1:80"
  "[2001:DB8:0:0:0:0:0:1]:65535" => "[2001:db8::1]:65535"
  "1::"                          => "[1::]"
  "1:0:0:2:0:0:3:4"              => "[1::2:0:0:3:4]"
  "1:0:0:2:0:0:0:3"              => "[1:0:0:2::3]"
  "[1::2:3:4:5:6:7]"             => "[1:0:2:3:4:5:6:7]"
}

test "only a mapped address counts as the IPv4 address inside it" {
  expect normal_form("64:ff9b::10.0.0.1") == "[64:ff9b::a00:1]"
  expect normal_form("2002:a00:1::") == "[2002:a00:1::]"
  expect normal_form("::10.0.0.1") == "[::a00:1]"
}

test "a destination gives its name or address, and any port" {
  expect Destination.parse("A.com:443")
    == Destination { target: :name(Host.parse("a.com")), port: 443 }
  expect Destination.parse("[::1]") == Destination { target: :address(:v6(0, 1)), port: none }
}

test "an address of all zeros is refused in every spelling" {
  bare = each("::", "0::0", "0000:0:0:0:0:0:0:0", "::0.0.0.0", "::FFFF:0:0", "::ffff:0.0.0.0")
  expect Destination.parse(bare) fails :unspecified_address

  host = each("0.0.0.0", "0.0.0.0.", "0.0.0.0。", "[{bare}]", "[0:0:0:0:0:0:0:0]")
  spelling = each(host, "{host}:80", "wss://{host}/", "https://{host}/", "http://{host}:8080/")
  expect Destination.parse(spelling) fails :unspecified_address
}

test "the addresses that are nearly all zeros are accepted" {
  spelling = each("0.0.0.1", "1.0.0.0", "[::1]", "[0:0:0:1::]", "[64:ff9b::]", "[2002::]")
  expect normal_form(spelling) == spelling
}

test "IPv6 that could end in a port needs brackets" {
  spelling = each(
    "::1:80",
    "2001:db8::1:443",
    "::ffff:a00:1",
    "::1:10000",
    "::1:65535",
    "1:::80",
    "1::2:3:4:5:6:7",
    "::ffff:10.0.0.1:80",
    "1:2:3:4:5:6:7:8:80",
  )

  expect Destination.parse(spelling) fails :port_needs_brackets
  expect Destination.parse("http://{spelling}/") fails :missing_brackets
}

test "IPv6 with a range or a prefix length is a bad address, which brackets wouldn't mend" {
  expect Destination.parse(each("::1:80-90", "2001:db8::/32:443", "::1:90-80")) fails :bad_address
}

test "other IPv6 is one address with no port" {
  bare = each(
    "::1",
    "2001:db8::443",
    "::1:0",
    "::1:080",
    "::1:8a",
    "1:2:3:4:5:6:7:80",
    "::ffff:10.0.0.1",
  )
  expect Destination.parse(bare) == Destination.parse("[{bare}]")
  expect Destination.parse(bare).port is none
  expect normal_form("[::1:80]") == "[::1:80]"
}

test "a bad port is refused" {
  port = each(
    "",
    "0",
    "080",
    "65536",
    "+80",
    "-1",
    " 80",
    "80 ",
    "80.",
    "80-81",
    "８０",
    "0x50",
    "18446744073709551696",
  )
  expect Destination.parse("{each("a.com", "10.0.0.1", "[::1]")}:{port}") fails :bad_port
}

test "other ways to write IPv4 are refused" {
  spelling =
    each("127.1", "2130706433", "010.0.0.1", "0x7f.0.0.1", "1.2.3.256", "１０.0.0.1", "10。0.0.1")
  expect Destination.parse(spelling + each("", ":80")) fails :bad_address
}

test "a zone or malformed IPv6 is refused" {
  spelling = each(
    "[fe80::1%eth0]",
    "fe80::1%eth0",
    "[::1",
    "[10.0.0.1:80]",
    "::1]",
    "::1]:80",
    "[[::1]]",
    "[::1]80",
    "[::1].",
    "::1.",
    "::ffff:10.0.0.1.",
    "::ffff:010.0.0.1",
    "1:2:3:4:5:6:7:8:0",
    "::1:65536",
    "[::1]:80:80",
    "[::]/0",
  )
  expect Destination.parse(spelling) fails :bad_address
}

test "anything else is refused as a name is" {
  expect Destination.parse(each("", ":80")) fails :bad_name(:empty)
  expect Destination.parse(each("a.com/path", "10.0.0.0/8")) fails :bad_name(:bad_character('/'))
  expect Destination.parse(each("[10.0.0.1]", "[a.com]:80")) fails :bad_name(:bad_character('['))
  expect Destination.parse("a.com：80") fails :bad_name(:bad_character(':'))
  expect Destination.parse("*:80") fails :bad_name(:bad_character('*'))
  expect Destination.parse("10.0.0.1..") fails :bad_name(:empty_label)
  expect Destination.parse("xn--example-.com:443") fails :bad_name(:disguised_label)
}

test "a URL gives its host, and its port or the scheme's" {
  (url, expected) = each(
    ("HTTPS://WWW.Example.com./a b?q=@x", "www.example.com:443"),
    ("ws://Bücher.de:8080#x", "xn--bcher-kva.de:8080"),
    ("http://good.com#@evil.com", "good.com:80"),
    ("http://[::FFFF:a00:1]/", "10.0.0.1:80"),
    ("wSs://10.0.0.1.", "10.0.0.1:443"),
    ("ws://[::1]?:81", "[::1]:80"),
    ("https://[::1]:80", "[::1]:80"),
  )

  expect normal_form(url) == expected
}

test "the rest of a URL is ignored" (rest: Text) {
  expect normal_form("https://a.com{each("/", "?", "#")}{rest}") == "a.com:443"
}

test "a URL that could be read as another host is refused" {
  expect Destination.parse(
    each("https://good.com@evil.com/", "ws://good.com:80@evil.com", "http://@a.com")
  ) fails :user_in_url
  expect Destination.parse(`https://good.com\.evil.com/`) fails :bad_name(:bad_character('\\'))
  expect Destination.parse("http://%61.com/") fails :bad_name(:bad_character('%'))
  expect Destination.parse("http://good.com\u{ff0f}.evil.com") fails :bad_name(:bad_character('/'))
  expect Destination.parse(each("https:///a.com", "http://")) fails :bad_name(:empty)
  expect Destination.parse("https://xn--example-.com/") fails :bad_name(:disguised_label)
  expect Destination.parse(each("http://127.1/", "http://2130706433/")) fails :bad_address
  expect Destination.parse(
    each("http://::1/", "http://::1:80", "ws://::ffff:10.0.0.1")
  ) fails :missing_brackets
  expect Destination.parse(each("http://a.com:/", "http:/a.com", `http:\\a.com`)) fails :bad_port
  expect Destination.parse(
    each("ftp://a.com/", "://a.com", " http://a.com", "httpſ://a.com")
  ) fails :unknown_scheme
}

test "those characters are refused anywhere in a URL's host and port" {
  authority = each("a.com:80", "10.0.0.1:80", "[::1]:80")
  c = each('@', '\\', '%', ' ', '\t', '\r', '\n', '\u{c}', '\u{85}', '\u{a0}', '\u{3000}')
  for at in 0..=authority.size {
    expect Destination.parse("http://{authority[..at]}{c}{authority[at..]}/") fails _
  }
}

test "each refusal has a message" {
  expect "{DestinationError.bad_name(:empty)}" == "the host name is empty"
  expect "{DestinationError.bad_address}"
    == "an address is four decimal numbers without leading zeros, or IPv6 without a zone"
  expect "{DestinationError.bad_port}"
    == "a port is a number from 1 to 65535, without leading zeros"
  expect "{DestinationError.unknown_scheme}"
    == "a URL has to begin with http://, https://, ws:// or wss://"
  expect "{DestinationError.user_in_url}"
    == "a URL can't have a user name or an @ in front of its host"
  expect "{DestinationError.missing_brackets}" == "an IPv6 address in a URL needs brackets"
  expect "{DestinationError.port_needs_brackets}"
    == "IPv6 that could end in a port needs brackets, as in [::1]:80 or [::1:80]"
  expect "{DestinationError.unspecified_address}"
    == "0.0.0.0 and :: can't be destinations, since connecting to them reaches loopback"
}

// With so few values, runs of zeros and mapped addresses are common.
table Group | value: u64 {
  zero      | 0
  one       | 1
  mixed     | 0xa0b
  full      | 0xffff
}

test "an address's printed form reads back" (groups: [Group; 8], is_mapped: Bool, port: Port?) {
  var written = groups.map(group => group.value.hex(4))
  if is_mapped { written = ["::FFFF", written[6], written[7]] }
  spelling = "[{written.join(":")}]" + (port.map(n => ":{n}") else "")
  if written.all(group => group == "0000" or group == "::FFFF")
      or groups == [:zero, :zero, :zero, :zero, :zero, :full, :zero, :zero] {
    expect Destination.parse(spelling) fails :unspecified_address
    return
  }

  destination = Destination.parse(spelling)
  expect destination.port == port
  expect Destination.parse("{destination}") == destination
}

test "so does that of any text that's accepted" (spelling: Text) {
  destination = Destination.parse(spelling) catch _ { return }
  expect Destination.parse("{destination}") == destination
}
