test "letter case and a trailing dot are dropped" {
  spelling = each("www.example.com", "WWW.Example.COM", "www.example.com.", "Www.Example.Com.")
  expect Host.parse(spelling).text == "www.example.com"
}

test "names in real use are accepted as they are" {
  name = each("localhost", "_dmarc.example.com", "r3---sn.cdn-.net", "163.com", "1.2.3.4a", "a.0xg")
  expect "{Host.parse(name)}" == name
}

expect Host.parse(each("", ".")) fails :empty
expect Host.parse(each(".com", "a..com", "a.com..", "..")) fails :empty_label

test "a URL, a port or a pattern isn't taken for a name" {
  expect Host.parse("example.com:443") fails :bad_character(':')
  expect Host.parse("evil.com/.example.com") fails :bad_character('/')
  expect Host.parse("example.com@evil.com") fails :bad_character('@')
  expect Host.parse("example%2ecom") fails :bad_character('%')
  expect Host.parse("evil.com\0.example.com") fails :bad_character('\0')
  expect Host.parse(" example.com") fails :bad_character(' ')
  expect Host.parse("*.example.com") fails :bad_character('*')
}

test "an IP address is refused in any spelling" {
  spelling =
    each("10.0.0.1", "10.0.0.1.", "127.1", "2130706433", "0X7F000001", "1.0x", "::1", "[::1]")
  expect Host.parse(spelling) fails :ip_address
}

expect "{HostError.bad_character('/')}" == "a host name can't contain U+002F"
