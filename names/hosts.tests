import unicode
import ./punycode

test "letter case and a trailing dot are dropped" {
  spelling = each("www.example.com", "WWW.Example.COM", "www.example.com.", "Www.Example.Com.")
  expect Host.parse(spelling).text == "www.example.com"
}

test "names in real use are accepted as they are" {
  name = each("localhost", "_dmarc.example.com", "r3---sn.cdn-.net", "163.com", "1.2.3.4a", "a.0xg")
  expect "{Host.parse(name)}" == name
}

expect Host.parse(each("", ".")) fails :empty
expect Host.parse(each(".com", "a..com", "a.com..", "..")) fails :empty_label

test "a URL, a port or a pattern isn't taken for a name" {
  expect Host.parse("example.com:443") fails :bad_character(':')
  expect Host.parse("evil.com/.example.com") fails :bad_character('/')
  expect Host.parse("example.com@evil.com") fails :bad_character('@')
  expect Host.parse("example%2ecom") fails :bad_character('%')
  expect Host.parse("evil.com\0.example.com") fails :bad_character('\0')
  expect Host.parse(" example.com") fails :bad_character(' ')
  expect Host.parse("*.example.com") fails :bad_character('*')
}

test "an IP address is refused in any spelling" {
  spelling =
    each("10.0.0.1", "10.0.0.1.", "127.1", "2130706433", "0X7F000001", "1.0x", "::1", "[::1]")
  expect Host.parse(spelling) fails :ip_address
}

test "a name that ends in a number is refused, whatever comes before it" {
  number = each("9", "0123456789", "0x0123456789abcdef", "0XABCDEF", "０ｘｆ")
  expect Host.parse("{each("", "example.", "bücher.de.")}{number}") fails :ip_address
}

// A program that decodes these gets example.com, 127.0.0.1 or an empty label.
test "a name that's disguised as an international one is refused" {
  spelling = each(
    "xn--example-.com",
    "XN--Example-.com.",
    "127.0.0.xn--1-",
    "a.xn--.com",
    "xn--example-.bücher.de",
    "ｘｎ－－example－.com",
  )

  expect Host.parse(spelling) fails :disguised_label
}

test "a disguised name that has another fault is refused for that one" {
  expect Host.parse("xn--a-.1") fails :ip_address
  expect Host.parse("xn--a-..com") fails :empty_label
  expect Host.parse("xn--a-.com:443") fails :bad_character(':')
  expect Host.parse("xn---a.1") fails :ip_address
  expect Host.parse(each("xn---.com", "xn---a.xn--b-")) fails :disguised_label
}

test "other labels with xn-- or a final hyphen are accepted" {
  name = each(
    "xn--bcher-kva.de",
    "xn--e1afmkfd.xn--p1ai",
    "xn--a.com",
    "example-.com",
    "axn--b-.com",
    "axn---b.com",
  )
  expect Host.parse(name).text == name
  expect Host.parse("bücher-.de").text == "xn--bcher--3ya.de"
}

test "so is a third hyphen that's one of the label's own characters" {
  (unicode_name, name) = each(("-aü.de", "xn---a-yka.de"), ("-ü.de", "xn----eha.de"))

  expect Host.parse(each(unicode_name, name)).text == name
}

test "so are the Unicode names that only browsers refuse" {
  expect Host.parse(each("a⿰b.com", "\u{301}a.com")) succeeds
}

test "each refusal has a message" {
  expect "{HostError.bad_character('/')}" == "a host name can't contain U+002F"
  expect "{HostError.empty}" == "the host name is empty"
  expect "{HostError.empty_label}" == "the host name has an empty label"
  expect "{HostError.disguised_label}"
    == "an xn-- label can't end with a hyphen, which disguises another name"
  expect "{HostError.extra_hyphen}"
    == "a label that begins with xn--- and has no later hyphen disguises another name"
}

test "a Unicode name is the same host as its ASCII form" {
  spelling = each("bücher.de", "BÜCHER.DE.", "bu\u{308}cher.de", "bücher。de。", "XN--BCHER-KVA.de")
  expect Host.parse(spelling).text == "xn--bcher-kva.de"
}

expect Host.parse("WWW.Bücher.de").text == "www.xn--bcher-kva.de"
expect Host.parse("食狮.公司.cn").text == "xn--85x722f.xn--55qx5d.cn"
expect Host.parse("ｅｘａｍｐｌｅ．ＣＯＭ").text == "example.com"

test "ß and ς are letters of their own, as in browsers" {
  expect Host.parse(each("faß.de", "FAẞ.DE")).text == "xn--fa-hia.de"
  expect Host.parse("βόλος.com").text == "xn--nxasmm1c.com"
  expect Host.parse("ΒΌΛΟΣ.com").text == "xn--nxasmq6b.com"
}

test "Unicode can't hide what's refused in ASCII" {
  expect Host.parse("evil.com\u{ff0f}.example.com") fails :bad_character('/')
  expect Host.parse("ü@example.com") fails :bad_character('@')
  expect Host.parse("１０.０.０.１") fails :ip_address
  expect Host.parse("ü。。com") fails :empty_label
  expect Host.parse("。") fails :empty
}

test "invisible characters and hidden dots are refused" {
  c = each('\u{ad}', '\u{200d}', '\u{202e}', '\u{a0}', '\u{fe0f}', '\u{3164}', '\u{fffd}', '⒈', '․')
  expect Host.parse("exam{c}ple.com") fails :bad_character(c)
}

test "so are controls, line breaks, and private or unassigned characters" {
  c = each('\u{85}', '\u{1680}', '\u{2028}', '\u{2029}', '\u{e000}', '\u{fffc}', '\u{10ffff}')
  expect Host.parse("exam{c}ple.com") fails :bad_character(c)
}

// Its compatibility form is 。, which other programs may split at.
expect Host.parse("a\u{fe12}example.com") fails :bad_character('\u{fe12}')

fn normal_form(spelling: Str) -> Text? {
  (Host.parse(spelling) catch _ { return none }).text
}

test "each of the four dots separates labels, and may end a name" {
  dot = each(".", "。", "．", "｡")
  end = each("", ".", "。", "．", "｡")
  expect Host.parse("a{dot}example.com{end}").text == "a.example.com"
  expect Host.parse("ü{dot}bücher{dot}de{end}").text == "xn--tda.xn--bcher-kva.de"
  expect Host.parse("a{dot}{dot}com{end}") fails :empty_label
  if end != "" { expect Host.parse("a.com{dot}{end}") fails :empty_label }
}

test "no other character adds a label or takes one away" {
  for code in 0..0x11_0000 {
    c = Char.of(u32(code)) else continue
    text = normal_form("a{c}b.com") else continue
    expect text.count(".") == if code is 0x2e | 0x3002 | 0xff0e | 0xff61 { 2 } else { 1 }
    expect text.ends_with(".com") and normal_form(text) == text
  }
}

test "every letter that has two cases gives the same host in both" {
  for code in 0..0x2_0000 {
    capital = Char.of(u32(code)) else continue
    small = unicode.lower("{capital}")
    if small != "{capital}" {
      expect normal_form("a{capital}.com.") == normal_form("a{small}.com")
    }
  }
}

test "capitals change the host only for the letters that they lose" {
  var changed = ""
  for code in 0..0x2_0000 {
    small = Char.of(u32(code)) else continue
    capital = unicode.upper("{small}")
    if capital != "{small}" and normal_form("a{capital}.com") != normal_form("a{small}.com") {
      changed.push_char(small)
    }
  }

  expect changed == "ßıς"
}

test "a character gives the same host whether or not it's decomposed" {
  for code in 0..0x3_0000 {
    c = Char.of(u32(code)) else continue
    parts = unicode.nfd("{c}")
    if parts != "{c}" {
      expect normal_form("a{parts}.com") == normal_form("a{c}.com")
    }
  }
}

// Some spellings of a few letters, each with the letter that it stands for.
table Letter | written: Str | folded: Str {
  plain      | "a"          | "a"
  capital    | "A"          | "a"
  wide       | "Ａ"         | "a"
  hyphen     | "-"          | "-"
  underscore | "_"          | "_"
  accented   | "Ü"          | "ü"
  decomposed | "u\u{308}"   | "ü"
  ligature   | "ﬁ"          | "fi"
  sharp_s    | "ẞ"          | "ß"
  han        | "食"         | "食"
  astral     | "𐐀"          | "𐐨"
}

type Label = List<Letter> where it.size > 0

// The repeats take labels and names past DNS's limits, where no letter may be lost.
test "each label is converted whole, and apart from the others" (labels: List<Label>) {
  (letter_repeats, label_repeats) = each((1, 1), (70, 1), (1, 130))
  var spelling = "", expected = ""
  for label in labels {
    folded = label.map(letter => letter.folded).join("").repeat(letter_repeats)
    spelling.add(label.map(letter => letter.written).join("").repeat(letter_repeats) + ".")
    expected.add(if folded.is_ascii() { "{folded}." } else { "xn--{punycode.encode(folded)}." })
  }

  expect normal_form(spelling.repeat(label_repeats) + "com")
    == expected.repeat(label_repeats) + "com"
}

test "a normal form is its own normal form" (spelling: Text) {
  if normal_form(spelling) is some(text) { expect normal_form(text) == text }
}
