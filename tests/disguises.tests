// A label in disguise must be refused wherever a name can be written.
import hostrules { Destination, Host, HostError, ListError, PatternTable, SuffixList }

fn expect_refused(name: Str, reason: HostError) {
  expect Host.parse(name) fails e and e == reason
  for spelling in ["{name}", "{name}:80", "https://{name}/"] {
    expect Destination.parse(spelling) fails e and e == :bad_name(reason)
  }

  for rule in ["{name}", "*.{name}", "!{name}"] {
    expect SuffixList.parse("com\n{rule}") fails ListError { line_number: 2, problem, .. }
      and problem == :bad_name(reason)

    var patterns = PatternTable<()>.new()
    expect patterns.add(rule, ()) fails e and e.problem == :bad_name(reason)
  }
}

table Piece | text: Str {
  letter    | "a"
  capital   | "B"
  wide      | "ｃ"
  digit     | "1"
  hyphen    | "-"
  prefix    | "xn--"
}

// Punycode spells an ASCII label as itself and a hyphen, so "xn--" and that spelling is a disguise.
test "no ASCII label gets in under a disguise, however it's spelled" (pieces: List<Piece>) {
  label =
    each("xn--", "XN--", "ｘＮ－﹣") + pieces.map(piece => piece.text).join("") + each("-", "－")
  name = each("", "a.", "xn--a.", "ü。") + label + each("", ".", ".com", "｡ü.de")
  expect_refused(name, :disguised_label)
}

type Letter = Int where 0 <= it < 32
type Word = List<Letter> where it.size > 0

// A label with no ASCII needs no hyphen after its "xn--", but decoders skip one.
test "no Unicode label gets in under a second spelling" (word: Word) {
  unicode = word.map(n => "{Char.of(u32(0x430 + n)) else panic("it's Cyrillic")}").join("")
  code = Host.parse(unicode).text.trim_prefix("xn--")
  label = each("xn---", "XN---", "ｘＮ－﹣－") + code
  name = each("", "a.", "xn--a-b.", "ü。") + label + each("", ".", ".a-b", "｡ü.de")
  expect_refused(name, :extra_hyphen)

  // The real spellings are accepted, even of the labels that begin with a hyphen.
  real = Host.parse(each("", "-", "-a", "--") + unicode)
  expect Host.parse(real.text) == real
}

test "a third hyphen is refused if no other follows it" {
  name = each("xn---e1afmkfd.xn--p1ai", "a.XN---E1AFMKFD.", "ｘｎ---e1afmkfd.рф")
  expect_refused(name, :extra_hyphen)
}
