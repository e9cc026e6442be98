// Punycode spells an ASCII label as itself and a hyphen. So "xn--" and that spelling is the label
// in disguise, which must be refused wherever a name can be written.
import hostrules { Host, ListError, PatternError, PatternTable, SuffixList }

table Piece | text: Str {
  letter    | "a"
  capital   | "B"
  wide      | "ｃ"
  digit     | "1"
  hyphen    | "-"
  prefix    | "xn--"
}

test "no ASCII label gets in under a disguise, however it's spelled" (pieces: List<Piece>) {
  label =
    each("xn--", "XN--", "ｘＮ－﹣") + pieces.map(piece => piece.text).join("") + each("-", "－")
  name = each("", "a.", "xn--a.", "ü。") + label + each("", ".", ".com", "｡ü.de")
  expect Host.parse(name) fails :disguised_label

  rule = each("", "*.", "!") + name
  expect SuffixList.parse("com\n{rule}") fails ListError {
    line_number: 2,
    problem: :bad_name(:disguised_label),
    ..,
  }

  var patterns = PatternTable<()>.new()
  expect patterns.add(rule, ()) fails PatternError { problem: :bad_name(:disguised_label), .. }
}

type Letter = Int where 0 <= it < 32
type Word = List<Letter> where it.size > 0

// A label with no ASCII needs no hyphen after its "xn--", but decoders skip one.
test "no Unicode label gets in under a second spelling" (word: Word) {
  unicode = word.map(n => "{Char.of(u32(0x430 + n)) else panic("it's Cyrillic")}").join("")
  code = Host.parse(unicode).text.trim_prefix("xn--")
  label = each("xn---", "XN---", "ｘＮ－﹣－") + code
  name = each("", "a.", "xn--a-b.", "ü。") + label + each("", ".", ".a-b", "｡ü.de")
  expect Host.parse(name) fails _

  // The real spellings are accepted, even of the labels that begin with a hyphen.
  real = Host.parse(each("", "-", "-a", "--") + unicode)
  expect Host.parse(real.text) == real
}
