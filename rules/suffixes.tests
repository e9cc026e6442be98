import unicode

fn suffix_of(list: Str, name: Str) -> Text {
  host = Host.parse(name)
  SuffixList.parse(list).suffix(host)
}

test "the longest suffix wins, whatever the order of the list" {
  list = each("uk\nco.uk\nblogs.co.uk", "blogs.co.uk\nco.uk\nuk")
  expect suffix_of(list, "www.example.co.uk") == "co.uk"
  expect suffix_of(list, "ann.blogs.co.uk") == "blogs.co.uk"
  expect suffix_of(list, "co.uk") == "co.uk"
}

test "only whole labels match" {
  expect suffix_of("co.uk", "tesco.uk") == "uk"
  expect suffix_of("*.ck\n!www.ck", "awww.ck") == "awww.ck"
}

expect suffix_of(each("com", "*"), "a.b.unlisted") == "unlisted"

test "a wildcard stands for exactly one label" {
  expect suffix_of("*.kobe.jp", "a.b.c.kobe.jp") == "c.kobe.jp"
  expect suffix_of("*.kobe.jp", "kobe.jp") == "jp"
}

test "an exception beats a wildcard" {
  list = each("*.ck\n!www.ck", "!www.ck\n*.ck")
  expect suffix_of(list, each("www.ck", "a.www.ck", "a.b.www.ck")) == "ck"
}

test "a longer rule still applies under an exception" {
  list = "*.ck\n!www.ck\nshop.www.ck\n*.users.www.ck"
  expect suffix_of(list, "a.shop.www.ck") == "shop.www.ck"
  expect suffix_of(list, "a.ann.users.www.ck") == "ann.users.www.ck"
}

test "so a wildcard under an exception keeps its owners apart, unlike one in a table" {
  list = SuffixList.parse("*.ck\n!www.ck\n*.users.www.ck")
  ann = Host.parse("a.ann.users.www.ck")
  expect list.suffix(ann) == "ann.users.www.ck"
  expect not list.same_owner(ann, Host.parse("a.bob.users.www.ck"))
  expect list.registrable(Host.parse("shop.www.ck")) == "www.ck"
}

expect suffix_of("*.ck\n!www.ck\nwww.ck", "a.www.ck") == "www.ck"
expect suffix_of("!city.kobe.jp", "a.city.kobe.jp") == "kobe.jp"

test "comments, blank lines, repeats and other spellings are accepted" {
  list = "\u{feff}// A list\r\n\r\n  CO.UK.  // Britain\r\nco.uk\n公司.cn"
  expect suffix_of(list, "example.co.uk") == "co.uk"
  expect suffix_of(list, "example.xn--55qx5d.cn") == "xn--55qx5d.cn"
}

test "a comment ends with its line, whatever the line ending" {
  end = each("\n", "\r\n", "\r")
  list = "// A list{end}co.uk // Britain{end}github.io{end}"
  expect suffix_of(list, "example.co.uk") == "co.uk"
  expect suffix_of(list, "ann.github.io") == "github.io"
}

test "a list whose lines end with U+2028 isn't taken for one long comment" {
  list = "// A list\u{2028}co.uk\u{2028}github.io\u{2028}"
  expect SuffixList.parse(list) fails ListError { line_number: 1, .. }
}

// The line breaks are all of Unicode's white space but the tab and the spaces.
test "a rule after any line break is kept or refused, and no other character ends a comment" {
  host = Host.parse("example.co.uk")
  for code in 0..0x1_0000 {
    c = Char.of(u32(code)) else continue
    is_break = c.is_space() and c != '\t' and unicode.category(c) != :space_separator
    list = SuffixList.parse("// A list{c}co.uk\ncom") catch _ {
      expect is_break
      continue
    }

    expect list.suffix(host) == if is_break { "co.uk" } else { "uk" }
  }
}

test "a long line keeps its rule" {
  size = each(60, 100, 300, 5000)
  long = "{"a".repeat(size)}.com"
  expect suffix_of(each(long, "{long} // Hosting"), "ann.{long}") == long

  padding = " ".repeat(size)
  expect suffix_of(each("{padding}co.uk", "co.uk //{padding}."), "example.co.uk") == "co.uk"
}

test "a rule in a comment doesn't count" {
  list = each("//co.uk", "// co.uk", "\t// x co.uk", "com // co.uk")
  expect suffix_of("{list}\nnet", "example.co.uk") == "uk"
}

test "a bad line fails the list, and is named" {
  (line, problem) = each(
    ("a..uk", LineProblem.bad_name(:empty_label)),
    ("a.*.uk", LineProblem.bad_name(:bad_character('*'))),
    ("co.uk//x", LineProblem.bad_name(:bad_character('/'))),
    ("a.com:443", LineProblem.bad_name(:bad_character(':'))),
    ("10.0.0.1", LineProblem.bad_name(:ip_address)),
    ("!a.xn--b-.uk", LineProblem.bad_name(:disguised_label)),
    ("co.uk org.uk", LineProblem.extra_words),
    ("!uk", LineProblem.top_level_exception),
    ("co.uk // Britain\u{85}github.io", LineProblem.break_in_comment),
  )

  end = each("\n", "\r\n", "\r")
  expect SuffixList.parse("com{end}{end}{line}{end}net") fails ListError(e)
    and e == ListError { line_number: 3, line, problem }
    and "{e}".starts_with("line 3 of the suffix list: ")
}

expect SuffixList.parse("com\nxn--example-.com") fails ListError {
  line_number: 2,
  problem: :bad_name(:disguised_label),
  ..,
}

expect SuffixList.parse(each("", "\n// comment")) fails EmptyList {}
expect "{EmptyList {}}" == "the suffix list has no rules"

expect SuffixList.parse("a..b") fails ListError {
  line_number: 1,
  problem: :bad_name(:empty_label),
  ..,
}

table Filler | text: Str {
  blank      | ""
  spaces     | " \t"
  comment    | "// co.uk"
  indented   | " //"
}

test "blank lines and comments are a list only with a rule among them" (
  before: List<Filler>,
  after: List<Filler>,
) {
  end = each("\n", "\r\n", "\r")
  head = each("", "\u{feff}") + before.map(line => line.text + end).join("")
  tail = after.map(line => end + line.text).join("")
  expect SuffixList.parse(head + tail) fails EmptyList {}
  expect SuffixList.parse(head + each("co.uk", "*", "*.ck", "!www.ck") + tail) succeeds
}

test "a list of just a star shares only the top-level names" {
  expect SuffixList.parse("*").registrable(Host.parse("a.co.uk")) == "co.uk"
}

test "an error page of one word passes for a list" {
  expect SuffixList.parse("Forbidden").same_owner(Host.parse("a.co.uk"), Host.parse("b.co.uk"))
}

test "a name is split into its parts" {
  list = SuffixList.parse("co.uk")
  deep = Host.parse("a.b.example.co.uk")
  bare = Host.parse("example.co.uk")
  shared = Host.parse("co.uk")
  expect list.split(deep)
    == Split { subdomain: "a.b", registrable: "example.co.uk", suffix: "co.uk" }
  expect list.split(bare)
    == Split { subdomain: none, registrable: "example.co.uk", suffix: "co.uk" }
  expect list.split(shared) == Split { subdomain: none, registrable: none, suffix: "co.uk" }
}

test "two names share an owner only inside one registered name" {
  list = SuffixList.parse("co.uk\n*.ck\n!www.ck\ns3.cloud.com")
  (a, b, expected) = each(
    ("www.example.co.uk", "EXAMPLE.co.uk.", true),
    ("a.www.ck", "b.www.ck", true),
    ("www.cloud.com", "cloud.com", true),
    ("example.co.uk", "badexample.co.uk", false),
    ("a.shop.ck", "b.shop.ck", false),
    ("ann.s3.cloud.com", "bob.s3.cloud.com", false),
    ("ann.s3.cloud.com", "cloud.com", false),
    ("example.co.uk", "co.uk", false),
    ("co.uk", "co.uk", false),
    ("localhost", "localhost", false),
  )

  expect list.same_owner(Host.parse(a), Host.parse(b)) == expected
  expect list.same_owner(Host.parse(b), Host.parse(a)) == expected
}
