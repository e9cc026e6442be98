// A pattern such as 192.168.1.x is a valid name, but as one it would deny no address.
import hostrules { Destination, Host, Pattern, PatternTable, SuffixList }

type Action = allow | deny

fn open_policy() -> PatternTable<Action> {
  var policy = PatternTable<Action>.new()
  policy.add("*", :allow)
  policy
}

test "a range of addresses is told to be a network" {
  spelling = each(
    "192.168.1.10-20",
    "192.168.1.x",
    "192.168.1.X.:80",
    "10.x.x.x",
    "10.0.0-5.1-254",
    "!192.168.1.xxx",
    "*.1.2.3.x",
    "１０。0.0.ｘ",
    "10.0.X.1",
    "!10.0.0-5.1.:80",
  )

  expect Pattern.parse(spelling) fails e and e.problem == :address_range
}

test "other names with digits, hyphens and x are accepted" {
  name = each(
    "192.168.1.x.example.com",
    "10-0-0-1.a.com",
    "1.2.xxx",
    "x.1.2.x",
    "1.2.3.de",
    "1.2.3.4.x",
    "*.1.2.x",
    "192.168.x",
    "10.0.0.1-10.0.0.x",
  )

  expect Pattern.parse(name).text() == name
}

test "the network that's advised denies the addresses" {
  var policy = open_policy()
  policy.add("192.168.1.0/24", :deny)
  expect policy.lookup(Destination.parse("192.168.1.15:80"))?.outcome == :deny
}

test "only a pattern is refused for looking like such a range" {
  name = each("192.168.1.x", "192.168.1.10-20")
  expect open_policy().lookup(Destination.parse("{name}:80"))?.outcome == :allow
  expect SuffixList.parse(name).suffix(Host.parse("a.{name}")) == name
}

// The ways to write one number of an address, and others with it.
type Notation = number | range | letter | letters

fn written_as(notation: Notation, number: u8) -> Text {
  match notation {
    :number => "{number}"
    :range => "{number}-255"
    :letter => "x"
    :letters => "XXX"
  }
}

test "what's written for some addresses denies them, or is refused" (
  numbers: [u8; 4],
  notations: [Notation; 3],
) {
  first = written_as(each(:number, :range), numbers[0])
  rest = [0, 1, 2].map(i => written_as(notations[i], numbers[i + 1])).join(".")
  pattern = "{each("", "*.", "!")}{first}.{rest}{each("", ".", ":80")}"
  var policy = open_policy()
  policy.add(pattern, :deny) catch _ { return }

  address = numbers.map(number => "{number}").join(".")
  destination = Destination.parse("{address}:80") catch _ { return }
  expect policy.lookup(destination)?.outcome == :deny
}
