// Ports, and ranges of them.

must only panic explicitly

pub type Port = Int where 1 <= it <= 65_535

// It includes both ends.
pub data PortRange { first: Port, last: Port } where first <= last

pub PortRange is Shown {
  fn text(self) -> Text {
    if @first == @last { "{@first}" } else { "{@first}-{@last}" }
  }
}

pub fn PortRange.size(self) -> Int { @last - @first + 1 }

pub fn PortRange.has(self, port: Port) -> Bool { @first <= port <= @last }

pub fn PortRange.contains(self, other: PortRange) -> Bool {
  @first <= other.first and other.last <= @last
}

// Whether two ranges overlap while neither contains the other.
pub fn PortRange.crosses(self, other: PortRange) -> Bool {
  @first < other.first <= @last < other.last or other.first < @first <= other.last < @last
}

// Splits off what follows the colon that begins a port. Without brackets, all the colons of an IPv6
// address are its own.
pub fn cut_port(text: Str) -> (Str, Str?) {
  claim text == if result.1 is some(rest) { result.0 + ":" + rest } else { result.0 }

  (front, back) = text.cut_last(':')
  is_in_address = (front.starts_with("[") or front.has(':')) and not front.has(']')
  if is_in_address { (text, none) } else { (front, back) }
}

pub fn parse_port(digits: Str) -> Port? {
  claim every port: Port { (result == port) == spells_number(digits, port) }

  Port.of(try parse_decimal(digits))
}

pub type RangeError = bad_port | backward

// Reads one port, or two with a hyphen between them.
pub fn parse_range(spelling: Str) -> PortRange fails RangeError {
  spec ends = spelling.cut('-')

  claim every range: PortRange {
    (succeeds and result == range)
      == (spells_number(ends.0, range.first) and spells_number(ends.1 else ends.0, range.last))
  }

  (front, back) = spelling.cut('-')
  first = parse_port(front) else fail :bad_port
  last = parse_port(back else front) else fail :bad_port
  if first > last { fail :backward }
  PortRange { first, last }
}

// Reads a number in ASCII digits. It refuses leading zeros, which some programs take for octal.
pub fn parse_decimal(digits: Str) -> Int? {
  if digits.size > 1 and digits[0] == '0' { return none }
  digits.bytes.parse_digits(10)
}

// Whether the text is this number in decimal ASCII digits, without leading zeros.
pub spec fn spells_number(text: [u8], number: Int) -> Bool {
  text.size > 0
    and (every byte in text { byte is '0'..='9' })
    and (text[0] != '0' or text.size == 1)
    and value_of_digits(text, 10) == number
}

// Having no range allows any port, or none.
pub spec fn allows(ports: PortRange?, port: Port?) -> Bool {
  range = ports else return true
  port is some(number) and range.first <= number <= range.last
}

// Any range is narrower than having none.
pub spec fn is_narrower(a: PortRange?, b: PortRange?) -> Bool {
  range = a else return false
  other = b else return true
  range.last - range.first < other.last - other.first
}

// Whether they're the same, or have a port in common while neither contains the other.
pub spec fn clashes(a: PortRange?, b: PortRange?) -> Bool {
  (some(x), some(y)) = (a, b) else return a == b
  x == y
    or (max(x.first, y.first) <= min(x.last, y.last)
      and not is_inside(x, y)
      and not is_inside(y, x))
}

// Whether `outer` allows all that `inner` does, which may include having no port.
pub spec fn allows_all(outer: PortRange?, inner: PortRange?) -> Bool {
  wide = outer else return true
  inner is some(narrow) and is_inside(narrow, wide)
}

spec fn is_inside(inner: PortRange, outer: PortRange) -> Bool {
  outer.first <= inner.first and inner.last <= outer.last
}
