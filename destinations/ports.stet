// Ports, and ranges of them.

must only panic explicitly

pub type Port = Int where 1 <= it <= 65_535

// It includes both ends.
pub data PortRange { first: Port, last: Port } where first <= last

pub PortRange is Shown {
  fn text(self) -> Text {
    if @first == @last { "{@first}" } else { "{@first}-{@last}" }
  }
}

// Splits off what follows the colon that begins a port. Without brackets, all the colons of an IPv6
// address are its own, so ::1:80 has no port.
pub fn cut_port(text: Str) -> (Str, Str?) {
  claim text == if result.1 is some(rest) { result.0 + ":" + rest } else { result.0 }

  (front, back) = text.cut_last(':')
  if front.has(':') and not front.has(']') { (text, none) } else { (front, back) }
}

pub fn parse_port(digits: Str) -> Port? { Port.of(try parse_decimal(digits)) }

// Reads a number in ASCII digits. It refuses leading zeros, which some programs take for octal.
pub fn parse_decimal(digits: Str) -> Int? {
  if digits.size > 1 and digits[0] == '0' { return none }
  digits.bytes.parse_digits(10)
}
