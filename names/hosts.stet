// Gives each host name one spelling, so that no rule can be bypassed with another.

must only panic explicitly

import addr
import ./idna

// A host name in its normal form: in lower case, with no trailing dot, and with each Unicode label
// in its "xn--" form.
pub type Host { pub readonly text: Text }
  claim is_normal_name(@text) and not has_numeric_end(@text)
  claim not is_disguised(@text)

pub Host is Equal

pub Host is Shown {
  fn text(self) -> Text { @text }
}

pub type HostError =
  | empty
  | empty_label
  | bad_character(Char)
  | ip_address
  | disguised_label
  | extra_hyphen

pub HostError is Shown {
  fn text(self) -> Text {
    match self {
      :empty => "the host name is empty"
      :empty_label => "the host name has an empty label"
      :bad_character(c) => "a host name can't contain U+{Int(c).hex(4).upper_ascii()}"
      :ip_address => "an IP address, or a name that ends in a number, isn't a host name"
      :disguised_label => "an xn-- label can't end with a hyphen, which disguises another name"
      :extra_hyphen =>
        "a label that begins with xn--- and has no later hyphen disguises another name"
    }
  }
}

// Accepts a name in any letter case, with or without a trailing dot, and in Unicode or ASCII.
pub fn Host.parse(spelling: Str) -> Host fails HostError {
  spec normal = without_final_dot(spelling.lower_ascii())

  claim if spelling.is_ascii() { succeeds == is_acceptable(normal) }
  claim if spelling.is_ascii() and succeeds { result.text == normal }

  // Any other name is converted whole, and then has to pass the same test.
  spec name = idna.trim_final_dot(spelling)

  claim if not name.is_ascii() {
    succeeds == (idna.to_ascii(name) returns converted and is_acceptable(converted))
      and if succeeds { result.text == idna.to_ascii(name) }
  }

  text = normalize(spelling)
  if find_problem(text) is some(problem) { fail problem }
  Host { text }
}

// Returns a name's normal form, whether or not it's acceptable.
pub fn normalize(spelling: Str) -> Text fails HostError {
  name = idna.trim_final_dot(spelling)
  if name.is_ascii() { return name.lower_ascii() }
  idna.to_ascii(name) catch e { fail :bad_character(e.character) }
}

fn find_problem(name: Str) -> HostError? {
  claim (result is none) == is_acceptable(name)

  if name.is_empty() { return :empty }
  if name.bytes.find_where(byte => not is_name_byte(byte)) is some(at) {
    return if is_ipv6(name) { :ip_address } else { :bad_character(Char(name[at])) }
  }

  if name[0] == '.' or name[name.size - 1] == '.' or name.contains("..") { return :empty_label }
  if compute_has_numeric_end(name) { return :ip_address }
  find_disguise(name)
}

// Underscores are in real names, such as _dmarc.example.com.
fn is_name_byte(byte: u8) -> Bool { byte is 'a'..='z' | '0'..='9' | '-' | '_' | '.' }

fn is_ipv6(name: Str) -> Bool {
  addr.parse(name.trim_prefix("[").trim_suffix("]")) is some(:v6(_, _))
}

// Resolvers read such a name as an IPv4 address, even 127.1 or 0x7f000001. Addresses are grouped
// from the left, so as names 10.0.0.1 and 192.168.0.1 would get the same owner.
fn compute_has_numeric_end(name: Str) -> Bool {
  claim result == has_numeric_end(name)

  last = name.cut_last('.').1 else name
  if last.strip_prefix("0x") is some(digits) {
    digits.bytes.all(byte => byte is '0'..='9' | 'a'..='f')
  } else {
    last.bytes.all(byte => byte.is_digit())
  }
}

// A disguised name would get past the rules for another, and then be that name to a program that
// decodes it. xn--example-.com is example.com, and xn---tda.de is xn--tda.de, or ü.de.
fn find_disguise(name: Str) -> HostError? {
  claim (result is not none) == is_disguised(name)

  // Most names have no "xn--", and splitting them would nearly double the time of a parse.
  if not name.contains("xn--") { return none }
  if name.split('.').any(label => label.starts_with("xn--") and label.ends_with("-")) {
    return :disguised_label
  }

  if name.contains("xn---") and name.split('.').any(has_extra_hyphen) {
    :extra_hyphen
  } else {
    none
  }
}

fn has_extra_hyphen(label: Str) -> Bool {
  label.strip_prefix("xn---") is some(code) and not code.has('-')
}

// One or more labels of lower-case letters, digits, hyphens and underscores, with dots between.
pub spec fn is_normal_name(name: [u8]) -> Bool {
  name.size > 0
    and (every byte in name { byte is 'a'..='z' | '0'..='9' | '-' | '_' | '.' })
    and every i in 0..name.size {
      if name[i] == '.' { 0 < i < name.size - 1 and name[i + 1] != '.' }
    }
}

// Whether the last label is a decimal or a hexadecimal number.
spec fn has_numeric_end(name: [u8]) -> Bool {
  any start in 0..=name.size {
    (start == 0 or name[start - 1] == '.') and is_number(name[start..])
  }
}

spec fn is_number(label: [u8]) -> Bool {
  (every byte in label { byte is '0'..='9' })
    or (label.starts_with("0x") and every byte in label[2..] { byte is '0'..='9' | 'a'..='f' })
}

// In an "xn--" label, the last hyphen divides the ASCII characters from the code for the others. An
// encoder writes it only with something on each side. So a label is a disguise if it ends with a
// hyphen, as "xn--" itself does, or if its last hyphen comes straight after the "xn--".
pub spec fn is_disguised(name: [u8]) -> Bool {
  any label in name.parts('.') {
    label.size >= 4 and label[..4] == "xn--" and (label.last() == '-' or label.find_last('-') == 4)
  }
}

spec fn is_acceptable(name: Str) -> Bool {
  is_normal_name(name) and not has_numeric_end(name) and not is_disguised(name)
}

spec fn without_final_dot(name: Str) -> Str {
  if name.ends_with(".") { name[..name.size - 1] } else { name }
}
