// The reasons for which a table refuses a pattern, and their messages.

must only panic explicitly

import ../destinations/destinations { DestinationError }
import ../names/hosts { HostError }
import ./patterns { Pattern }

pub data PatternError { pattern: Text, problem: PatternProblem }

pub type PatternProblem =
  | bad_name(HostError)
  | duplicate
  | url
  | bad_port
  | port_needs_brackets
  | backward_range
  | bad_prefix_length
  | bits_after_prefix
  | address_range
  | bad_address
  | overlap(Pattern)

pub PatternError is Shown {
  fn text(self) -> Text {
    reason = match @problem {
      :duplicate => return "the table already has the pattern {@pattern}"
      :overlap(other) => return "the pattern {@pattern} partly overlaps {other}"
      :bad_name(error) => "{error}"
      :url => "a pattern can't be a URL"
      :port_needs_brackets =>
        "IPv6 that could end in a port needs brackets, as in [::1]:80, [::1:80] or [fc00::]/7:80"
      :backward_range => "the range of ports goes backward"
      :bad_prefix_length =>
        "a prefix length is a number up to 32, or 128 for IPv6, without leading zeros"
      :bits_after_prefix => "the address has bits set after the prefix"
      :address_range => "for a range of addresses, write a network, such as 192.168.1.0/24"

      // These are written as in a destination, so they get its reasons.
      :bad_address => "{DestinationError.bad_address}"
      :bad_port => "{DestinationError.bad_port}"
    }

    "bad pattern {@pattern}: {reason}"
  }
}
