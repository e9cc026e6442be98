// Reads a pattern from text. A bad one gets the first of these reasons that applies:
//
//     url                   https://a.com
//     port_needs_brackets   ::1:80
//     bad_prefix_length     10.0.0.0/33
//     bits_after_prefix     10.1.2.3/8
//     address_range         10.x.x.x, *.10.0.x.1
//     bad_address           10.0.0.256, 10.0.x.1/24, a.com:80:443
//     bad_name              a..com, !10.0.0.256, 10.x.x.x/8
//     bad_port              a.com:0
//     backward_range        a.com:90-80

part of patterns

// Reads a rule, an address or a network, and then any port or range of ports.
pub fn Pattern.parse(spelling: Str) -> Pattern fails PatternError {
  // Its name is read as a rule's is, so the laws on how a rule is spelled hold for patterns too.
  claim if succeeds and result.hosts is :names(rule) { rule == Rule.parse(cut_port(spelling).0) }
  claim if not spelling.has(':') and not spelling.has('/') and Rule.parse(spelling) returns rule {
    if spells_addresses(rule.domain) {
      fails error and error.problem == :address_range
    } else {
      succeeds and result.hosts == :names(rule) and result.ports is none
    }
  }

  proof no_rule_is_an_address(spelling)
  parse_parts(spelling) catch problem { fail PatternError { pattern: spelling, problem } }
}

fn parse_parts(spelling: Str) -> Pattern fails PatternProblem {
  if spelling.contains("://") { fail :url }
  if pattern_needs_brackets(spelling) { fail :port_needs_brackets }
  (front, back) = cut_port(spelling)
  hosts = parse_host_part(front)
  range = back else return Pattern { hosts, ports: none }
  ports = parse_range(range) catch e {
    fail match e {
      :bad_port => :bad_port
      :backward => :backward_range
    }
  }

  Pattern { hosts, ports }
}

fn parse_host_part(spelling: Str) -> HostPart fails PatternProblem {
  (front, back) = spelling.cut('/')
  if parse_address(front) is some(first) { return :network(parse_network(first, back)) }
  rule = Rule.parse(spelling) catch e { fail reason_for_bad_rule(spelling, e) }
  if is_address_range(rule.domain) { fail :address_range }
  :names(rule)
}

// Text that was meant for addresses isn't told that it's a bad name.
fn reason_for_bad_rule(spelling: Str, error: HostError) -> PatternProblem {
  if error == :ip_address and is_range_ending_in_number(spelling) { return :address_range }

  // Only a name can follow a star or a "!", even one that's misplaced.
  is_marked = spelling.get(0) is some('*' | '!')
  if not is_marked and resembles_address(spelling.cut('/').0) { return :bad_address }
  :bad_name(error)
}

// No rule ends in a number, so a range such as 10.0.x.1 has to be found in the text. Like an
// address, it has to be in ASCII, apart from its trailing dot.
fn is_range_ending_in_number(spelling: Str) -> Bool {
  (_, name) = cut_mark(spelling)
  trim_final_dot(name).is_ascii() and is_address_range(normalize(name) catch _ { return false })
}

// Whether a name in normal form stands for several addresses, as 192.168.1.10-20 and 10.x.x.x do.
// Four plain numbers, such as 10.0.0.256, are meant as just one.
fn is_address_range(name: Str) -> Bool {
  compute_spells_addresses(name) and (name.has('-') or name.has('x'))
}

fn compute_spells_addresses(name: Str) -> Bool {
  claim result == spells_addresses(name)

  name.get(0) is some('0'..='9')
    and name.bytes.all(byte => byte is '0'..='9' | '-' | 'x' | '.')
    and name.split('.').count() == 4
}

pub fn parse_network(first: Addr, prefix_length: Str?) -> Net fails PatternProblem {
  claim if succeeds {
    is_normal_network(result) and result.first == first.unmapped()
  }

  length = match prefix_length {
    some(digits) => parse_decimal(digits) else fail :bad_prefix_length
    none => bit_count(first)
  }

  written = Net.new(first, length) else fail :bad_prefix_length
  if written.first != first { fail :bits_after_prefix }
  unmapped_network(written)
}
