// Finds where a shared suffix ends and one owner's name begins.

must only panic explicitly

import ../names/domains { child_toward, is_within, parent, parent_skips_nothing }
import ../names/hosts { Host, HostError }
import ./rules { Kind, Rule, RuleMap }

// The suffixes under which unrelated owners register names.
pub type SuffixList {
  rules: RuleMap<()>,
  // For each rule, the domain under which it says that unrelated owners have names.
  internal readonly shared_domains: List<Text>,
}
  claim every domain: Text {
    (if @rules.has(:exact, domain) or @rules.has(:wildcard, domain) { @shared_domains.has(domain) })
      and (if @rules.has(:exception, domain) { @shared_domains.has(parent(domain)) })
  }

  claim every domain in @shared_domains {
    @rules.has(:exact, domain) or @rules.has(:wildcard, domain) or @has_exception_under(domain)
  }

  claim every domain: Text {
    if @rules.has(:exception, domain) { parent(domain) != "" }
  }

// The parts of www.example.co.uk are "www", "example.co.uk" and "co.uk". A name that is itself a
// shared suffix has only the last.
pub data Split { subdomain: Str?, registrable: Str?, suffix: Str }

pub data ListError { line_number: Int, line: Text, problem: LineProblem }
pub type LineProblem = bad_name(HostError) | extra_words | top_level_exception | break_in_comment

pub ListError is Shown {
  fn text(self) -> Text {
    reason = match @problem {
      :bad_name(error) => "{error}"
      :extra_words => "a line can have only one rule"
      :top_level_exception => "an exception needs at least two labels"
      :break_in_comment => "a comment has a line break that isn't LF or CR"
    }

    "line {@line_number} of the suffix list: {reason}"
  }
}

// The text has only blank lines and comments, so no one line is at fault.
pub data EmptyList {}

pub EmptyList is Shown {
  fn text(self) -> Text { "the suffix list has no rules" }
}

// Reads the format of the Public Suffix List, which has one rule on each line, and comments that
// begin with //. One bad line fails the whole list, since a rule that was skipped would make many
// owners look like one. So would a list with no rules, which is what a failed download leaves.
pub fn SuffixList.parse(text: Str) -> SuffixList fails ListError | EmptyList {
  spec all_lines = split_lines(text)

  // A list that's accepted has at least one rule.
  claim if succeeds {
    any kind: Kind {
      any domain: Text { result.has_rule(kind, domain) }
    }
  }

  // The list has the rule of every line, and no others.
  claim if succeeds {
    every line in all_lines {
      read_line(line) returns found
        and if found is some(rule) { result.has_rule(rule.kind, rule.domain) }
    }
  }

  claim if succeeds {
    every kind: Kind {
      every domain: Text {
        if result.has_rule(kind, domain) {
          any line in all_lines {
            read_line(line) returns some(rule) and rule.kind == kind and rule.domain == domain
          }
        }
      }
    }
  }

  // No comment runs on past a line break, where a reader would see another rule.
  claim if succeeds {
    every line in all_lines { not hides_a_line(line) }
  }

  // It only fails if there are no rules, or for a bad line, and then it names the first.
  claim (fails EmptyList(_)) == every line in all_lines { read_line(line) returns none }
  claim if fails ListError(error) {
    1 <= error.line_number <= all_lines.size
      and error.line == all_lines[error.line_number - 1]
      and (read_line(error.line) fails problem and problem == error.problem)
      and every line in all_lines[..error.line_number - 1] { read_line(line) returns _ }
  }

  var list = SuffixList { rules: RuleMap.new(), shared_domains: [] }
  for index, line in split_lines(text) {
    found = read_line(line) catch problem {
      fail ListError { line_number: index + 1, line, problem }
    }

    if found is some(rule) { list.add(rule) }
  }

  if list.shared_domains.is_empty() { fail EmptyList {} }
  list
}

// A lone CR ends a line too. Otherwise a list with such line endings that begins with a comment
// would be read as one long comment, with no rules.
pub fn split_lines(text: Str) -> List<Str> {
  claim result == text.lines().flat_map(line => line.parts('\r'))

  var lines = List<Str>()
  for line in text.lines() {
    for part in line.split('\r') { lines.push(part) }
  }

  lines
}

// Returns a line's rule, or none if the line is blank or just a comment.
pub fn read_line(line: Str) -> Rule? fails LineProblem {
  spec written = words_before_comment(line)

  claim if hides_a_line(line) {
    fails :break_in_comment
  } else if written.size == 0 {
    succeeds and result is none
  } else if written.size == 1 {
    succeeds == (Rule.parse(written[0]) returns rule and not is_top_level_exception(rule))
      and if succeeds { result == Rule.parse(written[0]) }
  } else {
    fails :extra_words
  }

  // Programs disagree on whether these end a line, so either reading could drop or add a rule.
  if line.cut_text("//").1 is some(comment) and comment.chars.any(is_rare_line_break) {
    fail :break_in_comment
  }

  words = line.words().list()
  match words[..words.find_where(word => word.starts_with("//")) else words.size] {
    [] => none
    [word] => {
      rule = Rule.parse(word) catch e { fail :bad_name(e) }
      if rule.kind == :exception and parent(rule.domain) == "" { fail :top_level_exception }
      rule
    }
    else => fail :extra_words
  }
}

fn is_rare_line_break(c: Char) -> Bool {
  c is '\u{b}' | '\u{c}' | '\u{85}' | '\u{2028}' | '\u{2029}'
}

fn SuffixList.add(edit self, rule: Rule) {
  proved require not is_top_level_exception(rule)

  claim every kind: Kind {
    every domain: Text {
      @has_rule(kind, domain)
        == ((old self).has_rule(kind, domain) or (kind == rule.kind and domain == rule.domain))
    }
  }

  @rules.put(rule, ())
  @shared_domains.push(if rule.kind == :exception { parent(rule.domain) } else { rule.domain })
}

// Returns the shared part of a name, such as co.uk in www.example.co.uk. If no rule matches, that's
// the last label.
pub fn SuffixList.suffix(self, host: Host) -> Str {
  from host

  // It's a suffix that the list gives, in whole labels.
  claim result != "" and is_within(host.text, result)
  claim @is_shared(result) or any excepted: Text {
    @is_excepted(excepted) and is_within(host.text, excepted) and parent(excepted) == result
  }

  // The list gives none that's longer.
  claim every domain: Text {
    if is_within(host.text, domain) {
      (if @is_shared(domain) { domain.size <= result.size })
        and (if @is_excepted(domain) { parent(domain).size <= result.size })
    }
  }

  var rest: Str = host.text
  loop {
    decreases rest.size
    invariant every domain: Text {
      if is_within(host.text, domain) and domain.size > rest.size {
        not @is_shared(domain) and not @is_excepted(domain)
      }
    }

    // The next candidate is the parent, since no domain lies between the two.
    proof parent_skips_nothing(host.text, rest)
    above = parent(rest)
    if @rules.has(:exact, rest) { return rest }
    if @rules.has(:exception, rest) { return above }
    if above == "" or @rules.has(:wildcard, above) { return rest }
    rest = above
  }
}

// Returns the name that an owner registered, which is the suffix and one more label. Returns none
// if the host is itself a shared suffix.
pub fn SuffixList.registrable(self, host: Host) -> Str? {
  from host

  claim (result is none) == (@suffix(host) == host.text)
  claim if result is some(name) { is_within(host.text, name) and parent(name) == @suffix(host) }

  child_toward(host.text, @suffix(host))
}

pub fn SuffixList.split(self, host: Host) -> Split {
  from host

  claim result.suffix == @suffix(host) and result.registrable == @registrable(host)
  claim match (result.subdomain, result.registrable) {
    (some(subdomain), some(registrable)) => host.text == subdomain + "." + registrable
    (none, some(registrable)) => host.text == registrable
    (subdomain, none) => subdomain is none
  }

  suffix = @suffix(host)
  registrable = child_toward(host.text, suffix)
    else return Split { subdomain: none, registrable: none, suffix }

  start = host.text.size - registrable.size
  Split { subdomain: if start > 0 { host.text[..start - 1] } else { none }, registrable, suffix }
}

// Whether two hosts have the same registrable name. A shared suffix has no owner, so it doesn't
// share one even with itself.
pub fn SuffixList.same_owner(self, a: Host, b: Host) -> Bool {
  claim result == (@registrable(a) is not none and @registrable(a) == @registrable(b))

  @registrable(a) is some(name) and @registrable(b) == name
}

internal fn SuffixList.compute_is_shared(self, domain: Str) -> Bool {
  claim result == @is_shared(domain)

  if @rules.has(:exact, domain) { return true }
  if @rules.has(:exception, domain) { return false }
  above = parent(domain)
  above == "" or @rules.has(:wildcard, above)
}

internal fn SuffixList.compute_is_excepted(self, domain: Str) -> Bool {
  claim result == @is_excepted(domain)

  @rules.has(:exception, domain)
}

// Whether a rule makes this very name a suffix. A top-level name needs no rule.
pub spec fn SuffixList.is_shared(self, domain: Str) -> Bool {
  has_wildcard = parent(domain) == "" or @has_rule(:wildcard, parent(domain))
  @has_rule(:exact, domain) or (has_wildcard and not @is_excepted(domain))
}

// Whether an exception says that this name has an owner, which makes its parent the suffix.
pub spec fn SuffixList.is_excepted(self, domain: Str) -> Bool { @has_rule(:exception, domain) }

// Whether the list says that unrelated owners have names one label under this domain.
pub spec fn SuffixList.has_owners_under(self, domain: Str) -> Bool {
  domain == "" or @is_shared(domain) or @has_rule(:wildcard, domain) or @has_exception_under(domain)
}

pub spec fn SuffixList.has_exception_under(self, domain: Str) -> Bool {
  any excepted: Text { @is_excepted(excepted) and parent(excepted) == domain }
}

pub spec fn SuffixList.has_rule(self, kind: Kind, domain: Str) -> Bool { @rules.has(kind, domain) }

spec fn words_before_comment(line: Str) -> List<List<u8>> {
  words = line.word_list()
  words[..words.find_where(word => word.starts_with("//")) else words.size]
}

// Whether a comment has one of Unicode's other line breaks in it (UAX 14).
spec fn hides_a_line(line: Str) -> Bool {
  line.cut_text("//").1 is some(comment)
    and any c in comment.chars { Int(c) is 0x0b | 0x0c | 0x85 | 0x2028 | 0x2029 }
}

spec fn is_top_level_exception(rule: Rule) -> Bool {
  rule.kind == :exception and not rule.domain.has('.')
}
