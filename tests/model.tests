// Compares the package, as a user sees it, with a slow model that tries every rule on a list of
// labels. The model calls nothing of the package's.
import hostrules { EmptyList, Host, ListError, PatternError, PatternTable, SuffixList }

// With so few labels, rules often overlap. One ends with another, to catch a plain suffix test.
type Label = a | www | awww

// Its labels go from right to left.
type Name = List<Label> where 1 <= it.size <= 4
type Base = List<Label> where it.size <= 3
type ModelRule = exact(Name) | wildcard(Base) | exception(Name)
type Style { is_upper: Bool, has_dot: Bool }

fn name_text(labels: [Label]) -> Text { labels.reversed().map(label => label.name).join(".") }

fn rule_text(rule: ModelRule) -> Text {
  match rule {
    :exact(name) => name_text(name)
    :wildcard(base) => if base.is_empty() { "*" } else { "*.{name_text(base)}" }
    :exception(name) => "!{name_text(name)}"
  }
}

fn styled(text: Str, style: Style) -> Text {
  (if style.is_upper { text.upper_ascii() } else { text }) + if style.has_dot { "." } else { "" }
}

fn is_under(name: [Label], domain: [Label]) -> Bool { name.first_items(domain.size) == domain }

// Every name of up to `depth` labels.
fn all_names(depth: Int) -> List<List<Label>> {
  var names = Label.all.map(label => List.filled(1, label)), at = 0
  while names[at].size < depth {
    for label in Label.all { names.push(names[at] + [label]) }
    at += 1
  }

  names
}

// How many of a name's labels are its shared suffix.
fn suffix_size(rules: [ModelRule], name: [Label]) -> Int {
  exceptions = rules.filter_map(rule => {
    if rule is :exception(domain) and is_under(name, domain) { domain.size } else { none }
  })

  sizes = rules.map(rule => match rule {
    :exact(domain) if is_under(name, domain) => domain.size
    :exception(domain) if is_under(name, domain) => domain.size - 1
    :wildcard(base) if is_under(name, base) and name.size > base.size => {
      if exceptions.any(size => size > base.size) { 1 } else { base.size + 1 }
    }
    else => 1
  })

  sizes.max() else 1
}

fn owner(rules: [ModelRule], name: [Label]) -> Text? {
  size = suffix_size(rules, name)
  if size < name.size { name_text(name[..size + 1]) } else { none }
}

fn is_top_level_exception(rule: ModelRule) -> Bool { rule is :exception([_]) }

fn suffix_list(rules: [ModelRule], style: Style) -> SuffixList {
  SuffixList.parse(rules.map(rule => styled(rule_text(rule), style)).join("\n"))
}

// Drops the rules that a list refuses. If that leaves none, it takes a "*" to make a list.
fn accepted_rules(drawn: [ModelRule], style: Style) -> List<ModelRule> {
  rules = drawn.filter(rule => not is_top_level_exception(rule))
  if not rules.is_empty() { return rules }
  expect suffix_list(rules, style) fails EmptyList {}
  [:wildcard([])]
}

test "every name is split as the model splits it" (drawn: List<ModelRule>, styles: (Style, Style)) {
  if drawn.any(is_top_level_exception) {
    expect suffix_list(drawn, styles.0) fails ListError { problem: :top_level_exception, .. }
  }

  rules = accepted_rules(drawn, styles.0)
  list = suffix_list(rules, styles.0)
  for name in all_names(5) {
    host = Host.parse(styled(name_text(name), styles.1))
    split = list.split(host)
    expect split.suffix == name_text(name[..suffix_size(rules, name)])
    expect split.registrable == owner(rules, name)
  }
}

// How closely a pattern matches: first by its rank, and then by how many labels it has.
fn closeness(rule: ModelRule, name: [Label], covers_www: Bool) -> (Int, Int)? {
  match rule {
    :exact(domain) if name == domain => (4, domain.size)
    :exception(domain) if name == domain => (3, domain.size)
    :exact(domain) if covers_www and name == domain + [Label.www] => (2, domain.size)
    :exception(domain) if is_under(name, domain) => (1, domain.size)
    :wildcard(base) if is_under(name, base) and name.size > base.size => (0, base.size)
    else => none
  }
}

fn pattern_table(rules: [ModelRule], style: Style, covers_www: Bool) -> PatternTable<ModelRule> {
  var patterns = PatternTable<ModelRule>.new(covers_www)
  for i, rule in rules {
    spelling = styled(rule_text(rule), style)
    if rules[..i].has(rule) {
      expect patterns.add(spelling, rule) fails PatternError { problem: :duplicate, .. }
    } else {
      patterns.add(spelling, rule)
    }
  }

  patterns
}

test "every name gets the model's closest pattern" (
  rules: List<ModelRule>,
  styles: (Style, Style),
) {
  covers_www = each(false, true)
  patterns = pattern_table(rules, styles.0, covers_www)
  for name in all_names(5) {
    matching =
      rules.filter_map(rule => closeness(rule, name, covers_www).map(score => (score, rule)))
    host = Host.parse(styled(name_text(name), styles.1))
    expect patterns.closest(host)?.outcome == matching.max_by(pair => pair.0).map(pair => pair.1)
  }
}

fn spans_many_owners(pattern: ModelRule, rules: [ModelRule], covers_www: Bool) -> Bool {
  names = all_names(5).filter(name => closeness(pattern, name, covers_www) is not none)
  owners = names.map(name => owner(rules, name))
  owners.size > 1 and owners.any(found => found is none or found != owners[0])
}

test "the patterns that span many owners get a warning each, in the table's order" (
  drawn: List<ModelRule>,
  patterns: List<ModelRule>,
  styles: (Style, Style),
) {
  rules = accepted_rules(drawn, styles.1)
  covers_www = each(false, true)
  warnings = pattern_table(patterns, styles.0, covers_www).warnings(suffix_list(rules, styles.1))

  var expected = List<Text>()
  for pattern in patterns {
    if spans_many_owners(pattern, rules, covers_www) { expected.push_unique(rule_text(pattern)) }
  }

  expect warnings.map(warning => "{warning.pattern}") == expected
}

test "the hidden wildcards are those whose names one exception all has" (
  drawn: List<ModelRule>,
  style: Style,
) {
  covers_www = each(false, true)
  patterns = pattern_table(drawn, style, covers_www)
  rules = patterns.entries.map(entry => entry.outcome)

  var expected = List<Text>()
  for rule in rules.filter(rule => rule is :wildcard(_)) {
    names = all_names(5).filter(name => closeness(rule, name, covers_www) is not none)
    hiding = rules.first_where(other => {
      other is :exception(_) and names.all(name => closeness(other, name, covers_www) is not none)
    })

    if hiding is some(exception) { expected.push("{rule_text(rule)} {rule_text(exception)}") }
  }

  found = patterns.hidden_wildcards()
  expect found.map(hidden => "{hidden.wildcard} {hidden.exception}") == expected
}
