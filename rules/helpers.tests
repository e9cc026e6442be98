// Builds tables for tests, from patterns with spaces between them.
import ../destinations/destinations { Destination }
import ../names/hosts { Host }
import ./patterns { Pattern }
import ./tables { PatternTable }

// Each pattern's outcome is its own spelling.
pub fn table_of(patterns: Str, covers_www: Bool = false) -> PatternTable<Text> {
  var result = PatternTable<Text>.new(covers_www)
  for pattern in patterns.words() { result.add(pattern, pattern) }
  result
}

// The normal form of the pattern that a destination gets. It has to be the same in either order of
// the table, and for a plain host, by way of `closest` too.
pub fn pattern_for(patterns: Str, spelling: Str, covers_www: Bool = false) -> Text? {
  destination = Destination.parse(spelling)
  forward = table_of(patterns, covers_www)
  backward = table_of(patterns.words().list().reversed().join(" "), covers_www)
  found = forward.lookup(destination)
  expect backward.lookup(destination) == found

  if destination.target is :name(_) and destination.port is none {
    host = Host.parse(spelling)
    expect forward.closest(host) == found and backward.closest(host) == found
  }

  entry = try found
  expect patterns.words().has(entry.outcome) and Pattern.parse(entry.outcome) == entry.pattern
  "{entry.pattern}"
}
