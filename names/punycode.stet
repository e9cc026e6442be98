// Punycode (RFC 3492), which spells a Unicode label in ASCII.

// The RFC's parameters.
const base = 36
const min_threshold = 1
const max_threshold = 26
const skew = 38
const damp = 700
const initial_bias = 72
const initial_code = 128

const digits = "abcdefghijklmnopqrstuvwxyz0123456789"

// Returns the label's ASCII characters, and then numbers that say where to insert each of the
// others. The result doesn't include the prefix "xn--".
//
// The RFC's own loop scans the label once for each different character. This one sorts them
// instead, so that a long label from outside can't keep it busy.
pub fn encode(label: Str) -> Text {
  chars = label.char_list()
  var output = "", placed = PositionSet.new(chars.size), insertions = List<(Int, Int)>()
  for position, c in chars {
    if Int(c) < initial_code {
      output.push_char(c)
      placed.add(position)
    } else {
      insertions.push((Int(c), position))
    }
  }

  ascii_count = output.size
  if ascii_count > 0 { output.push('-') }
  insertions.sort()

  // These follow the state of a decoder.
  var last_code = initial_code, next_index = 0, bias = initial_bias
  for done, (code, position) in insertions {
    size = ascii_count + done + 1
    index = placed.count_before(position)
    delta = (code - last_code) * size + index - next_index
    add_number(edit output, delta, bias)
    bias = next_bias(delta / if done == 0 { damp } else { 2 }, size)
    placed.add(position)
    last_code = code
    next_index = index + 1
  }

  output
}

// Writes a number's digits from the lowest. A digit that's under its threshold is the last one.
fn add_number(edit output: Text, number: Int, bias: Int) {
  var rest = number, level = base
  loop {
    decreases rest

    threshold = (level - bias).clamp(min_threshold, max_threshold)
    if rest < threshold { break }
    output.push(digits[threshold + (rest - threshold) % (base - threshold)])
    rest = (rest - threshold) / (base - threshold)
    level += base
  }

  output.push(digits[rest])
}

fn next_bias(damped_delta: Int, size: Int) -> Int {
  spread = base - min_threshold
  var delta = damped_delta + damped_delta / size, level = 0
  while delta > spread * max_threshold / 2 {
    delta /= spread
    level += base
  }

  level + (spread + 1) * delta / (delta + skew)
}

// A Fenwick tree. Item i counts the positions from i & (i + 1) up to and including i.
type PositionSet { counts: List<Int> }

fn PositionSet.new(size: Size) -> PositionSet { PositionSet { counts: List.filled(size, 0) } }

fn PositionSet.add(edit self, position: Size) {
  var at = position
  while at < @counts.size {
    @counts[at] += 1
    at = at | (at + 1)
  }
}

fn PositionSet.count_before(self, position: Size) -> Int {
  var end = position, count = 0
  while end > 0 {
    count += @counts[end - 1]
    end = end & (end - 1)
  }

  count
}
