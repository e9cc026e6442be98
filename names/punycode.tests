// The longer labels are samples from section 7.1 of the RFC.
test "labels have their standard encodings" {
  expect encode("bücher") == "bcher-kva"
  expect encode("公司") == "55qx5d"
  expect encode("ü") == "tda"
  expect encode("他们为什么不说中文") == "ihqwcrb4cv8a8dqg056pqjye"
  expect encode("ليهمابتكلموشعربي؟") == "egbpdaj6bu4bxfgehfvwxn"
  expect encode("Pročprostěnemluvíčesky") == "Proprostnemluvesky-uyb24dma41a"
  expect encode("почемужеонинеговорятпорусски") == "b1abfaaepdrnnbgefbadotcwatmq2g4l"
  expect encode("3年B組金八先生") == "3B-ww4c5e180e575a65lsy2b"
  expect encode("安室奈美恵-with-SUPER-MONKEYS") == "-with-SUPER-MONKEYS-pc58ag80a8qai00g7n9n"
  expect encode("a\u{10ffff}\u{80}") == "a-ba260354a"
}

// The decoder of section 6.2, which shares nothing with the encoder.
fn decode(encoded: Str) -> List<Char> {
  (before, after) = encoded.cut_last('-')
  var chars = if after is none { List<Char>() } else { before.char_list() }
  var code = 128, index = 0, bias = 72, is_first = true
  var delta = 0, weight = 1, k = 36
  for byte in (after else before).bytes {
    digit = if byte.is_digit() { Int(byte) - 22 } else { Int(byte) - 97 }
    delta += digit * weight
    threshold = if k <= bias { 1 } else if k >= bias + 26 { 26 } else { k - bias }
    if digit >= threshold {
      weight *= 36 - threshold
      k += 36
      continue
    }

    size = chars.size + 1
    code += (index + delta) / size
    index = (index + delta) % size
    chars.insert(index, Char.of(u32(code)) else panic("not a character"))
    index += 1
    bias = adapt(delta, size, is_first)
    is_first = false
    delta = 0
    weight = 1
    k = 36
  }

  chars
}

fn adapt(delta: Int, size: Int, is_first: Bool) -> Int {
  var scaled = if is_first { delta / 700 } else { delta / 2 }, k = 0
  scaled += scaled / size
  while scaled > 455 {
    scaled /= 35
    k += 36
  }

  k + 36 * scaled / (scaled + 38)
}

test "a label can be decoded again, so no two have the same encoding" (chars: List<Char>) {
  var label = ""
  for c in chars { label.push_char(c) }
  expect decode(encode(label)) == chars
}

// Generated labels are short, and only reach the lowest levels of the encoder's tree.
test "a long label can be decoded again too" {
  var label = ""
  for n in 0..5000 {
    code = if n % 7 == 0 { 97 + n % 26 } else { 0x80 + n * 7919 % 0xd000 + n % 3 * 0x1_0000 }
    label.push_char(Char.of(u32(code)) else panic("not a character"))
  }

  expect decode(encode(label)) == label.char_list()
}

// So refusing such labels loses no Unicode name, and stops every other spelling of an ASCII one.
test "an encoding ends with a hyphen just if its label is ASCII" (chars: List<Char>) {
  var label = each("a", "-", "ü")
  for c in chars { label.push_char(c) }
  expect encode(label).ends_with("-") == label.is_ascii()
}
