test "decimals are read as hundredths" {
  expect parse("238") == 23_800
    and parse("-3.5") == -350
    and parse("0.07") == 7
    and parse("+41") == 4100
  expect parse("99999.99") == max_reading and parse("-99999.99") == -max_reading
}

test "extra places can't carry a reading across a limit" {
  expect parse("238.000") == 23_800 and parse("238.0001") == 23_801
  expect parse("237.999") == 23_800 and parse("-1.009") == -100 and parse("-0.999") == -99
}

test "anything else is refused" {
  text = each("", "-", ".", "1.", ".5", "1.2.3", "--1", "1e3", "NaN", "100000", "99999.991", "1 2")
  expect parse(text) is none
}

test "a reading's text reads back" (value: Reading) {
  row = "earlier,{exact_text(value)}"
  expect parse_at(row, 8, row.size) == value
  expect exact_size(value) == exact_text(value).size
}

// '/' and ':' are the bytes on each side of the digits.
test "the fast parser agrees with the plain one on every short cell" {
  alphabet = "09.-/:".bytes
  for size in 0..=5 {
    for number in 0..alphabet.size.pow(size) {
      var row = copy "1.2.3.4,".bytes
      for at in 0..size {
        row.push(alphabet[number / alphabet.size.pow(at) % alphabet.size])
      }

      expect parse_at(row, 8, row.size) == parse(row[8..])
    }
  }
}

test "ordinary cells don't need the plain parser" {
  expect parse_word("1.5,2400".bytes.load_le64(0), 4) == 240_000
  expect parse_word("00,190.5".bytes.load_le64(0), 5) == 19_050
  expect parse_word("12345.67".bytes.load_le64(0), 8) == 1_234_567
}
