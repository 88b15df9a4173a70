// The guesses of a row with room for three, after it has seen these letters.
fn guesses_after(letters: Str) -> Text {
  var row: Row<3> = Row.new()
  for letter in letters.bytes { _ = row.reward(1, letter) }
  row.guesses(1).map(entry => "{Char(u8(symbol_of(entry)))}").join("")
}

test "a successful guess moves forward, and the latest wins a tie" {
  expect guesses_after("abc") == "cba"
  expect guesses_after("abca") == "acb"
  expect guesses_after("aaabcb") == "abc"
  expect guesses_after("aaabcbb") == "bac"
}

test "a full row gives up its last guess" { expect guesses_after("aabcd") == "adc" }

test "a new habit overtakes an old one, however long that lasted" {
  expect guesses_after("a".repeat(1000) + "b".repeat(14)) == "ba"
}

test "a context doesn't get another's guesses" {
  var row: Row<3> = Row.new()
  expect not row.reward(1, 'a') and row.reward(1, 'a')
  expect row.guesses(2).is_empty()
  expect not row.reward(2, 'a')
  expect row.guesses(1).is_empty()
}
