expect is_listed("TRUCK") and is_listed("WELDED") and is_listed("OX") and is_listed("ZOOS")
expect not is_listed("") and not is_listed("A") and not is_listed("TRUK")

test "every word has from two to nine capital letters" {
  for word in everyday + further {
    expect 2 <= word.size <= longest and word.bytes.all(letter => letter is 'A'..='Z')
  }
}

test "no word is listed twice" {
  expect Set.of(everyday + further).size == everyday.size + further.size
}
