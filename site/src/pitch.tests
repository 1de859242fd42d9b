expect piece_length('A') == 5 and piece_length('M') == 17 and piece_length('Z') == 30
expect word_length("TRUCK") == 24 + 22 + 25 + 7 + 15
expect word_length("LISTEN") == word_length("SILENT")

expect frequency(90) == 196.0 and frequency(45) == 392.0
expect cents_sharp(45, 90) == 1200.0 and cents_sharp(90, 45) == -1200.0

test "a longer pipe sounds lower" {
  for length in 5..1000 { expect frequency(length + 1) < frequency(length) }
}

test "3% of 80 cm allows 78 to 82 cm" {
  found = [77, 78, 79, 80, 81, 82, 83].map(length => tuning(length, 80, 3))
  expect found == [:sharp, :close, :close, :dead_on, :close, :close, :flat]
}
