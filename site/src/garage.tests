test "a garage reads back from the JSON that it's saved as" (garage: Garage) {
  expect json.try_decode<Garage>(json.encode(garage)) == garage
}
