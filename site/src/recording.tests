expect file_name("Steps") == "Steps on exhaust pipes.wav"
expect file_name("🇫🇷".repeat(30)) == "{"🇫🇷".repeat(27)} on exhaust pipes.wav"
expect file_name("e{"\u{301}".repeat(300)}") == "on exhaust pipes.wav"

table Character | text: Str {
  letter        | "a"
  chinese       | "家"
  flag          | "🇫🇷"
  family        | "👨‍👩‍👧‍👦"
  conjunct      | "स्त्री"
}

test "a recording's name has as many of the title's whole characters as fit" (
  title: [Character; 30],
) {
  var kept = ""
  for character in title {
    if kept.size + character.text.size > 217 { break }
    kept.add(character.text)
  }

  expect file_name(title.map(character => character.text).join("")) == "{kept} on exhaust pipes.wav"
}
