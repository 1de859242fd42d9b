fn answer_to_save(title: Str, typed: Str) -> Text {
  _ = from_typing(title, :medium, typed) catch refusal { return refusal.sentence() }
  "saved"
}

test "a bad title comes before anything that's wrong with the melody" {
  title = each("", "   ", "\u{a0}\u{3000}", "a".repeat(31), "🎺".repeat(31))
  expect answer_to_save(title, each("G3 A3 B3", "- H3"))
    == "Give it a title of up to 30 characters."
}

test "a title may have 30 characters of any kind, once it's trimmed" {
  title = each("a", "🎺", "🇳🇿", "e\u{301}", "<").repeat(each(1, 30))
  expect from_typing("  {title} ", :slow, "G3 A3 B3").title == title
}

test "a bad melody is refused with the first sentence that applies" {
  ten_notes = "D3 E3 F3 G3 A3 B3 C4 D4 E4 F4"
  (typed, sentence) = each<(Text, Text)>(
    ("- G3 H3 C5", `"H3" isn't a note from D3 to A4.`),
    ("G3 A3 C5", `"C5" isn't a note from D3 to A4.`),
    ("G3 A3 b3,", `"b3," isn't a note from D3 to A4.`),
    ("- G3 A3 B3", "A dash must hold a note."),
    ("G3 . - A3 B3", "A dash must hold a note."),
    (". -{" -".repeat(70)}", "A dash must hold a note."),
    ("G3 A3 B3{" -".repeat(62)}", "A tune has at most 64 steps, and this has 65."),
    ("G3{" .".repeat(99)}", "A tune has at most 64 steps, and this has 100."),
    ("G3 A3 B3{" -".repeat(61)}", "saved"),
    ("F#3 Gb3 G3", "A tune needs 3 to 9 different notes, and this has 2."),
    ("", "A tune needs 3 to 9 different notes, and this has 0."),
    (ten_notes, "A tune needs 3 to 9 different notes, and this has 10."),
    (ten_notes.replace("F4", "D3"), "saved"),
  )
  expect answer_to_save("Haircut", typed) == sentence
}

test "case, spacing and a black key's name make no difference" {
  expect from_typing("Haircut", :medium, " g3 - d3 D3  e3 -\nd3\u{a0}- . . Gb3 - G3 - - - ")
    == from_typing("Haircut", :medium, "G3 - D3 D3 E3 - D3 - . . F#3 - G3 - - -")
}
