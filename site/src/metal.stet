// What each piece of scrap looks like. The colors are in style.css.

pub type Metal = chrome | rust | brass | blued | flex | primer

// Vowels are all brass, so that they're easy to find in the heap.
pub fn of(letter: u8) -> Metal {
  if "AEIOU".bytes.has(letter) { return :brass }
  [Metal.chrome, :rust, :blued, :flex, :primer][Int(letter) % 5]
}
