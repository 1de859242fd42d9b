// The built-in list of words. Each file in words/ has them in lowercase, in alphabetical order.

const everyday_file: [u8] = embed "words/everyday.txt"
const further_file: [u8] = embed "words/further.txt"

// No listed word has more letters than this.
pub const longest = 9

// The words that heaps are made from and that hints spell out, so nobody has to know a rare one.
pub const everyday: List<Text> = read_words(everyday_file)

// Rarer words, plurals and other endings, which a player may weld too.
const further: List<Text> = read_words(further_file)

fn read_words(file: [u8]) -> List<Text> {
  file.utf8_lossy().words().list().map(word => word.upper_ascii())
}

pub fn is_listed(word: Str) -> Bool { everyday.has(word) or further.has(word) }
