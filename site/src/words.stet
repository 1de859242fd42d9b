// The built-in list of words. Each file in words/ has them in lowercase, in alphabetical order.

const everyday_file: [u8] = embed "words/everyday.txt"
const further_file: [u8] = embed "words/further.txt"

// No listed word has more letters than this.
pub const longest = 9

// The words that heaps are made from and that hints spell out, so nobody has to know a rare one.
pub const everyday: List<Text> = read_words(everyday_file)

// Rarer words, plurals and other endings, which a player may weld too.
const further: List<Text> = read_words(further_file)

fn read_words(file: [u8]) -> List<Text> {
  file.utf8_lossy().words().list().map(word => word.upper_ascii())
}

pub fn is_listed(word: Str) -> Bool {
  // Every word in the two lists counts, and nothing else does.
  claim result == any listed in everyday + further { listed == word }

  // Every listed word is made of pieces that exist, and fits on the bench.
  claim if result { is_well_formed(word) }

  prove is_everyday_well_formed and is_further_well_formed
  prove are_well_formed(everyday)
  prove are_well_formed(further)
  everyday.has(word) or further.has(word)
}

pub fn is_well_formed(word: Str) -> Bool {
  2 <= word.size <= longest and word.bytes.all(letter => 'A' <= letter <= 'Z')
}

fn are_well_formed(list: [Text]) -> Bool { list.all(word => is_well_formed(word)) }

// The build goes through the files, since a proof can't.
const is_everyday_well_formed: Bool = are_well_formed(everyday)
const is_further_well_formed: Bool = are_well_formed(further)
