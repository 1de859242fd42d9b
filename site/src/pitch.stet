// How letters add up to a length, and how a length sets a pitch. Lengths are whole centimeters.

pub type Letter = u8 where 'A' <= it <= 'Z'

// A is 5 cm long, and each letter is 1 cm longer than the one before, up to Z at 30 cm.
pub fn piece_length(letter: u8) -> Int { Int(letter) - 'A' + 5 }

claim every i, letter in "ABCDEFGHIJKLMNOPQRSTUVWXYZ".bytes { piece_length(letter) == 5 + i }

pub fn word_length(word: [u8]) -> Int { word.sum(piece_length) }

// A pipe's length is the sum of its letters, so welding neither adds to it nor takes any away.
pub proof fn lengths_add_up(letter: Letter, front: [u8], back: [u8], whole: [u8]) {
  require whole == front + back
  claim word_length([letter]) == piece_length(letter)
  claim word_length(whole) == word_length(front) + word_length(back)
}

// An open pipe holds half a wave. This is half the speed of sound in warm exhaust, in cm a second,
// which makes a 90 cm pipe sound the G below middle C.
const half_sound_speed = 17_640.0

// The pitch of a pipe, in hertz.
pub fn frequency(length: Int) -> F64 { half_sound_speed / F64(length) }

// The limit is far beyond any pipe. Without one, two huge lengths could round to the same float.
pub proof fn longer_is_lower(shorter: Int, longer: Int) {
  require 1 <= shorter < longer <= 10_000
  claim 0.0 < frequency(longer) < frequency(shorter)
}

// How far a pipe is above the note that it should play, in hundredths of a semitone.
pub fn cents_sharp(length: Int, target: Int) -> F64 {
  1200.0 * (frequency(length) / frequency(target)).log2()
}

pub proof fn anagrams_have_one_pitch(word: [u8], anagram: [u8]) {
  require is_permutation(word, anagram)
  claim word_length(word) == word_length(anagram)
  claim identical(frequency(word_length(word)), frequency(word_length(anagram)))
}

// The allowed error, as a percentage of the right length. A semitone is about 6%.
pub type Tolerance = Int where 1 <= it <= 3

// The whole centimeters by which a pipe may miss its target.
pub fn slack(target: Int, tolerance: Tolerance) -> Int { target * tolerance / 100 }

pub table Tuning | is_in_tune: Bool {
  dead_on        | true
  close          | true
  sharp          | false
  flat           | false
}

pub fn tuning(length: Int, target: Size, tolerance: Tolerance) -> Tuning {
  claim result.is_in_tune == ((length - target).abs() * 100 <= target * tolerance)
  claim (result == :dead_on) == (length == target)
  claim if result == :sharp { length < target }
  claim if result == :flat { length > target }

  if length < target - slack(target, tolerance) { return :sharp }
  if length > target + slack(target, tolerance) { return :flat }
  if length == target { :dead_on } else { :close }
}
