// The file that a truck's performance is saved as.
import unicode
import ./organ { Organ }
import ./score
import ./synth
import ./tape

pub fn wav(organ: Organ) -> List<u8> { tape.wav(synth.render(:truck(score.of(organ)))) }

const most_title_bytes = 217

// One character can have any number of bytes, so a title may lose its last few characters, or all
// of them.
pub fn file_name(title: Str) -> Text {
  // A disk takes 255 bytes. A browser may add a copy's number, and a mark until the file is whole.
  claim result.size + " (100)".size + ".crdownload".size <= 255
  claim result.ends_with("on exhaust pipes.wav")
  claim if 1 <= title.size <= 217 { result == "{title} on exhaust pipes.wav" }

  kept = title[..unicode.grapheme_start(title, most_title_bytes)]
  if kept.is_empty() { "on exhaust pipes.wav" } else { "{kept} on exhaust pipes.wav" }
}
