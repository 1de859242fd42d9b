// A tune as it's being written, which may have anything wrong with it.
import unicode
import ./composition { Speed }
import ./melody { Step }

pub data Draft { title: Text = "", speed: Speed = :medium, typed: Text = "" }

// A word that isn't a step keeps its place in time, as a rest.
pub fn Draft.steps(self) -> List<Step> {
  unicode.words(@typed).map(word => melody.step_named(word) else :rest)
}
