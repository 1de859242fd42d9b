// A tune as it's being written, which may have anything wrong with it.
import ./composition { Speed }

pub data Draft { title: Text = "", speed: Speed = :medium, typed: Text = "" }
