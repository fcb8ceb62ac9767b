// The FILE of `--deliver`. After its last slash, each `{NAME}` is a blank for a measurement's
// value.
import ./job

// `before` is the plain text between this blank and the one before it.
pub data Blank { before: Text, measure: Text }

pub type Destination {
  pub readonly written: Path,
  pub readonly blanks: List<Blank>,
  ending: Text,  // the plain text after the last blank
}

pub fn Destination.new(file: Setting) -> Destination {
  var blanks = List<Blank>(), plain = ""
  (whole, after_slash) = file.cut_last('/')
  for at, piece in (after_slash else whole).split('{').list() {
    if at == 0 {
      plain.add(piece)
    } else if piece.cut('}') is (measure, some(rest)) and job.is_name(measure) {
      blanks.push(Blank { before: plain, measure })
      plain = rest
    } else {
      plain.add("\{{piece}")
    }
  }

  Destination { written: "{file}", blanks, ending: plain }
}
