// The FILE of `--deliver`. After its last slash, each `{NAME}` is a blank for a measurement's
// value.
import ./job

// `before` is the plain text between this blank and the one before it.
pub data Blank { before: Text, measure: Text }

// The measurements' values, by name.
pub type Values = Map<Text, Text>

pub type Destination {
  pub readonly written: Path,
  pub readonly folder: Path,
  pub readonly blanks: List<Blank>,
  ending: Text,  // the plain text after the last blank
}

pub fn Destination.new(file: Setting) -> Destination {
  var blanks = List<Blank>(), plain = ""
  (whole, after_slash) = file.cut_last('/')
  for at, piece in (after_slash else whole).split('{').list() {
    if at == 0 {
      plain.add(piece)
    } else if piece.cut('}') is (measure, some(rest)) and job.is_name(measure) {
      blanks.push(Blank { before: plain, measure })
      plain = rest
    } else {
      plain.add("\{{piece}")
    }
  }

  Destination { written: "{file}", folder: "{file.parent_folder()}", blanks, ending: plain }
}

// Whether a measurement's value may go into a file's name.
pub fn can_fill(value: Str) -> Bool {
  not value.starts_with(".")
    and value.bytes.all(byte => byte is 'a'..='z' | 'A'..='Z' | '0'..='9' | '.' | '_' | '-')
}

fn Destination.filled_name(self, values: Values) -> Text {
  var name = ""
  for blank in @blanks {
    name.add(blank.before)
    name.add(values.get(blank.measure) else panic("a run takes all of its job's measurements"))
  }

  name + @ending
}

// Where the file goes. If the values didn't make a single name, no call would accept this path.
pub fn Destination.path(self, values: Values) -> Path {
  if @blanks.is_empty() { @written } else { "{@folder}/{@filled_name(values)}" }
}

// That path as the host would write it, without the "./" that a Path puts before a bare name.
pub fn Destination.display(self, values: Values) -> Text {
  written = @written.display()
  if @blanks.is_empty() { return written }
  (folder, name) = written.cut_last('/')
  if name is none { @filled_name(values) } else { "{folder}/{@filled_name(values)}" }
}
