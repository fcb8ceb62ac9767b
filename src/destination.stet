// The FILE of `--deliver`. After its last slash, each `{NAME}` is a blank for a measurement's
// value.
import system
import ./names { is_name }
import ./process { Measurement }

// `before` is the plain text between this blank and the one before it.
pub data Blank { before: Text, measure: Text }

pub type Value = Text where can_fill(it)

// By the measurement's name.
pub type Values = Map<Text, Value>

pub type Destination {
  pub readonly written: Path,
  pub readonly folder: Path,
  pub readonly blanks: List<Blank>,
  ending: Text,  // the plain text after the last blank
}
  claim not @ending.has('/') and every blank in @blanks { not blank.before.has('/') }

pub fn Destination.new(file: Setting) -> Destination {
  var blanks = List<Blank>(), plain = ""
  (whole, after_slash) = file.cut_last('/')
  for at, piece in (after_slash else whole).split('{').list() {
    if at == 0 {
      plain.add(piece)
    } else if piece.cut('}') is (measure, some(rest)) and is_name(measure) {
      blanks.push(Blank { before: plain, measure })
      plain = rest
    } else {
      plain.add("\{{piece}")
    }
  }

  Destination { written: "{file}", folder: "{file.parent_folder()}", blanks, ending: plain }
}

// Whether its name is known from the start.
pub fn Destination.is_plain(self) -> Bool { @blanks.is_empty() }

// Whether a measurement's value may go into a file's name.
pub fn can_fill(value: Str) -> Bool {
  not value.starts_with(".")
    and value.bytes.all(byte => byte is 'a'..='z' | 'A'..='Z' | '0'..='9' | '.' | '_' | '-')
}

// Tells the host why `can_fill` refused the value of `measure`.
pub fn describe_fill_rule(measure: Str) -> Text {
  "{measure} goes into a file's name, so it may have only ASCII letters, digits,"
    + " dots, _ and -, and may not begin with a dot"
}

// This leaves out the values that can't go into a name. A run fails if a blank has one of those.
pub fn values_of(measurements: [Measurement]) -> Values {
  claim every name, value in result {
    any each in measurements { each.name == name and each.value == value }
  }

  var values = Values()
  for each in measurements {
    if Value.of(each.value) is some(value) { values[each.name] = value }
  }

  values
}

fn Destination.filled_name(self, values: Values) -> Text {
  claim not result.has('/')

  var name = ""
  for blank in @blanks {
    name.add(blank.before)
    name.add(values.get(blank.measure) else panic("a run takes all of its job's measurements"))
  }

  name + @ending
}

// Whether `path` is FILE itself, or else a name in FILE's folder. No call accepts an invalid path.
pub spec fn Destination.allows(self, path: Path) -> Bool {
  if @blanks.is_empty() {
    identical(path, @written)
  } else {
    not path.is_valid() or is_directly_in(path, @folder)
  }
}

spec fn is_directly_in(path: Path, folder: Path) -> Bool {
  system.components_of(path.bytes).last() is some(name)
    and system.is_file_name(name)
    and system.components_of(path.bytes) == system.components_of(folder.bytes) + [name]
}

// Where the file goes.
pub fn Destination.path(self, values: Values) -> Path {
  claim @allows(result)

  if @is_plain() { return @written }
  name = @filled_name(values)
  @folder.inside(name) else panic("a value isn't empty, and doesn't begin with a dot")
}

// That path as the host would write it, without the "./" that a Path puts before a bare name.
pub fn Destination.display(self, values: Values) -> Text {
  written = @written.display()
  if @is_plain() { return written }
  (folder, name) = written.cut_last('/')
  if name is none { @filled_name(values) } else { "{folder}/{@filled_name(values)}" }
}
