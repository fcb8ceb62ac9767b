// The jobs that tests of several subjects run.
import server/scenarios { read_file, write_file }
import ./machine { printing, printing_then_pausing, register }

with scenarios

pub const leveling = "--measure peak --reads upload --run peak"
  + " --step pcm --reads upload --size 600M --run decode"
  + " --step level --reads pcm --needs peak --run level --deliver out"

pub fn register_leveling(peak_code: Int = 0) {
  register("peak", printing_then_pausing("-3\n", peak_code))
  register("decode", printing("decoded"))
  register("level", printing("leveled!"))
}

// `early` is finished in the first round. `out` and `extra/fresh` are finished in the second, and
// only the last of the three has no earlier file.
pub const three_files = "--step tagged --reads upload --run tag --deliver early {leveling}"
  + " --step small --reads level --run shrink --deliver extra/fresh"

// The same destinations, two of which are named after a measurement of the last round.
pub const three_named_files = three_files
    .replace("--deliver early", `--deliver ea{r}ly`)
    .replace("extra/fresh", `extra/f{r}esh`)
  + " --measure r --reads small --run letter"

pub data ExpectedFile { path: Text, before: Text?, after: Text }

pub const expected_files: List<ExpectedFile> = [
  ExpectedFile { path: "early", before: "earlier", after: "tagged" },
  ExpectedFile { path: "out", before: "earlier", after: "leveled!" },
  ExpectedFile { path: "extra/fresh", before: none, after: "small" },
]

// The command `failing` prints all of its output first, and only fails after the others have ended.
pub fn set_up_three_files(failing: Str = "") {
  outputs = [
    ("tag", "tagged"),
    ("peak", "-3"),
    ("decode", "decoded"),
    ("level", "leveled!"),
    ("shrink", "small"),
    ("letter", "r"),
  ]
  for (line, output) in outputs {
    register(
      line,
      if line == failing { printing_then_pausing(output, code: 1) } else { printing(output) },
    )
  }

  write_file("extra/other", "")
  for each in expected_files {
    if each.before is some(text) { write_file(each.path, text) }
  }
}

pub fn contents() -> List<Text?> { expected_files.map(file => read_file(file.path)) }
