// Short ways to declare steps in tests. `reads` and `needs` are names with spaces between them.
import ./destination { Destination }
import ./job { Declaration }

fn names(text: Str) -> List<Text> { text.words().map(word => copy word) }

pub fn stream(name: Str, reads: Str, needs: Str = "", size: Size? = none) -> Declaration {
  Declaration { name, command: name, reads: names(reads), needs: names(needs), size }
}

pub fn delivered(name: Str, reads: Str, needs: Str = "", file: Setting = "out") -> Declaration {
  Declaration { ..stream(name, reads, needs), destination: Destination.new(file) }
}

pub fn measure(name: Str, reads: Str, needs: Str = "") -> Declaration {
  Declaration { ..stream(name, reads, needs), output: :measurement }
}

pub fn repeatable(take step: Declaration) -> Declaration {
  Declaration { ..step, is_repeatable: true }
}
