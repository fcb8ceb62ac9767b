// The form of a step's name, which is also that of a `{NAME}` in a file's name.

// A measurement's name becomes an environment variable. In lower case, it can't be PATH or IFS.
pub fn is_name(name: Str) -> Bool {
  name.get(0) is some('a'..='z') and name.bytes.all(byte => byte is 'a'..='z' | '0'..='9' | '_')
}
