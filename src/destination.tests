fn measures_in(file: Setting) -> List<Text> {
  Destination.new(file).blanks.map(blank => blank.measure)
}

test "a blank is a step's name in braces, after the last slash" {
  expect measures_in(`episode-{hash}.mp3`) == ["hash"]
  expect measures_in(`{peak}/master_{low}{peak_2}_{low}`) == ["low", "peak_2", "low"]
  expect measures_in(`{{a}}{b{c}`) == ["a", "c"]
}

test "other braces are plain text" {
  expect measures_in(`{}{Title}{1st}{_a}{a-b}{ a}{é}a}{a`) == []
  expect measures_in(each(`{a}/b`, `{a}/`, `{a/b}`, `a}`)) == []
}
