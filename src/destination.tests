fn measures_in(file: Setting) -> List<Text> {
  Destination.new(file).blanks.map(blank => blank.measure)
}

test "a blank is a step's name in braces, after the last slash" {
  expect measures_in(`episode-{hash}.mp3`) == ["hash"]
  expect measures_in(`{peak}/master_{low}{peak_2}_{low}`) == ["low", "peak_2", "low"]
  expect measures_in(`{{a}}{b{c}`) == ["a", "c"]
}

test "other braces are plain text" {
  expect measures_in(`{}{Title}{1st}{_a}{a-b}{ a}{é}a}{a`) == []
  expect measures_in(each(`{a}/b`, `{a}/`, `{a/b}`, `a}`)) == []
}

const values: Values = Map.of_pairs([("a", "1"), ("peak_2", "-3.5")])

fn filled(file: Setting) -> Text { Destination.new(file).display(values) }

test "each blank is filled, and all else stays as it was written" {
  expect filled(`{a}`) == "1"
  expect filled(`{a}/é_{peak_2}{a}_{peak_2}.mp3`) == `{a}/é_-3.51_-3.5.mp3`
  expect filled(`{{a}}{}{A}{a{a}`) == `{1}{}{A}{a1`
  expect filled(`/{a}`) == "/1" and filled(`./{a}`) == "./1" and filled(`../x//.{a}`) == "../x//.1"
  expect filled(`{a}/plain`) == `{a}/plain`
}

test "a value that isn't a single name can't be given to a destination" {
  expect Value.of(each("..", ".", "../b", "b/c", "/b", "b/")) is none
}

test "a value may have only letters, digits, dots, underscores and dashes, and no dot first" {
  expect can_fill(each("-", "_", "-16.5", "a..", "AZaz09"))
  expect not can_fill(
    each(".", "..", ".a", "a/b", "a b", "a\nb", "é", `{a}`, `a\b`, "+1", "@", "[")
  )
}
