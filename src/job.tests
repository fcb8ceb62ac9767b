import ./samples { delivered, measure, stream }

fn complaint(declarations: [Declaration]) -> Text {
  _ = Job.new(1, declarations) catch e { return e.message }
  "accepted"
}

test "steps may be declared in any order" {
  job = Job.new(1, [
    delivered("level", "pcm", "peak"),
    measure("peak", "pcm"),
    stream("pcm", "upload"),
  ])
  expect job.steps.map(step => step.name) == ["upload", "pcm", "peak", "level"]
  expect job.steps[3].reads == [1] and job.steps[3].needs == [2]
}

test "a stream with no estimate is as large as its largest input, or else the upload" {
  job = Job.new(50, [
    stream("pcm", "upload", size: 600),
    stream("intro", ""),
    delivered("mix", "intro pcm"),
  ])
  expect job.steps.map(step => step.size) == [50, 600, 50, 600]
}

test "a circle is refused, whether it's made of measurements, streams or both" {
  expect complaint([measure("a", "upload", "b"), measure("b", "upload", "a")])
    == "these wait for each other in a circle: a -> b -> a"
  expect complaint([measure("a", "upload", "a")]) == "these wait for each other in a circle: a -> a"
  expect complaint([stream("level", "upload", "peak"), measure("peak", "level")])
    == "these wait for each other in a circle: level -> peak -> level"
  expect complaint([stream("a", "upload b"), stream("b", "a")])
    == "these wait for each other in a circle: a -> b -> a"
}

test "names have to be well formed and distinct" {
  expect complaint([measure(each("", "PATH", "1st", "a-b", "é"), "upload")])
    .contains("isn't a name")
  expect complaint([measure("upload", "upload")]) == "the name upload is taken"
  expect complaint([measure("a", "upload"), delivered("a", "upload")]) == "the name a is taken"
}

test "a step reads only streams, and needs only measurements" {
  expect complaint([measure("a", "uplod")])
    == `a asks for the stream "uplod", and there's no such stream`
  expect complaint([measure("a", "upload"), measure("b", "a")])
    == `b asks for the stream "a", and there's no such stream`
  expect complaint([measure("a", "upload", "upload")])
    == `a asks for the measurement "upload", and there's no such measurement`
}

test "a file can only be named after a measurement" {
  expect complaint([delivered("a", "upload", file: `{b}-{hsh}`), measure("b", "a")])
    == `a asks for the measurement "hsh", and there's no such measurement`
  expect complaint([delivered("a", "upload", file: `{a}`)])
    == `a asks for the measurement "a", and there's no such measurement`
  expect complaint([delivered("a", "upload", file: `{upload}`)])
    == `a asks for the measurement "upload", and there's no such measurement`
}

test "a step doesn't wait for the measurement in its file's name, so that makes no circle" {
  job = Job.new(1, [delivered("a", "upload", file: `{hash}`), measure("hash", "a")])
  expect job.steps[1].name == "a" and job.steps[1].needs == []
}

fn complaint_about(line: Str) -> Text {
  complaint([
    Declaration { ..delivered("level", "upload", "peak"), command: line },
    Declaration { ..measure("gain", "upload"), command: "gain=1; echo $gain" },
    measure("peak", "upload", "gain"),
  ])
}

test "a line can't use a measurement that its step doesn't need, whatever the quotes" {
  line = each(
    `$gain`,
    `${gain}dB`,
    `${gain:-0}`,
    `${gain`,
    `'$gain'`,
    `\$gain`,
    `$$gain`,
    `é$gainé`,
    `$peak$gain.0`,
    `${x:-$gain}`,
    `true # $gain`,
  )
  expect complaint_about(line) == "level has $gain in its line, but no --needs gain"
}

test "a line may have any other variable, and a measurement's bare name" {
  line = each(
    `$peak`,
    `$level $upload`,
    `$gains $gain_ $gain2 $gainX`,
    `$_gain $1gain $Gain $gai`,
    `$((gain))`,
    `$ gain`,
    `${{gain`,
    `${#gain}`,
    `$`,
    `${`,
  )
  expect complaint_about(line) == "accepted"
}

test "a stream that would be thrown away is refused" {
  expect complaint([]) == "no step reads the upload"
  expect complaint([stream("pcm", "upload")]) == "pcm is neither read nor delivered"
}

test "a step that couldn't be run as written is refused" {
  expect complaint([Declaration { ..measure("a", "upload"), command: " " }]) == "a has no command"
  expect complaint([Declaration { ..measure("a", "upload"), destination: Destination.new("out") }])
    == "a is a measurement, so it has no size and can't be delivered"
  expect complaint([measure("a", "upload ".repeat(64))]) == "accepted"
  expect complaint([measure("a", "upload ".repeat(65))]) == "a reads over 64 streams"
}

test "estimates whose sum would overflow are refused" {
  huge = List.filled_by(200, i => Declaration { ..delivered("s{i}", "upload"), size: 1 << 56 })
  expect complaint(huge) == "the sizes are too large to add up"
}
