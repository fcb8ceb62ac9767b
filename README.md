# readonce

readonce runs a podcast's processing on an upload that arrives only once, through a pipe. A plain pipeline can't do that job, because a step such as the volume adjuster needs a loudness figure that's known only after another command has heard everything.

You describe your commands as steps, with the streams that each reads and the measurements that it needs. The program divides the steps into as few rounds as those measurements allow, and runs each round's commands at the same time, joined by pipes. A stream that a later round reads is kept, or *parked*, on disk, and where there's a choice, your size estimates decide which. At the end it delivers the finished files and reports the peak disk use.

It runs on Linux, and needs bash as /bin/bash. Build it with `stet release -o out/readonce`.

## An example

Here gzip stands in for an audio format, and a number on each line for a sample. The job decodes the upload, measures its loudest sample, and then scales every sample by that. It leaves 400, -1000 and 200 in episode.txt.

```sh
printf '100\n-250\n50\n' | gzip | out/readonce --upload-size 50M \
  --step decoded --reads upload --size 600M --repeatable --run gunzip \
  --measure peak --reads decoded --run 'tr -d - | sort -n | tail -n 1' \
  --step leveled --reads decoded --needs peak --deliver episode.txt \
    --run 'while read sample; do echo $((sample * 1000 / peak)); done'
```
```text
round 1: upload decoded peak
  parks upload until round 2 ends: about 50.0 MiB
round 2: decoded leveled
estimated peak parked: 50.0 MiB
measured peak: 250
delivered episode.txt: 14 bytes
peak parked: 30 bytes
peak disk use: 44 bytes
```

`decoded` is marked `--repeatable`, so it runs in both rounds and the small upload is parked in its place. Without the mark it would run once, and its 600 MiB would be parked. Add `--dry-run` to see a plan without running it.

## Describing steps

`--step NAME` begins a step whose standard output is a stream, and `--measure NAME` one whose output is a measurement. Names are made of a to z, digits and `_`, and begin with a letter. Steps can come in any order, and these options apply to the one before them:

| Option | Meaning |
|-|-|
| `--run COMMAND` | A line for bash, with `pipefail` on. It has succeeded if it ends with 0. |
| `--reads NAME` | `upload`, or a step's stream. The first is standard input, and any more are /dev/fd/3, /dev/fd/4 and so on. All are pipes. |
| `--needs NAME` | A measurement to wait for. The command gets it as the variable `$NAME`. |
| `--size SIZE` | An estimate, such as `600M`, where K, M and G are powers of 1,024. By default it's that of the largest input, or of the upload if there's none. |
| `--deliver FILE` | Saves the stream as FILE, once every step has succeeded. A `{NAME}` in the file's name is filled in, as below. |
| `--repeatable` | The command may run more than once. It's refused after `--measure`. |

`--upload-size` estimates the upload (100M by default), and `--scratch FOLDER` says where to park ($TMPDIR or /tmp by default). "Peak disk use" counts the parked streams and the files to deliver together.

## How a run ends

The program exits with 0 once all is delivered, 1 if the run failed, 2 if it refused before reading the upload, and 3 if it couldn't print its report.

A file to deliver is written as a draft beside its destination, and renamed at the end. If a rename fails, the run stops there, and the message names each file that was delivered and each draft that stays, for you to move by hand:

```text
readonce: can't deliver b.txt: it's a folder, but a.txt was delivered; ./b.txt.ef90bf5f2779.part is kept for b.txt
```

After SIGINT, SIGTERM or SIGHUP the program cleans up, and ends by that signal, unless the delivery has begun, which then finishes. Any number of Ctrl-Cs do what one does.

SIGKILL, SIGQUIT (Ctrl-\\) and SIGXCPU end it on the spot, and so does SIGTERM or SIGHUP if it's still running a minute later. Drafts then stay behind, a delivery may be half done, and no message says where the files are. After SIGQUIT it prints a list of its waiting tasks on standard error.

## A forgotten `--needs`

A job is refused, even in a dry run, if a step's line has `$NAME` or `${NAME` for another step's measurement that it doesn't need:

```text
readonce: leveled has $gain in its line, but no --needs gain
```

NAME is all of the ASCII letters, digits and `_` that follow, so `$gain_db` is another name. This goes by the text alone, whatever the quotes, which has two limits.

**Other uses aren't seen,** such as a bare name in `$((sample * gain))`, `${#gain}`, or a use inside a script that the line starts. Without `--needs`, those don't get the measurement.

**A line's own variable may have to be renamed.** If another step measures `n`, then `n=$(wc -c) && echo $n` is refused, and so is `awk '{print $n}'`.

## Naming a file after a measurement

Podcast apps cache an episode by its address, so this puts a checksum in the name:

```sh
echo abc | out/readonce \
  --step episode --reads upload --run 'tr a-z A-Z' --deliver 'episode-{hash}.txt' \
  --measure hash --reads episode --run 'md5sum | cut -c1-8'
```
```text
round 1: upload episode hash
estimated peak parked: 0 B
measured hash: 6d0b865b
delivered episode-6d0b865b.txt: 4 bytes
peak parked: 0 bytes
peak disk use: 4 bytes
```

After FILE's last `/`, each `{NAME}` is replaced by the value of that measurement, and the job is refused if it has none. Other braces, as in `{}`, `{Title}` or a folder's name, are plain text. The step needs no `--needs` for this, and doesn't wait or get the variable, so the measurement can come from any round.

Such a value may have only ASCII letters, digits, `.`, `_` and `-`, and may not begin with a dot. Any other fails the run, and nothing is delivered. That's why the example has `cut`: `md5sum` alone prints spaces and a `-` after the sum.

A name that the system won't take is a failed rename. So is one that comes to the same as another step's, so that neither file is lost.

## Fitting on a small disk

**`--repeatable`** lets the plan run a step in each round that reads it, and never park it. Every run gets the same measurements and all of its inputs. A plan only does that where it lowers the estimated peak parked, and never to a step that's delivered.

**A repeated command's side effects happen again,** so don't mark one that appends to a log, uploads or charges for something. It also has to write the same bytes each time, which rules out random dither or a timestamp. Otherwise the run fails:

```text
readonce: dithered ran again in round 2, and its output differed
```

**`--disk-limit SIZE`** limits the peak disk use of the whole job, and doesn't change the plan. The plan gains a line, `estimated peak disk use`, and if that would be over SIZE the job is refused, even in a dry run, and even if another plan would fit. If the estimates were too low, the run fails at the write that would pass SIZE. Files that your commands make themselves aren't counted, and nor is the file system's own bookkeeping, such as the rest of a file's last block.

**Some disks free space late by themselves.** A parked stream is cut to nothing before the next round starts, and on ext4 its space is then free. Btrfs, ZFS, a network disk or one with snapshots may keep it for longer, so there the space in use can pass both the limit and the reported peak. Leave room for the deleted streams too.

## Pipelines

A pipeline fails if any of its commands does, so `gunzip | wc -l` gives no measurement of a damaged upload. That has two limits.

**A command that's cut off has failed too.** In a long `sort -n | head -n 1`, `head` stops reading, `sort` is killed and the line ends with 141. Use a last command that reads everything, as in `sort -n | sed -n 1p`. Or begin the line with `set +o pipefail;`, and it goes by its last command alone, so a dead decoder before that isn't seen either. A step may stop reading its own input, as `--run 'head -n 2'` does, without failing its source.

**A failure that the line itself passes over isn't seen.** `a; b` goes by `b` alone, so write `a && b`. The same goes for `a || b`, `echo $(a)` and `cat <(a)`. A script that the line starts needs its own `set -o pipefail`.

## What to watch for

**A broken upload looks whole,** since a pipe ends in the same way when its writer dies. If you know its length, add a step that checks it. Nothing is delivered unless that step succeeds too.

```sh
--measure length --reads upload --run 'n=$(wc -c) && [ "$n" -eq 52428800 ] && echo "$n"'
```

**Branches that meet again wait in memory, and that can be the whole stream.** Here `joined` reads all of `plain` first, so all of `coded` has to wait:

```sh
--step plain --reads upload --run cat --step coded --reads upload --run base64 \
--step joined --reads plain --reads coded --run 'cat - /dev/fd/3' --deliver both
```

If the joining step needs a measurement of the branch that it reads first, the streams are parked instead. So add this after `joined`'s options:

```sh
--needs bytes --measure bytes --reads plain --run 'wc -c'
```

With more than two branches, it needs one of each but the last. Don't mark a step that both branches come from as `--repeatable`: if it's repeated, they may wait in memory again.

**The upload can choose which file is replaced.** With `--deliver '{title}'` and a title that's read from the upload, that can be any file in the folder, such as one of your scripts. So give FILE a fixed start, as in `--deliver 'episode-{title}.mp3'`.

**A stream that never ends hangs the run,** even after its readers have finished, because every stream is read to its end to learn whether its command succeeded. So give a looped music bed a length in its own step.

**A measurement with a character from U+10FE80 to U+10FEFF reaches its step changed,** and the run doesn't fail. These are private-use characters, so ordinary text doesn't have them.

**Publish only after exit code 0,** and not from a step. If this program gets SIGKILL, a step may see its input end, and take a part for the whole.

## What's proved, and what's only tested

The proofs are about the calls that this program makes and the answers that it gets. They trust Stet's libraries and the system's pipes, files and processes. They don't limit what your commands do, and don't cover a run that's ended on the spot. That a good job finishes, and that its files are then delivered, is only tested. Below, a step's command is its whole `--run` line.

### The job that runs is the one that you described

It's proved that each option goes to the step before it, and that the job has the upload and just those steps. Each step has its own command, and just the inputs, measurements, destination and `--repeatable` that its options name. A command is only started a second time if its step is marked and isn't delivered.

Parsing the arguments into options, refusing a misplaced one and working out the size estimates are only tested.

### A mistake doesn't cost you the upload

It's proved that steps which wait for each other in a circle are refused, and that the upload then isn't read and no command starts. The same goes for an unknown name, an unused stream, a step's second `--run`, `--size` or `--deliver`, and a line with `$NAME` or `${NAME` for another step's measurement that it doesn't need. The check of the steps refuses nothing but a circle, an absurdly large estimate and the mistakes that src/job_rules.stet lists. Exit code 2 always means that none of the upload was read.

It's only tested which names are well formed, and that each refusal has the right message and exit code. So are the other refusals, such as for a bad option, `--disk-limit` or a folder that can't be written.

### A step waits for its measurements

It's proved that whenever a command starts, it's given this program's environment, with just the measurements that its step needs added. Each is the whole output of the command of the step with that name, without the space around it, and that command has exited with 0.

It's only tested that empty, overlong or binary output fails the step, that other output doesn't, and that every run of a repeated step gets the same values. That a value reaches the command unchanged is only tested too, and isn't true of the private-use characters above.

### A step is offered all of each stream that it reads

It's proved that each round runs once, that this program reads the upload once, and that no command gets the upload's own pipe. Each of a step's pipes is sent the stream that the step reads there, in order, with nothing skipped or repeated, whatever the other readers do. While the run goes on, a pipe is only closed once its reader has had it all or has stopped reading.

It's also proved that a stream that's parked or delivered is written whole to its own file, which later rounds read. During a run, a parked stream is only deleted once every command so far has exited with 0 and no later round reads it. If the run fails, each command that hadn't succeeded is stopped before the streams go.

That no pipe is listed twice among a stream's readers is checked on every call. It's only tested that the pipes reach the command as the right descriptors, that nothing else is sent down them, and that branches which meet again never jam. Memory use is only tested, on an hour of audio and on random plans.

### A failed step delivers nothing

It's proved that every line is given to bash with `pipefail` on, and that no file is renamed until every run of every command has exited with 0. By then the SHA-256 of each repeated run's whole output has matched its step's first, and until it has, a reader's input doesn't end. The wait for a command's exit reads none of its output, and only ends well if the command succeeded.

It's only tested, on random pipelines, that bash exits with 0 just when all of a pipeline's commands succeeded, or the last one after `set +o pipefail;`, and that no startup file changes this. It's also only tested that a failure stops the run within a second, whatever the step's readers are doing, or in just over that if the command left something running. The same goes for stopping all that a command started, and for failing one that needs the terminal.

### Your earlier files and the finished ones are safe

It's proved that only a draft is ever renamed, and that the program has no other way to change or remove an earlier file. A draft goes to its own step's FILE or, if that has a `{NAME}`, to a single name in the folder that was taken from FILE, whatever the measurements are. No run gets as far as delivering if a value for a name breaks the rule on its characters, and no other measurement is held to that rule. Once a rename has been tried, the program removes no file, other than by renaming a draft onto it.

The rest is only tested. Under disk faults, signals, kills and power cuts, each of three destinations has its earlier contents or all of the new, and exit code 0 means that all are durable. Under disk faults and signals, a delivery that fails partway names just the files that it replaced, and each finished file is whole and where the message says. It's still there after a power cut, unless the message says that a sync failed. A run that stops before its renames removes its drafts. However often Ctrl-C is pressed, the run either delivers everything and reports, or removes its drafts and says so.

Filling in a name is only tested too. That covers taking the folder and each `{NAME}` from FILE, which characters the rule allows, and giving each `{NAME}` its own value. It's also only tested that a file takes the permissions of the one that it replaces, and never replaces another of the run's files.

### Little is parked, and the disk figures are real

It's proved that a plan has the fewest rounds possible, even if the search for it is cut short. A stream is parked only if a later round reads it and it's neither delivered nor repeated, and each round after the first has a step that needs a measurement from the round before. A repeated step runs in just the rounds that read it. That a plan with repeats is better than the plan without them, and has no more rounds, is checked on every call.

That a plan parks the least is only tested, against every other plan for small jobs. It's also only tested that a stream isn't parked for an unrelated step's sake, that marks never make a plan worse, that a `{NAME}` doesn't change it, and that a dozen marked steps in three rounds don't cut the search short.

It's proved that each write to a parked stream or a draft is counted before it's made, and is allowed just when the total would be within `--disk-limit`. After each round, and before anything is deleted, each of those files is counted once for the peak, at the length that the system gives, and the report is handed the largest sums. A parked stream only stops counting, for the limit and for the peak, once the system has cut its file to nothing.

It's only tested that those sums are the true peaks and are printed rightly, and that a deleted stream is empty, and has stopped counting, when the next round starts. The tests compare the peaks with the real files of random plans, and try runs at their exact peak and a byte below. Whether the disk then has the space back is up to the file system, and was measured by hand on ext4.

## Working on the program

NOTES.md has the rules that must always hold, and the finer ones that this page leaves out. Check a change with `stet prove --thorough` and `stet test --thorough --scripts`. A module's tests are beside it in src/, those in src/scenes/ run the whole program on a simulated machine, and the scripts in test/ run it with real commands.
