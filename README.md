# readonce

Runs a podcast's processing on an upload that arrives once, through a pipe. You describe the steps as arguments. It divides them into as few rounds as their measurements allow, and runs each round's commands at the same time, joined by pipes. A stream that a later round reads is parked on disk, and where there's a choice, your size estimates decide which. At the end it delivers the finished files and reports the peak disk use. It's for Linux, and needs bash, as /bin/bash.

Build it with `stet release -o out/readonce`.

## An example

Here gzip stands in for an audio format, and a number on each line for a sample.

```sh
printf '100\n-250\n50\n' | gzip | out/readonce --upload-size 50M \
  --step decoded --reads upload --size 600M --repeatable --run gunzip \
  --measure peak --reads decoded --run 'tr -d - | sort -n | tail -n 1' \
  --step leveled --reads decoded --needs peak --deliver episode.txt \
    --run 'while read sample; do echo $((sample * 1000 / peak)); done'
```
```text
round 1: upload decoded peak
  parks upload until round 2 ends: about 50.0 MiB
round 2: decoded leveled
estimated peak parked: 50.0 MiB
measured peak: 250
delivered episode.txt: 14 bytes
peak parked: 30 bytes
peak disk use: 44 bytes
```

`decoded` is marked `--repeatable`, so it runs in both rounds and the small upload is parked in its place. Without the mark it would run once, and its 600 MiB would be parked. Add `--dry-run` to see a plan without running it.

## Describing steps

`--step NAME` begins a step whose standard output is a stream, and `--measure NAME` one whose output is a measurement. Names are made of a to z, digits and `_`, and begin with a letter. Steps can come in any order, and these options apply to the one before them:

| Option | Meaning |
|-|-|
| `--run COMMAND` | A line for bash, with `pipefail` on. It has succeeded if it ends with 0. |
| `--reads NAME` | `upload`, or a step's stream. The first is standard input, and any more are /dev/fd/3, /dev/fd/4 and so on. All are pipes. |
| `--needs NAME` | A measurement to wait for. The command gets it as the variable `$NAME`. |
| `--size SIZE` | An estimate, such as `600M`. By default it's that of the largest input, or of the upload if there's none. |
| `--deliver FILE` | Saves the stream as FILE, once every step has succeeded. A `{NAME}` in the file's name is filled in, as below. |
| `--repeatable` | The command may run more than once. It's refused after `--measure`. |

`--upload-size` estimates the upload (100M by default), and `--scratch FOLDER` says where to park ($TMPDIR or /tmp by default). "Peak disk use" counts the parked streams and the files to deliver together.

It exits with 0 once all is delivered, 1 if the run failed, 2 if it refused before reading the upload, and 3 if it couldn't print its report. After SIGINT, SIGTERM or SIGHUP it cleans up, and ends by that signal, unless the delivery has begun, which then finishes. Any number of Ctrl-Cs do what one does. SIGKILL, SIGQUIT (Ctrl-\\) and SIGXCPU end it on the spot. NOTES.md has the finer rules.

A file to deliver is written as a draft beside its destination, and renamed at the end. If a rename fails, the run stops there, and the message names each file that was delivered and each draft that stays, for you to move by hand:

```text
readonce: can't deliver b.txt: it's a folder, but a.txt was delivered; ./b.txt.ef90bf5f2779.part is kept for b.txt
```

## A forgotten `--needs`

A job is refused, even in a dry run, if a step's line has `$NAME` or `${NAME` for another step's measurement that it doesn't need:

```text
readonce: leveled has $gain in its line, but no --needs gain
```

NAME is all of the ASCII letters, digits and `_` that follow, so `$gain_db` is another name. This goes by the text alone, whatever the quotes, which has two limits.

**Other uses aren't seen,** such as a bare name in `$((sample * gain))`, `${#gain}`, or a use inside a script that the line starts. Without `--needs`, those don't get the measurement.

**A line's own variable may have to be renamed.** If another step measures `n`, then `n=$(wc -c) && echo $n` is refused, and so is `awk '{print $n}'`.

## Naming a file after a measurement

Podcast apps cache an episode by its address, so this puts a checksum in the name:

```sh
echo abc | out/readonce \
  --step episode --reads upload --run 'tr a-z A-Z' --deliver 'episode-{hash}.txt' \
  --measure hash --reads episode --run 'md5sum | cut -c1-8'
```
```text
round 1: upload episode hash
estimated peak parked: 0 B
measured hash: 6d0b865b
delivered episode-6d0b865b.txt: 4 bytes
peak parked: 0 bytes
peak disk use: 4 bytes
```

After FILE's last `/`, each `{NAME}` is replaced by the value of that measurement, and the job is refused if it has none. Other braces, as in `{}`, `{Title}` or a folder's name, are plain text. The step needs no `--needs` for this, and doesn't wait or get the variable, so the measurement can come from any round.

Such a value may have only ASCII letters, digits, `.`, `_` and `-`, and may not begin with a dot. Any other fails the run, and nothing is delivered. That's why the example has `cut`: `md5sum` alone prints spaces and a `-` after the sum.

A name that the system won't take is a failed rename. So is one that comes to the same as another step's, so that neither file is lost.

## Fitting on a small disk

**`--repeatable`** lets the plan run a step in each round that reads it, and never park it. Every run gets the same measurements and all of its inputs. A plan only does that where it lowers the estimated peak parked, and never to a step that's delivered.

**A repeated command's side effects happen again,** so don't mark one that appends to a log, uploads or charges for something. It also has to write the same bytes each time, which rules out random dither or a timestamp. Otherwise the run fails:

```text
readonce: dithered ran again in round 2, and its output differed
```

**`--disk-limit SIZE`** limits the peak disk use of the whole job, and doesn't change the plan. The plan gains a line, `estimated peak disk use`, and if that would be over SIZE the job is refused, even in a dry run. If the estimates were too low, the run fails at the write that would pass SIZE. Files that your commands make themselves aren't counted, and nor is the file system's own bookkeeping, such as the rest of a file's last block.

**Some disks free space late by themselves.** A parked stream is cut to nothing before the next round starts, and on ext4 its space is then free. Btrfs, ZFS, a network disk or one with snapshots may keep it for longer, so there the space in use can pass both the limit and the reported peak. Leave room for the deleted streams too.

## Pipelines

A pipeline fails if any of its commands does, so `gunzip | wc -l` gives no measurement of a damaged upload. That has two limits.

**A command that's cut off has failed too.** In a long `sort -n | head -n 1`, `head` stops reading, `sort` is killed and the line ends with 141. Use a last command that reads everything, as in `sort -n | sed -n 1p`. Or begin the line with `set +o pipefail;`, and it goes by its last command alone, so a dead decoder before that isn't seen either. A step may stop reading its own input, as `--run 'head -n 2'` does, without failing its source.

**A failure that the line itself passes over isn't seen.** `a; b` goes by `b` alone, so write `a && b`. The same goes for `a || b`, `echo $(a)` and `cat <(a)`. A script that the line starts needs its own `set -o pipefail`.

## What to watch for

**A broken upload looks whole,** since a pipe ends in the same way when its writer dies. If you know its length, add a step that checks it. Nothing is delivered unless that step succeeds too.

```sh
--measure length --reads upload --run 'n=$(wc -c) && [ "$n" -eq 52428800 ] && echo "$n"'
```

**Branches that meet again wait in memory, and that can be the whole stream.** Here `joined` reads all of `plain` first, so all of `coded` has to wait:

```sh
--step plain --reads upload --run cat --step coded --reads upload --run base64 \
--step joined --reads plain --reads coded --run 'cat - /dev/fd/3' --deliver both
```

If the joining step needs a measurement of the branch that it reads first, the streams are parked instead. So add this after `joined`'s options:

```sh
--needs bytes --measure bytes --reads plain --run 'wc -c'
```

With more than two branches, it needs one of each but the last. Don't mark a step that both branches come from as `--repeatable`: if it's repeated, they may wait in memory again.

**Publish only after exit code 0,** and not from a step. If this program gets SIGKILL, a step may see its input end, and take a part for the whole.

## What's proved, and what's tested

The numbers are those of the rules in NOTES.md. A step's command is its whole `--run` line. The proofs are about the calls that this program makes and the answers that it gets. They trust Stet's libraries and the system's pipes, files and processes, and don't limit what your commands do. REVIEWS.md lists the known bugs.

Two gaps are shared by all the rules:
- That a good job finishes, and that its files are then delivered, is only tested.
- SIGKILL, SIGQUIT and SIGXCPU end the program on the spot, with no message, and so does SIGTERM or SIGHUP if it's still running a minute later. Drafts stay behind, a delivery may be half done, and a step may see its input end early.

**The job is the one that you described.**
- Proved: each option goes to the step before it, and no step gets an input, a destination or a `--repeatable` that its options didn't name. The job that runs has the upload and just those steps, each with its own command, destination and mark, and with the streams and measurements that it named. No job runs in which a step has a second `--run`, `--size` or `--deliver`.
- Only tested: parsing the arguments into options, refusing a misplaced one, and the size estimates.

**1. Measurements come first.**
- Proved: whenever a command starts, it gets this program's environment, with just the measurements that its step needs added. Each is the whole output of the command of the step with that name, without the space around it, and that command has exited with 0.
- Only tested: that empty, overlong or binary output fails the step, that other output doesn't, and that the value reaches the command unchanged. A few private-use characters are known to be changed on the way.

**2. A parked stream outlasts its readers.**
- Proved: during a run, a parked stream is only deleted once every run so far has exited with 0 and no later one reads it, and nothing else closes it or cuts it short. If the run fails, each command that hadn't succeeded is stopped before the streams go.
- Only tested: that stopping a command also ends what it started, and that one which needs the terminal fails the run.

**3. A circle is refused.**
- Proved: steps that wait for each other in a circle are always refused, and then the upload isn't read and no command starts. Steps with no circle pass this check, unless they have a mistake such as an unknown name, an unused stream or a forgotten `--needs` (src/job_rules.stet has the list), or an absurdly large estimate. Exit code 2 always means that none of the upload was read.
- Only tested: which names are well formed, the messages, and the other refusals, such as for a bad option, `--disk-limit` or a folder that can't be written.

**4. Each step is offered all of each stream.**
- Proved: each round runs once. The upload is read once, by this program, and no command gets the upload's own pipe. Each of a step's pipes is sent the stream that the step reads there, in order, with nothing skipped or repeated, whatever the other readers do. While the run goes on, a pipe is only closed once its reader has had it all or has stopped reading. A stream that's parked or delivered is written whole to its own file, and later rounds read that file.
- Checked on every call: that no pipe is listed twice among a stream's readers.
- Only tested: that the pipes reach the command as the right descriptors, that nothing else is sent down the same pipe, that branches which meet again never jam, and memory use, on an hour of audio and on random plans.

**5. Streams are only parked for measurements.**
- Proved, even if the search is cut short: a plan has the fewest rounds possible. A stream is parked only if a later round reads it and it's neither delivered nor repeated, and each round after the first has a step that needs a measurement from the round before. A repeated step runs in just the rounds that read it.
- Checked on every call: a plan with repeats is only chosen if it's better than the plan without them, and has no more rounds.
- Only tested: that a stream isn't parked for an unrelated step's sake, and that a plan parks the least, which is compared with every other plan for small jobs. It's also only tested that marks never make a plan worse, and that a dozen marked steps in three rounds don't cut the search short.

**6. A failed step delivers nothing.**
- Proved: no file is renamed until every step's command has exited with 0, and then only a draft, onto its own step's destination. Rule 13 says how much of that is proved for a name with a `{NAME}`. The program has no other way to change or remove an earlier file.
- Proved: the wait for a command's exit, which reads none of its output, only ends well if the command succeeded.
- Only tested, on random jobs with real commands: that a failure then stops the run within a second, whatever the step's readers are doing. A command that leaves something running takes just over that.
- Only tested, with three destinations under disk faults, signals, kills and power cuts: that each has its earlier contents or all of the new, that exit code 0 means all are durable, and that a delivery which fails partway names just the files that it replaced.

**7. The reported peak is real.**
- Proved: after each round, and before anything is deleted, every parked stream and draft is counted once, at the length that the system gives. The report is handed the largest sums.
- Only tested: that those are the true peaks, and are printed rightly. They're compared with the lengths in /proc on random plans with real commands, and with the smallest simulated disk that a run fits on.

**8. A failure inside a pipeline is seen.**
- Proved: every line is given to bash with `pipefail` on, and rules 1 and 6 go by that bash's exit code.
- Only tested, on random pipelines with real commands: that the code is then 0 just when all of the pipeline's commands succeeded, or the last one after `set +o pipefail;`, and that no startup file changes this.

**9. A finished file isn't thrown away.**
- Proved: once a rename has been tried, the program removes no file, other than by renaming a draft onto it.
- Only tested, with each of three renames failing under disk faults and signals: that each finished file is whole and where the message says, that it's still there after a power cut unless the message says that a sync failed, and that a run which stops before its renames removes its drafts.
- Only tested, on examples: that a filled-in name doesn't replace another of the run's files.

**10. Only a marked step runs twice.**
- Proved: a command is only started a second time if its step is marked and isn't delivered.

**11. Every run of a repeated step agrees.**
- Proved: no file is renamed until every run has exited with 0, and the SHA-256 of each repeated run's whole output has matched its step's first. Until it has, a reader's input doesn't end.
- Only tested: the message, and that each run's measurements have the same values.

**12. The disk limit holds.**
- Proved: each write to a parked stream or a draft is counted before it's made, and is allowed just when the total would be within the limit. A stream counts until the run no longer has its file.
- Only tested: reading SIZE, the estimate and its refusal, and that a deleted stream stops counting. Runs are tried at their exact peak and a byte below, on random plans, and with several streams racing for the room.

**13. A value can't choose a folder.**
- Proved: a draft is only renamed to FILE itself, or to a single name in the folder that was taken from FILE, whatever the measurements are. A value can still choose which file in that folder is replaced. No run gets as far as delivering if a value for a name breaks the rule on its characters, and no other measurement is held to that rule.
- Only tested: taking the folder and each `{NAME}` from FILE, which characters the rule allows, that each `{NAME}` gets its own measurement's value, and that the file takes the permissions of the one that it replaces.

**14. A file's name doesn't change the plan.**
- Proved: a step needs just the measurements that its `--needs` name, and a job is refused if a `{NAME}` that was found isn't one of its measurements.
- Only tested, on random jobs: that the plan is the same as with plain names.

**15. A forgotten `--needs` is refused.**
- Proved: a job is refused, before the upload is read, if a line has `$NAME` or `${NAME` for another step's measurement that its step doesn't need. No other variable gets a job refused.
- Only tested: the message and the exit code.

**16. Ctrl-C leaves no draft unnamed.**
- Only tested, with any number of presses at random moments on a slow disk, and with real signals: that the run either delivers everything and reports, or removes its drafts and says so.

**17. A deleted stream's space is free.**
- Proved: a parked stream only stops counting, for the limit and for the peak, once the system has cut its file to nothing.
- Only tested: that the file is empty when the next round starts. That the disk then has the space back is up to the file system, and was measured by hand on ext4.
