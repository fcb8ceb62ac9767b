# readonce

Runs a podcast's processing on an upload that arrives once, through a pipe. You describe the steps as arguments. It divides them into as few rounds as their measurements allow, and runs each round's commands at the same time, joined by pipes. A stream that a later round reads is parked on disk, and where there's a choice, your size estimates decide which. At the end it delivers the finished files and reports the peak disk use. It's for Linux.

Build it with `stet release -o out/readonce`.

## An example

Here gzip stands in for an audio format, and a number on each line for a sample.

```sh
printf '100\n-250\n50\n' | gzip | out/readonce --upload-size 50M \
  --step heard   --reads upload --size 600M --run gunzip \
  --measure peak --reads heard --run 'tr -d - | sort -n | tail -n 1' \
  --step decoded --reads upload --size 600M --run gunzip \
  --step leveled --reads decoded --needs peak --deliver episode.txt \
    --run 'while read sample; do echo $((sample * 1000 / peak)); done'
```
```text
round 1: upload heard peak
  parks upload until round 2 ends: about 50.0 MiB
round 2: decoded leveled
estimated peak parked: 50.0 MiB
measured peak: 250
delivered episode.txt: 14 bytes
peak parked: 30 bytes
peak disk use: 44 bytes
```

`decoded` could have run in round 1, but it's held back so that the small upload is parked in its place. Each step runs once, so if `leveled` read `heard` instead, that would have to be parked. Add `--dry-run` to see a plan without running it.

## Describing steps

`--step NAME` begins a step whose standard output is a stream, and `--measure NAME` one whose output is a measurement. Names are made of a to z, digits and `_`, and begin with a letter. Steps can come in any order, and these options apply to the one before them:

| Option | Meaning |
|-|-|
| `--run COMMAND` | A line for /bin/sh. It has succeeded if it exits with 0, which for a pipeline only speaks for the last command. |
| `--reads NAME` | `upload`, or a step's stream. The first is standard input, and any more are /dev/fd/3, /dev/fd/4 and so on. All are pipes. |
| `--needs NAME` | A measurement to wait for. The command gets it as the variable `$NAME`. |
| `--size SIZE` | An estimate, such as `600M`. By default it's that of the largest input, or of the upload if there's none. |
| `--deliver FILE` | Saves the stream as FILE, once every step has succeeded. |

`--upload-size` estimates the upload (100M by default), and `--scratch FOLDER` says where to park ($TMPDIR or /tmp by default). "Peak disk use" counts the parked streams and the files to deliver together.

It exits with 0 once all is delivered, 1 if the run failed, 2 if it refused before reading the upload, and 3 if it couldn't print its report. NOTES.md has the finer rules.

## What's proved, and what's tested

Proved:
- In every plan, a step's round is after those of its measurements, and not before those of its streams.
- No command starts until each measurement that it needs has been taken, and taking one only succeeds after a command has exited with 0. That it's the right command, and that its value reaches the variable, is only tested.
- Parked streams are only released after a round has succeeded, and that keeps every one that a later round reads. That a round waits for all of its commands, or stops them if it fails, is only tested.
- The upload isn't read, and no command starts, until the steps are in an order with no circle. The sort only reports a circle that really is one. Turning the arguments' names into steps is only tested.
- Nothing is delivered if a round has failed.

Only tested:
- That a plan has the fewest rounds and parks the least, against trying every plan for small jobs.
- That each step gets the right bytes and the reported peak is right, against a model on random plans with real commands.
- Branches that meet again, signals, a full or failing disk, and memory use on an hour of audio.
