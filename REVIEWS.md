# Reviews

Of the bugs below, only the first review's third, on private-use characters, is still open.

## 2027-01-08, of 4f849fc

### What was tried
- Plans: 35,000 random jobs of up to 13 steps, with and without marks, against a separate search of every plan. All cost the least. Jobs of up to 3,000 steps were planned within 4 s.
- Runs: 1,200 random jobs with real commands, which join branches in any order, stop reading early, repeat and name files after measurements. Every file was right, and none hung.
- Names: about 150 destinations, plain and filled in, with odd characters, overlong values, `..`, linked folders, and links, pipes and private files in the way.
- Surroundings: closed, full and unusual standard streams, `nohup`, limits on files and their size, processes left behind, delivering onto the upload's own file, the program as a step of itself, and signals during a run and during delivery.

### Bugs, worst first

**1. A second Ctrl-C stops a delivery partway, and nothing is said.**
- Input: a.wav, b.wav and c.wav exist, at 1,500 MiB each, so that replacing one takes a moment (this was ext4). Run the job below. Once a.wav has been replaced, send SIGINT twice, 0.25 s apart. It also happens with small files if each rename is delayed by 0.5 s, and with 4,000 small files and no delay.
  ```sh
  echo new | readonce --step a --reads upload --run cat --deliver a.wav \
    --step b --reads upload --run cat --deliver b.wav \
    --step c --reads upload --run cat --deliver c.wav
  ```
- Right: all three are delivered, as they are after one SIGINT. NOTES.md says "A signal doesn't stop a delivery that has begun", and rule 9 has each finished file at its destination or at a path that the message gives.
- Seen: it ended by SIGINT and printed nothing. a.wav was new, b.wav and c.wav were old, and their new contents were in `.part` files that no message named. The host can't tell those from unfinished drafts, or tell that a.wav was replaced.
- Also: before the renames, two SIGINTs 0.3 s apart leave a draft behind, with no message, if a step is slow to stop: `--step e --reads upload --deliver o --run 'trap "sleep 1; exit 1" TERM; cat'`, with the upload still open. README.md says that it cleans up after SIGINT.

**2. A link into a folder that's gone can't be replaced under a plain name.**
- Input: `ln -s 2026/episode.mp3 latest.mp3`, where there's no folder 2026, and then `echo abc | readonce --step e --reads upload --run cat --deliver latest.mp3`.
- Right: the file is delivered. NOTES.md has delivery "replacing any file or symbolic link of that name", and the destination's folder can be written. The same link is replaced under a filled-in name, and a link to a missing file in the same folder is replaced under either.
- Seen: exit code 2, with "A save was denied, because the path is a link that this program can't follow. [...] (said once an hour)" and "can't deliver latest.mp3: access is denied". Nothing is lost.

**3. A measurement with a character from U+10FE80 to U+10FEFF reaches its step changed.** These are private-use characters, so it's rare.
- Input:
  ```sh
  echo | readonce --measure m --reads upload --run "printf 'a\364\217\272\200b'" \
    --measure n --needs m --run 'printf %s "$m" | od -An -tx1'
  ```
- Right: `measured n: 61 f4 8f ba 80 62`. The output is valid UTF-8, and NOTES.md says that a measurement is the command's output.
- Seen: `measured n: 61 80 62`, and exit code 0. So the variable wasn't the value, and wasn't text.

### For the owner to decide
Each of these follows from the ticket, README.md or NOTES.md. Each was tried, and could hurt a host.
- **The upload can choose which file in the folder is replaced.** With `--deliver '{title}'` and a title read from the upload, an upload whose first line was `level.sh` replaced the host's level.sh, with exit code 0. Should a FILE with no fixed start be refused, or warned of?
- **A private file's replacement is readable while it's written,** if its name is filled in. The earlier file had mode 600, and the draft had 644 during the run.
- **Two files that come to one name leave a delivery half done** (NOTES.md's open question), though the clash could be known before any rename. The message also reads as a contradiction: "can't deliver z4: another step's file is there, but z4 was delivered".
- **An upload that's cut short replaces the good episode,** with exit code 0, unless the host adds a check of its length.
- **A failure inside `$(...)` gives a wrong name.** `echo $(gunzip | md5sum | cut -c1-8)` on a damaged upload delivered the file under the checksum of nothing, d41d8cd9.
- **Branches that meet again have no limit on memory.** `cat - /dev/fd/3` on a 500 MiB upload that it reads twice took 535 MiB, with no warning in the plan.
- **A stream that never ends hangs the run,** even after its only reader has finished, as a looped music bed would: `--step bed --run yes`, read by `head`. Only NOTES.md says so.
- **`--disk-limit` refuses a job that another plan would fit.** A job was refused at an estimated 20 MiB, and came to 10 MiB in as many rounds once a needless `--needs` held back a delivered step.
- **After SIGKILL a step often takes a part for the whole.** In 27 of 40 tries, a step saw its input end and went on to write a file.

## 2027-01-08, of 26fe255

This review looked where the one above didn't. The code is the same, so that one's findings still stand.

### What was tried
- Disk: the space that the file system really had in use during a run, a parked stream of 5 GiB at exactly its limit, failed writes and syncs, and an empty, relative or linked $TMPDIR.
- Permissions, without root's power to override them: folders that can't be written or can't be read, earlier files with modes down to 000, and a umask of 777. Groups that can't be kept weren't tried.
- Uploads: a socket that's reset, a pipe that doesn't block, a file that's partly read already, and a folder.
- Steps: those that fail while their reader is busy, close one input early, or run under `timeout` or `setsid`. Also a chain of 1,600 commands, and a join of 64 branches in either order.
- Plans: 2,000 random jobs with a dozen marked steps in three rounds, among up to 22 other steps. No search was cut short.

### Bugs, worst first

**1. A run takes more disk than `--disk-limit`, and more than it reports,** just after a round whose parked stream is deleted.
- Input: run this on a quiet disk (this was ext4), and sample the space in use every millisecond, by `statvfs`.
  ```sh
  head -c 600M /dev/zero | readonce --upload-size 600M --disk-limit 1200M --scratch . \
    --measure a --reads upload --run 'wc -c' \
    --step leveled --reads upload --needs a --run cat \
    --measure b --reads leveled --run 'wc -c' \
    --step encoded --reads leveled --needs b --run cat --deliver out
  ```
- Right: at most 1,200 MiB. Rule 12 has the limit hold "even for a moment", rule 7 has the reported peak real, and NOTES.md says that a parked stream's "space is freed when the round of its last reader ends".
- Seen: 1,229 to 1,260 MiB in six runs of six, each with exit code 0 and a reported peak of exactly 1,200 MiB. Round 3 was writing while the upload's space was still taken. With `sleep 2; cat` as the last command, it was 1,200 MiB in three runs of three.
- Also: it grows with the stream. A job that parked 2 GiB and then wrote 2 GiB from /dev/zero took up to 2,403 MiB under a limit of 2,048. The space came back after about a tenth of a second. A disk with only the limit to spare wasn't tried.

**2. A failed step goes unnoticed for as long as its reader is busy with another input.** Nothing wrong is delivered, but the run can go on for the whole of a slow upload.
- Input: an outro that fails at once, and is to follow the upload.
  ```sh
  (sleep 20; echo talk) | readonce \
    --step outro --run 'head -c 100K /dev/zero; echo failing >&2; exit 1' \
    --step joined --reads upload --reads outro --run 'cat - /dev/fd/3' --deliver o
  ```
- Right: the run fails at once, as it does after 6 ms with `1K` in place of `100K`. NOTES.md says that a failed step "stops the running commands".
- Seen: "failing" came after 4 ms, and "outro exited with 1" only after 20 s, when the upload had ended. The same happened with 65K to 190K of output, and with a longer stream whose command was killed while it waited.

### For the owner to decide
- **Ctrl-\ (SIGQUIT) and a CPU limit's SIGXCPU leave the drafts behind,** with no message that names them. README.md only promises to clean up after three other signals. Should these two be added?
