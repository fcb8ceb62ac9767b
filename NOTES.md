# Notes

## Rules that must always hold
1. No step starts before the measurements that it needs have come from commands that succeeded, and no job runs whose line has `$NAME` or `${NAME` for another step's measurement that it doesn't need.
2. A plan whose steps wait for each other in a circle is refused before the upload is read.
3. The upload is read once, and every step is offered all of each stream that it reads, in order.
4. A stream is parked only because some step waits for a measurement, and is deleted only after its last reader has finished.
5. If a step fails, its measurement isn't used, nothing is delivered and no earlier file is replaced. Unless its line opts out, a step has failed if any command of the pipeline that ends the line has.
6. Only a step that's marked `--repeatable` ever runs twice, and nothing is delivered unless all of its runs succeeded and wrote the same bytes.
7. The reported peak disk use is what the run's parked streams and drafts really held. The space that they take never passes that peak or `--disk-limit`, even for a moment, apart from the file system's own bookkeeping.
8. Once the renames have begun, the program deletes no finished file: each is at its destination, or at a path that the message gives.
9. However often Ctrl-C is pressed, no draft is left that a message doesn't name.
10. Naming a file after a measurement never changes the plan, and the value can never send the file into another folder.

## Other rules
These are the ones that neither SPEC.md nor README.md gives.

### Refusals
- A job is refused if no step reads the upload, a stream is neither read nor delivered, or a step reads over 64 streams, which is as many as a command can be handed.
- A step's second `--run` is refused even if the first was empty. `--repeatable` may be said twice, and on a delivered step, which still runs once.
- A scratch folder or a destination that can't be written, or two steps with one destination, is refused before the upload is read. A dry run doesn't check these.

### Plans
- Fewer rounds come first, then the smallest estimated peak of parked bytes, then the fewest runs, then the smallest total parked, and then the smallest sum of all runs' rounds.
- The search for a plan stops after a fixed amount of work, about a second's, and a few seconds' more if steps are marked. It then uses the best that it found, which is no worse than the plan with no marks, and says so.
- The upload stays in its pipe until the round that the plan shows it in, which may not be the first.
- A marked step that isn't repeated is parked like any other. A repeated step's inputs are kept until its last run, unless they're repeated too.

### Commands
- Bash takes no startup file, function or option from the host: not `$BASH_ENV`, and not ~/.bashrc under ssh. The variables still reach the commands, and a line can `source` a file itself.
- A command's input only ends once the command that wrote it has succeeded.
- A command can print to the terminal. If the system stops it for wanting more, as for a password, its step fails.
- A measurement's step fails if its output is only space, isn't text, or as a whole wouldn't fit in an environment variable (128 KiB).
- What a command leaves running has a second to exit, or else the command fails. It gets that second even if the command has failed already, as when a killed shell leaves its pipeline, and the run then begins to stop just after that.
- When a line ends with 141, the message adds that a command may have been cut off, and names `set +o pipefail`.
- A later run is compared with the first once its command has succeeded, so its readers have had the bytes by then. The message names the first step that's seen to differ.
- Where branches meet again, the waiting one is only held in memory after a quarter of a second at a standstill, and never goes to disk. Branches that are read in step take little, even if a step pauses, unless it pauses while one of its branches has nothing to give.

### Disk
- A stream may outgrow its estimate. When a write would pass `--disk-limit`, the message names the stream that was being written, which needn't be the one that outgrew it.
- A parked stream is a file with no name, so it doesn't show in the scratch folder and is never left behind. If the system refuses to empty it when its last reader's round ends, the run fails.
- A draft is `FILE.<random>.part`, which is 18 bytes longer than FILE, so on most disks a name of over 237 bytes is refused. That's FILE as it was written, with any `{NAME}` still in it, and a filled-in name may be as long as the disk allows.

### Names and delivery
- In FILE, the innermost braces count, so `{{hash}}` gives the value in braces. There's no way to write a plain `{hash}` in a file's name.
- A value that can't go into a file's name fails its step as soon as it's measured, so nothing that needs it starts. The rule is for each value, wherever in the name it stands.
- A delivery replaces a file, or a symbolic link that leads to a file or to nothing. It doesn't replace a folder, a pipe, a device, a link to one of those, or another of the run's finished files, so of two that come to one name, the first is delivered. A plain name is checked before the upload is read. A filled-in one is only looked at when its file's turn comes, and what's in its way makes a failed rename.
- A file takes the permissions of the one that it replaces, even through a link, and otherwise has those of any new file. Under a filled-in name it takes them just before the rename, and doesn't take extended attributes. Until then its draft has those of any new file.
- After a failed rename, that draft and the rest stay, and one that something else has removed is named as missing. All of the drafts' folders are synced, whether or not a rename failed. If a sync fails, the message names the first that did, and every file that was replaced, and a power cut may still undo those or lose a draft.

### Stopping
- A failed step, SIGINT, SIGTERM or SIGHUP stops the running commands with SIGTERM, and SIGKILL two seconds later.
- After SIGINT, a delivery that has begun has no time limit. A signal that comes while the report is being printed ends the program with every file delivered, but once a SIGINT has come during the run, any more are dropped, even then. A signal that was ignored at startup stays ignored.
