# Notes

## Rules that must always hold
1. No step starts before the measurements that it needs have come from commands that succeeded.
2. A parked stream is deleted only after its last reader has finished.
3. A plan whose steps wait for each other in a circle is refused before the upload is read.
4. The upload is read once, and every step is offered all of each stream that it reads, in order.
5. A stream is parked only because some step waits for a measurement.
6. If a step fails, nothing is delivered and no earlier file is replaced.
7. The peak disk use that's reported is what the run's files really held.
8. Unless a line opts out, no measurement is used and nothing is delivered when any command of the pipeline that ends the line has failed.
9. Once the renames have begun, the program deletes no finished file: each is at its destination, or at a path that the message gives.
10. A step that isn't marked `--repeatable` never runs twice.
11. Nothing is delivered unless every run of a repeated step succeeded and wrote the same bytes.
12. The run's parked streams and drafts never hold more than `--disk-limit`, even for a moment.
13. A measurement's value can never send a file into another folder.
14. Naming a file after a measurement never changes the plan.
15. No job runs whose line has `$NAME` or `${NAME` for another step's measurement that it doesn't need.
16. However often Ctrl-C is pressed, no draft is left that a message doesn't name.
17. The disk space that the run's files take never passes `--disk-limit` or the reported peak, apart from the file system's own bookkeeping.

## Other rules
- A marked step either runs once, or is repeated: it runs in just the rounds that read it, and is never parked. Each run gets the same measurements and all of its inputs, which are kept until its last run unless they're repeated too.
- `--repeatable` is refused on a measurement. It's allowed on a delivered step, which still runs once, and saying it twice is the same as once.
- A later run is compared with the first by SHA-256, once its command has succeeded. Its readers have had the bytes by then, but if they differed, their input never ends. The message names the first step that's seen to differ.
- Bash takes no startup file, function or option from the host: not `$BASH_ENV`, and not ~/.bashrc under ssh. The variables still reach the commands, and a line can `source` a file itself.
- The upload is taken as it comes. A pipe looks finished even if its writer died.
- Fewer rounds come first, then the smallest estimated peak of parked bytes, then the fewest runs, then the smallest total parked, and then the smallest sum of all runs' rounds.
- The search for a plan stops after a fixed amount of work, about a second's, and a few seconds' more if steps are marked. It then uses the best that it found, which is no worse than the plan with no marks, and says so.
- A stream may outgrow its estimate. K, M and G are powers of 1,024.
- `--disk-limit` doesn't change the plan. A job whose plan is estimated to pass it is refused, even if another plan would fit.
- A write that would pass the limit isn't made, and fails the run. The message names the stream that was being written, which needn't be the one that outgrew its estimate.
- The upload stays in its pipe until the round that the plan shows it in, which may not be the first.
- A job is refused if no step reads the upload, or a stream is neither read nor delivered.
- A step's second `--run`, `--size` or `--deliver` is refused, even after an empty `--run`.
- A step may read up to 64 streams, which is as many as a command can be handed.
- When a line ends with 141, the message adds that a command may have been cut off, and names `set +o pipefail`.
- A step may stop reading its input early. Its source is still read to the end, to learn whether it succeeded, so every stream has to end.
- Branches that meet again wait in memory, and never on disk. After a quarter of a second at a standstill, the waiting branch is held, which can be the whole stream. Branches that are read in step take little, even if a step pauses, unless it pauses while one of its branches has nothing to give.
- A command's input only ends once the command that wrote it has succeeded. But after SIGKILL to this program, a step may see its input end just before it's killed too.
- A command fails if something that it started is still running a second after it exits.
- A command can print to the terminal. If the system stops it for wanting more, as for a password, its step fails.
- A measurement is the command's output without the space around it. The step fails if that's empty or isn't text, or if the whole output wouldn't fit in an environment variable (128 KiB).
- A value that can't go into a file's name fails its step as soon as it's measured, so nothing that needs it starts. The rule is for each value, wherever in the name it stands.
- In FILE, the innermost braces count, so `{{hash}}` gives the value in braces. There's no way to write a plain `{hash}` in a file's name.
- When a command fails or is killed, the run begins to stop within a second, whatever its readers are doing. But what it leaves running, as a killed shell leaves its pipeline, first gets its second to exit, so the stop then comes just after that.
- A failed step, SIGINT, SIGTERM or SIGHUP stops the running commands with SIGTERM, and SIGKILL two seconds later.
- A signal doesn't stop a delivery that has begun. One that comes afterward, while the report is being printed, ends the program with every file delivered. But once a SIGINT has come during the run, any more are dropped, even then.
- After SIGINT, a delivery may take as long as it needs. SIGTERM and SIGHUP leave a minute, and then end the program on the spot, even in a delivery. A signal that was ignored at startup stays ignored.
- A parked stream is a file with no name, so it doesn't show in the scratch folder and is never left behind. Its space is freed when the round of its last reader ends, and before the next begins. If the system refuses that, the run fails.
- A delivered stream is never parked as well: later rounds read its draft, `FILE.<random>.part`. A run that fails or is interrupted before the renames begin removes its drafts, unless it's killed outright or crashes. A draft's name is 18 bytes longer than FILE, so on most disks a name of over 237 bytes is refused. That's FILE as it was written, with any `{NAME}` still in it, and a filled-in name may be as long as the disk allows.
- A scratch folder or a destination that can't be written, or two steps with one destination, is refused before the upload is read. A dry run doesn't check these.
- A filled-in name is only looked at when its file's turn comes. It's a failed rename if it leads to a folder, a pipe or a device, or if another of the run's finished files is there.
- If two files of one run come to the same filled-in name, the first is delivered, and the second is a failed rename, whose draft stays.
- A link whose target doesn't exist is replaced, under a plain name or a filled-in one, and the file has the permissions of any new file.
- A file that replaces another takes its permissions. Under a filled-in name it takes them just before the rename, and doesn't take extended attributes. Until then its draft has those of any new file.
- Delivery renames the drafts one by one, replacing any file or symbolic link of that name. It stops at the first that fails, and that draft and the rest stay. Either way it then syncs all of their folders. If a sync fails, the message names the first that did, and every file that was replaced, and a power cut may still undo those or lose a draft.
- A draft that something else has removed is named as missing, and not as kept.
- Disk use is the sum of the files' lengths. It leaves out files that the commands make themselves.
