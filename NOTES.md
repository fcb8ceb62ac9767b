# Notes

## Open questions
- **May a command run twice, to save disk?** The spec doesn't say, and a command may have side effects, so each runs once. A host who would rather decode twice than park the decoded audio declares two decoding steps.
- **How would a broken upload be told from a whole one?** A pipe looks finished even if its writer died, and the host only gives an estimate of the size. So the upload is taken as it comes. A host who knows its size or checksum can add a measuring step that fails on a mismatch.

## Rules that must always hold
1. No step starts before the measurements that it needs have come from commands that succeeded.
2. A parked stream is deleted only after its last reader has finished.
3. A plan whose steps wait for each other in a circle is refused before the upload is read.
4. The upload is read once, and every step is offered all of each stream that it reads, in order.
5. A stream is parked only because some step waits for a measurement.
6. If a step fails, nothing is delivered and no earlier file is replaced.
7. The peak disk use that's reported is what the run's files really held.
