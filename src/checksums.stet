// Remembers what each repeated step wrote in its first run, without keeping the stream.

pub shared port Checksums = FirstRuns { matches_first }

pub type Digest = [u8; 32]

// By step.
pub type FirstRuns { digests: Map<Size, Digest> = Map() }
  // A first run is never forgotten or replaced.
  claim every method {
    every step, digest in old @digests { @digests.get(step) == digest }
  }

pub fn FirstRuns.new() -> FirstRuns { FirstRuns {} }

// Whether a run wrote the same as the step's first, which it's taken to be if there has been none.
pub fn FirstRuns.matches_first(edit self, step: Size, digest: Digest) -> Bool {
  claim result == (@digests.get(step) == digest)
  claim result or (old @digests).has(step)

  @digests.get_or_insert(step, digest) == digest
}
