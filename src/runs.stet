// What proofs need to know about `chunks_by`.

pub spec fn size_of<T: Exact>(runs: [[T]]) -> Int { runs.sum(run => run.size) }

// The runs cut the list into slices, each with a single key that the one before it lacks.
pub proof fn runs_are_slices<T: Exact>(items: [T], key: fn(T) -> Int) {
  decreases items.size

  spec runs = items.chunks_by(key)
  claim size_of(runs) == items.size
  claim every at, run in runs {
    first = size_of(runs[..at])
    0 <= first and first + run.size <= items.size and identical(run, items[first..first + run.size])
  }

  claim every run in runs {
    every item in run { key(item) == key(run[0]) }
  }

  claim every at in 1..runs.size {
    first = size_of(runs[..at])
    0 < first < items.size and key(items[first - 1]) != key(items[first])
  }

  if items.size > 0 {
    rest = items[runs[0].size..]
    runs_are_slices(rest, key)
    prove identical(runs, [runs[0]] + rest.chunks_by(key))
    prove every at in 1..runs.size {
      size_of(runs[..at]) == runs[0].size + size_of(rest.chunks_by(key)[..at - 1])
    }
  }
}
