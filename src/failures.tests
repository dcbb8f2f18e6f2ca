// Makes each of the fake disk's calls fail in turn.
import ./machine

with Fs, Disk, FileInfo, FileControl = machine.disk()

// A look at a link is retried, so a failure is also made to outlast the retries, and never to end.
const usual_lengths: List<Int> = [1, 10, 1000]

// Runs `check` with a failure at each call in turn, and last with none. A failure's length is the
// number of calls that it lasts for. `min_calls` is there to notice a check that does too little,
// and by default is what even the simplest inspection makes.
pub fn for_each_failure<E>(
  lengths: [Int] = usual_lengths,
  min_calls: Int = 20,
  check: fn() fails E,
) {
  for length in lengths {
    var position = 0, was_reached = true
    while was_reached {
      Fs.failing_calls = [position] + List.filled(length - 1, 0)
      check()
      was_reached = Fs.failing_calls.size < length
      position += 1
    }

    expect position > min_calls
  }

  Fs.failing_calls = []
}
