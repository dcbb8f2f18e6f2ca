// With so few applications, files and names, generated holds often overlap.
type Few = Int where 1 <= it <= 2

data Sample { application: Few, file: Few, link: Few, is_guess: Bool }

fn Sample.hold(self) -> Hold {
  Hold {
    application: @application,
    process: @application,
    kind: :open_file,
    file: FileId { device: 1, inode: @file },
    place: :at(if @is_guess { "{@file}-scanned" } else { "{@file}-{@link}" }),
    is_guess: @is_guess,
  }
}

test "a name that's only guessed is listed just if the application holds the file by no other" (
  samples: List<Sample>,
) {
  needed = samples.filter(
    sample => not sample.is_guess or samples.all(other => {
      other.is_guess or other.application != sample.application or other.file != sample.file
    })
  )
  settled = settle_guesses(samples.map(sample => sample.hold()))
  expect Set.of(settled) == Set.of(needed.map(sample => sample.hold()))
  expect Set.of(settled).size == settled.size
}
