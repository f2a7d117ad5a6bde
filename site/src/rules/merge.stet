// Carries the moves that a tab couldn't save over to a newer save.
import ./progress { Attempt, Progress }

// `ours` is what this tab has made of `base`, and `theirs` has since been saved in its place.
pub fn merged(base: Progress, ours: Progress, theirs: Progress) -> Progress {
  // A storm that this tab hasn't changed is just as it was saved.
  claim every number: Int {
    is_changed(base, ours, number) or result.attempt(number) == theirs.attempt(number)
  }

  // One that it has changed keeps this tab's words, unless another tab has changed it too. It gets
  // the higher stars and hints, so none that was saved is ever lost.
  claim every number: Int {
    if is_changed(base, ours, number) {
      (mine, saved) = (ours.attempt(number), theirs.attempt(number))
      result.attempt(number).stars == max(mine.stars, saved.stars)
        and result.attempt(number).hints == max(mine.hints, saved.hints)
        and result.attempt(number).words
          == if is_changed(base, theirs, number) { saved.words } else { mine.words }
    }
  }

  claim result.latest == if ours.latest == base.latest { theirs.latest } else { ours.latest }

  var joined = copy theirs
  if ours.latest != base.latest { joined.latest = ours.latest }
  for number, mine in ours.attempts {
    if not is_changed(base, ours, number) { continue }
    saved = theirs.attempt(number)
    joined.attempts[number] = Attempt {
      words: if is_changed(base, theirs, number) { saved.words } else { mine.words },
      stars: max(mine.stars, saved.stars),
      hints: max(mine.hints, saved.hints),
    }
  }

  joined
}

// No move takes an entry away, so one that's gone was damaged or cleared, and not changed by a tab.
fn is_changed(before: Progress, after: Progress, number: Int) -> Bool {
  claim result == (after.attempts.has(number) and after.attempt(number) != before.attempt(number))

  after.attempts.get(number) is some(attempt) and attempt != before.attempt(number)
}
