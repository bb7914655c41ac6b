// The trials that it takes to offer a fix. The search only proposes changes, and nothing can be
// offered without a Fix from here.
import ./evidence { Repeats, Trial }
import ./failure { Run }
import ./launch { Launch }
import ./launches { Change, Launches }

// A trial is known by its launch, since different changes can lead to one launch.
pub type LaunchTrial = Trial<Launch>

pub type Fix {
  pub readonly launches: Launches,
  pub readonly changes: List<Change>,
  pub readonly trials: List<LaunchTrial>,
  pub readonly repeats: Repeats,
}
  // With exactly these changes, the failing launch worked again and again.
  claim successes(@trials, @launches.changed(@changes)) >= @repeats
  // With any one change or added entry left out, it failed just as often.
  claim every rest in one_short(@changes) { failures(@trials, @launches.changed(rest)) >= @repeats }
  // No trial says otherwise.
  claim are_steady(@trials)

spec fn successes(trials: [LaunchTrial], under: Launch) -> Int {
  trials.count(trial => trial.under == under and trial.run.ending == :exited(0))
}

spec fn failures(trials: [LaunchTrial], under: Launch) -> Int {
  trials.count(trial => trial.under == under and trial.run.ending != :exited(0))
}

spec fn are_steady(trials: [LaunchTrial]) -> Bool {
  every a in trials {
    every b in trials {
      if a.under == b.under and a.run.ending == :exited(0) { b.run.ending == :exited(0) }
    }
  }
}

// Returns none unless the trials show that the changes work, and have nothing to spare.
pub fn Fix.of(
  launches: Launches,
  changes: [Change],
  trials: [LaunchTrial],
  repeats: Repeats,
) -> Fix? {
  claim if result is some(fix) {
    identical(fix.launches, launches)
      and identical(fix.changes, changes)
      and identical(fix.trials, trials)
      and fix.repeats == repeats
  }

  if find_flaky(trials) is not none { return none }
  fixed = launches.changed(changes)
  if trials.count(trial => trial.under == fixed and trial.run.worked()) < repeats { return none }
  for rest in one_short(changes) {
    under = launches.changed(rest)
    if trials.count(trial => trial.under == under and not trial.run.worked()) < repeats {
      return none
    }
  }

  Fix { launches, changes, trials, repeats }
}

// The first run that had the fix but for one whole change.
pub fn Fix.run_without(self, at: Size) -> Run {
  under = @launches.changed(without(@changes, at))
  (@trials.first_where(trial => trial.under == under) else panic("a fix has such runs")).run
}

// Returns each way to leave out one change, or one added entry.
pub fn one_short(changes: [Change]) -> List<List<Change>> {
  claim every at in 0..changes.size {
    any rest in result { identical(rest, changes[..at] + changes[at + 1..]) }
  }

  claim every at, change in changes {
    if change is :in_front(name, chosen) {
      every entry in chosen {
        any rest in result {
          identical(rest, with_change(changes, at, :in_front(name, chosen.difference(Set.of([
            entry,
          ])))))
        }
      }
    }
  }

  var all = List<List<Change>>()
  for at, change in changes {
    all.push(without(changes, at))
    :in_front(name, chosen) = change else continue
    for entry in chosen {
      all.push(with_change(changes, at, :in_front(name, chosen.difference(Set.of([entry])))))
    }
  }

  all
}

fn without(changes: [Change], at: Size) -> List<Change> { changes[..at] + changes[at + 1..] }

pub fn with_change(changes: [Change], at: Size, take change: Change) -> List<Change> {
  changes[..at] + [change] + changes[at + 1..]
}

// Returns a launch under which the command has both worked and failed.
pub fn find_flaky(trials: [LaunchTrial]) -> Launch? {
  claim (result is none) == are_steady(trials)

  for a in trials {
    if a.run.worked() and trials.any(b => not b.run.worked() and a.under == b.under) {
      return a.under
    }
  }

  none
}
