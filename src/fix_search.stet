// Searches for changes that make the failing launch work. It starts no process itself: `run` is
// given a launch, and returns what the command did.
import system
import ./evidence { Repeats, Trial }
import ./failure { Run }
import ./fix_evidence { Fix, LaunchTrial, with_change }
import ./launch { Launch }
import ./launches { Change, Launches }
import ./lists
import ./paring
import ./secrets { Secrets }

// The kernel's limit on one variable, less room for the name of the launcher's carrier.
const max_variable_bytes = (128 << 10) - 8

pub type FixFinding =
  | fixed(Fix)
  | flaky(under: Launch, runs: List<Run>)
  | working_launch_fails(Run)
  | failing_launch_works(Repeats)

// The claims here only see the runs that go through this.
fn run_trial<E>(
  launches: Launches,
  changes: [Change],
  run: fn(Launch) -> Run fails E,
) -> LaunchTrial {
  claim if succeeds { launches.is_changed_as(result.under, changes) }

  under = launches.changed(changes)
  Trial { run: run(under), under }
}

// Every run that the function has made so far, in order.
spec fn trials_made() -> [LaunchTrial] { run_trial.calls.filter_map(call => call.result) }

pub fn find_fix<E>(
  launches: Launches,
  repeats: Repeats,
  secrets: Secrets,
  run: fn(Launch) -> Run fails E,
) -> FixFinding {
  claim before run_trial(from, _, _) { identical(from, launches) }

  // A fix rests on the runs that were made, with none left out or made up.
  claim if succeeds and result is :fixed(found) {
    identical(found.launches, launches)
      and found.repeats == repeats
      and identical(found.trials, trials_made())
  }

  everything = launches.differences().map(setting => Change.whole(setting))
  var search = Search { launches }
  search.repeat([copy everything], repeats, run)
  if search.flakiness() is some(flaky) { return flaky }
  first = search.trials[0].run
  if not first.worked() { return :working_launch_fails(first) }

  search.repeat([[]], repeats, run)
  if search.flakiness() is some(flaky) { return flaky }
  if search.works_with([], run) { return :failing_launch_works(repeats) }

  changes = search.pare(everything, secrets, run)
  search.repeat(checks_of(launches, changes), repeats, run)
  if search.flakiness() is some(flaky) { return flaky }
  :fixed(Fix.of(launches, changes, search.trials, repeats) else panic("nothing can be spared"))
}

// The trials that a fix rests on. Leaving out a list's only entry is leaving out its change.
fn checks_of(launches: Launches, changes: [Change]) -> List<List<Change>> {
  var checks = [copy changes] + fix_evidence.one_short(changes)
  checks.dedup_by(check => launches.changed(check))
  checks
}

// Returns the change to try in place of a whole one, which keeps more of the failing launch.
fn gentler(launches: Launches, whole: Change, secrets: Secrets) -> Change? {
  if whole is :whole(:limit(resource)) { return :soft_bound(resource) }
  :whole(:variable(name)) = whole else return none
  values = [launches.working, launches.failing].map(from => "{from.variables.get(name) else ""}")
  has_secret = values.any(value => not secrets.mask_variable(name, value).is_whole())
  if not lists.is_list(name) or has_secret { return none }

  // With no colon in either, it may well name one folder, and joining the two would name a third.
  if not values.any(value => value.has(':')) { return none }

  in_front = Change.in_front(name, Set.of(launches.entries(name)))
  under = launches.changed([copy in_front])
  joined = try under.variables.get(name)
  if system.raw_name_bytes("{name}={joined}").size > max_variable_bytes { return none }
  in_front
}

type Search { launches: Launches, trials: List<LaunchTrial> = [] }

// Says whether just the runs that were made have been added.
spec fn Search.continues(self, earlier: Search) -> Bool {
  identical(@launches, earlier.launches) and identical(@trials, earlier.trials + trials_made())
}

// Each step can make another possible, as when keeping the job's own entries makes some other
// change needless. So they take turns until none finds anything.
fn Search.pare<E>(
  edit self,
  take changes: List<Change>,
  secrets: Secrets,
  run: fn(Launch) -> Run fails E,
) -> List<Change> {
  claim if succeeds { @continues(old self) }

  loop {
    invariant @continues(old self)

    needed = @needed_changes(changes, run)
    changes = copy needed
    for at in 0..needed.size {
      if gentler(@launches, changes[at], secrets) is some(other) {
        if @works_with(with_change(changes, at, other), run) { changes[at] = other }
      }

      changes[at] = @with_needed_entries(changes, at, run)
    }

    if changes == needed { return changes }
  }
}

fn Search.needed_changes<E>(
  edit self,
  changes: [Change],
  run: fn(Launch) -> Run fails E,
) -> List<Change> {
  claim if succeeds { @continues(old self) }

  var left = paring.start(copy changes)
  while left.proposal() is some(rest) { left.answer(@works_with(rest, run)) }

  left.items
}

// Returns the change at `at`, without any entries that it can spare.
fn Search.with_needed_entries<E>(
  edit self,
  changes: [Change],
  at: Size,
  run: fn(Launch) -> Run fails E,
) -> Change {
  claim if succeeds { @continues(old self) }

  :in_front(name, chosen) = changes[at] else return changes[at]
  var left = paring.start(chosen.keys())
  while left.proposal() is some(rest) {
    left.answer(@works_with(with_change(changes, at, :in_front(name, Set.of(rest))), run))
  }

  :in_front(name, Set.of(left.items))
}

// Runs the command only if it hasn't had this launch yet.
fn Search.works_with<E>(edit self, changes: [Change], run: fn(Launch) -> Run fails E) -> Bool {
  claim if succeeds { @continues(old self) }

  under = @launches.changed(changes)
  if @trials.first_where(trial => trial.under == under) is some(trial) { return trial.run.worked() }
  @trials.push(run_trial(@launches, changes, run))
  @trials[@trials.size - 1].run.worked()
}

// The checks take turns, so that an outage which begins or ends meanwhile shows up as flakiness.
fn Search.repeat<E>(
  edit self,
  checks: [List<Change>],
  repeats: Repeats,
  run: fn(Launch) -> Run fails E,
) {
  claim if succeeds { @continues(old self) }

  for _ in 0..repeats {
    invariant @continues(old self)

    for changes in checks { @trials.push(run_trial(@launches, changes, run)) }
  }
}

fn Search.flakiness(self) -> FixFinding? {
  under = try fix_evidence.find_flaky(@trials)
  :flaky(under, @trials.filter(trial => trial.under == under).map(trial => trial.run))
}
