// The trials that it takes to blame a difference. The search only proposes suspects, and nothing
// can be blamed without a Blame from here.
import ./evidence { Repeats }
import ./failure { Outcome }
import ./launch { Setting }

// `mixture` lists the settings that came from the failing launch, in the order of `differences`.
pub data Trial { mixture: List<Setting>, outcome: Outcome }

pub type Blame {
  pub readonly settings: List<Setting>,
  pub readonly trials: List<Trial>,
  pub readonly repeats: Repeats,
}
  // Together, the blamed differences gave the original failure again and again.
  claim @trials.count(trial => trial.mixture == @settings and trial.outcome == :same_failure)
    >= @repeats
  // With any one of them put back, it went away just as often.
  claim every blamed in @settings {
    @trials.count(trial => {
      trial.mixture == @settings.filter(other => other != blamed) and trial.outcome != :same_failure
    }) >= @repeats
  }
  // No trial says otherwise.
  claim every a in @trials {
    every b in @trials { a.mixture != b.mixture or a.outcome == b.outcome }
  }

// Returns none unless the trials show that every suspect is needed.
pub fn Blame.of(suspects: [Setting], trials: [Trial], repeats: Repeats) -> Blame? {
  claim if result is some(blame) {
    blame.settings == suspects and blame.trials == trials and blame.repeats == repeats
  }

  if find_flaky(trials) is not none { return none }
  failures = trials.count(trial => trial.mixture == suspects and trial.outcome == :same_failure)
  if failures < repeats { return none }
  for suspect in suspects {
    rest = put_back(suspects, suspect)
    cures = trials.count(trial => trial.mixture == rest and trial.outcome != :same_failure)
    if cures < repeats { return none }
  }

  Blame { settings: suspects, trials, repeats }
}

pub fn put_back(mixture: [Setting], setting: Setting) -> List<Setting> {
  mixture.filter(other => other != setting)
}

// Returns a mixture that has had two different outcomes.
pub fn find_flaky(trials: [Trial]) -> List<Setting>? {
  claim (result is none) == every a in trials {
    every b in trials { a.mixture != b.mixture or a.outcome == b.outcome }
  }

  for a in trials {
    if trials.any(b => a.outcome != b.outcome and a.mixture == b.mixture) { return a.mixture }
  }

  none
}
