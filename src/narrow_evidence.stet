// The trials that it takes to blame a difference. The search only proposes suspects, and nothing
// can be blamed without a Blame from here.
import ./evidence { Repeats }
import ./failure { Outcome }
import ./launch { Setting }

// What a trial's run was taken for. `mixture` lists the settings that came from the failing launch,
// in the order of `differences`.
pub data Judgment { mixture: List<Setting>, outcome: Outcome }

pub type Blame {
  pub readonly settings: List<Setting>,
  pub readonly judgments: List<Judgment>,
  pub readonly repeats: Repeats,
}
  // Together, the blamed differences gave the original failure again and again.
  claim @judgments.count(
    judgment => judgment.mixture == @settings and judgment.outcome == :same_failure
  ) >= @repeats
  // With any one of them put back, it went away just as often.
  claim every blamed in @settings {
    @judgments.count(judgment => {
      judgment.mixture == @settings.filter(other => other != blamed)
        and judgment.outcome != :same_failure
    }) >= @repeats
  }
  // No trial says otherwise.
  claim every a in @judgments {
    every b in @judgments { a.mixture != b.mixture or a.outcome == b.outcome }
  }

// Returns none unless the trials show that every suspect is needed.
pub fn Blame.of(suspects: [Setting], judgments: [Judgment], repeats: Repeats) -> Blame? {
  claim if result is some(blame) {
    blame.settings == suspects and blame.judgments == judgments and blame.repeats == repeats
  }

  if find_flaky(judgments) is not none { return none }
  failures =
    judgments.count(judgment => judgment.mixture == suspects and judgment.outcome == :same_failure)
  if failures < repeats { return none }
  for suspect in suspects {
    rest = put_back(suspects, suspect)
    cures =
      judgments.count(judgment => judgment.mixture == rest and judgment.outcome != :same_failure)
    if cures < repeats { return none }
  }

  Blame { settings: suspects, judgments, repeats }
}

pub fn put_back(mixture: [Setting], setting: Setting) -> List<Setting> {
  mixture.filter(other => other != setting)
}

// Returns a mixture that has had two different outcomes.
pub fn find_flaky(judgments: [Judgment]) -> List<Setting>? {
  claim (result is none) == every a in judgments {
    every b in judgments { a.mixture != b.mixture or a.outcome == b.outcome }
  }

  for a in judgments {
    if judgments.any(b => a.outcome != b.outcome and a.mixture == b.mixture) { return a.mixture }
  }

  none
}
