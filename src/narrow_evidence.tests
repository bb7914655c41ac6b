const lang = Setting.variable("LANG")
const nofile = Setting.limit(:nofile)

fn full_evidence() -> List<Trial> {
  round: List<Trial> = [
    Trial { mixture: [lang, nofile], outcome: :same_failure },
    Trial { mixture: [lang], outcome: :works },
    Trial { mixture: [nofile], outcome: :other_failure },
  ]

  round + round
}

test "suspects are blamed once each has been put back often enough" {
  expect Blame.of([lang, nofile], full_evidence(), 2)?.settings == [lang, nofile]
  expect Blame.of([lang, nofile], full_evidence(), 3) is none
}

test "no trial can be spared" {
  var trials = full_evidence()
  trials.remove(each(0..6))
  expect Blame.of([lang, nofile], trials, 2) is none
}

test "a suspect that it fails without isn't blamed" {
  trials = full_evidence().map(trial => {
    if trial.mixture == [lang] { Trial { ..trial, outcome: :same_failure } } else { trial }
  })

  expect Blame.of([lang, nofile], trials, 2) is none
}

test "one run that disagrees makes it flaky" {
  trials =
    full_evidence() + [Trial { mixture: [lang], outcome: each(:same_failure, :other_failure) }]
  expect find_flaky(trials) == [lang]
  expect Blame.of([lang, nofile], trials, 2) is none
}
