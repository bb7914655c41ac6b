const lang = Setting.variable("LANG")
const nofile = Setting.limit(:nofile)

fn full_evidence() -> List<Judgment> {
  round: List<Judgment> = [
    Judgment { mixture: [lang, nofile], outcome: :same_failure },
    Judgment { mixture: [lang], outcome: :works },
    Judgment { mixture: [nofile], outcome: :other_failure },
  ]

  round + round
}

test "suspects are blamed once each has been put back often enough" {
  expect Blame.of([lang, nofile], full_evidence(), 2)?.settings == [lang, nofile]
  expect Blame.of([lang, nofile], full_evidence(), 3) is none
}

test "no trial can be spared" {
  var judgments = full_evidence()
  judgments.remove(each(0..6))
  expect Blame.of([lang, nofile], judgments, 2) is none
}

test "a suspect that it fails without isn't blamed" {
  judgments = full_evidence().map(judgment => {
    if judgment.mixture == [lang] {
      Judgment { ..judgment, outcome: :same_failure }
    } else {
      judgment
    }
  })

  expect Blame.of([lang, nofile], judgments, 2) is none
}

test "one run that disagrees makes it flaky" {
  judgments =
    full_evidence() + [Judgment { mixture: [lang], outcome: each(:same_failure, :other_failure) }]
  expect find_flaky(judgments) == [lang]
  expect Blame.of([lang, nofile], judgments, 2) is none
}
