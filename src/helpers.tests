// What the tests of several modules share.
import ./failure { Run }
import ./launch { Launch, Setting }
import ./narrow_search { Explanation, NarrowFinding, Plan, find_blame }
import ./quotations { DifferingVariable }
import ./secrets { Secrets }

pub const works = Run { ending: :exited(0) }
pub const no_space = Run { ending: :exited(1), errors: "no space\n" }

pub fn launch_of(variables: [(Text, Text)]) -> Launch {
  Launch { variables: Map.of_pairs(variables) }
}

pub fn secrets_of(variables: [(Text, Text)], named: [Text] = []) -> Secrets {
  Secrets([launch_of(variables)], named)
}

// The tests of narrow's search call their differences V0, V1 and so on.
pub fn v(number: Int) -> Setting { :variable("V{number}") }

pub fn plan_of(size: Size) -> Plan {
  Plan { differences: List.filled_by(size, at => v(at)), repeats: 3 }
}

pub fn explanation_of(finding: NarrowFinding) -> Explanation {
  :explained(explanation) = finding else panic("nothing was blamed")
  explanation
}

// Searches a command that V0 breaks. V1 makes its message `failing` in place of `working`.
pub fn blamed_given(
  working: Str,
  failing: Str,
  variables: [DifferingVariable] = [],
) -> List<Setting> {
  found = explanation_of(find_blame(Plan { ..plan_of(2), variables }, mixture => {
    errors = if mixture.has(v(1)) { failing } else { working }
    if mixture.has(v(0)) { Run { ending: :exited(1), errors } } else { works }
  }))

  copy found.blame.settings
}
