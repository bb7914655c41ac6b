// What the tests of several modules share.
import ./failure { Run }
import ./launch { Launch }
import ./secrets { Secrets }

pub const works = Run { ending: :exited(0) }
pub const no_space = Run { ending: :exited(1), errors: "no space\n" }

pub fn launch_of(variables: [(Text, Text)]) -> Launch {
  Launch { variables: Map.of_pairs(variables) }
}

pub fn secrets_of(variables: [(Text, Text)], named: [Text] = []) -> Secrets {
  Secrets([launch_of(variables)], named)
}
