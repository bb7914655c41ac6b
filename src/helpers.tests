// What the tests of several modules share.
import ./launch { Launch }
import ./secrets { Secrets }

pub fn launch_of(variables: [(Text, Text)]) -> Launch {
  Launch { variables: Map.of_pairs(variables) }
}

pub fn secrets_of(variables: [(Text, Text)], named: [Text] = []) -> Secrets {
  Secrets([launch_of(variables)], named)
}
