fn script_for(variables: [(Text, Text)], command: [Text]) -> Script {
  under = Launch { variables: Map.of_pairs(variables) }
  Reproduction {
    under,
    blamed: [:umask],
    command,
    sample: "/home/ann/sample",
    ending: :exited(1),
    deadline: 90s,
  }.script(Secrets([under], []))
}

test "a script with no secrets stands alone" {
  written = script_for([("NOTE", "it's $HOME"), ("PWD", ".")], ["make", "a b"])
  expect written.secrets == "" and not written.text.contains("secret")
  expect written.text.starts_with(header)
  lines = ["-S '--'", shlex.quote("NOTE=it's $HOME"), `"PWD=$PWD"`, "make 'a b'\n}\n"]
  expect written.text.contains(lines.join(" \\\n    "))
}

test "a secret is kept out of the script, wherever it appears" (tail: Text) {
  token = "Zq7x{tail}"
  written = script_for([("TOKEN", token), ("FLAGS", "-t {token}")], ["curl", "--token={token}"])
  expect not written.text.contains("Zq7x")
  expect written.secrets.contains(shlex.quote("TOKEN={token}"))
}
