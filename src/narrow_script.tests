import ./helpers { launch_of }
import ./saving { is_own }

fn reproduction_for(
  variables: [(Text, Text)],
  command: [Text],
  sample: Str = "/home/ann/sample",
  scratch: Text? = none,
) -> Script {
  under = launch_of(variables)
  Reproduction {
    under,
    blamed: [:umask],
    command,
    sample,
    scratch,
    ending: :exited(1),
    deadline: 90s,
  }.script(Secrets([under], []))
}

test "a script with no secrets stands alone" {
  written = reproduction_for([("NOTE", "it's $HOME"), ("PWD", ".")], ["make", "a b"])
  expect written.secrets == "" and not written.text.contains("secret")
  expect written.text.starts_with(header)
  lines = ["-S '--'", shlex.quote("NOTE=it's $HOME"), `"PWD=$PWD"`, "make 'a b'\n}\n"]
  expect written.text.contains(lines.join(" \\\n    "))
}

test "a secret is kept out of the script, wherever it appears" (tail: Text) {
  token = "Zq7x{tail}"
  written =
    reproduction_for([("TOKEN", token), ("FLAGS", "-t {token}")], ["curl", "--token={token}"])
  expect not written.text.contains("Zq7x")
  expect written.secrets.contains(shlex.quote("TOKEN={token}"))
}

test "the script doesn't depend on a secret, even in a name or a folder's path" (tail: Text) {
  texts = ["Zq7x{tail.trim()}", "swordfish"].map(secret => {
    variables: List<(Text, Text)> = [("TOKEN", copy secret), ("dir_{secret}", "1")]

    // This program's name is too short to hold a line of the secret.
    reproduction_for(
      variables,
      ["sh", "{secret}/in"],
      "/srv/{secret}/sample",
      "/mnt/{secret}/a",
    ).text
  })

  expect texts[0] == texts[1]
}

test "a word that holds just one line of a secret is kept out of the script" {
  written = reproduction_for([("TOKEN", "Zq7xa\n./ru")], ["./run"])
  expect not written.text.contains("./ru") and written.secrets.contains("secret_word_0=./run\n")
}

test "both files are known as this program's own, whichever secret comes first" {
  written = each(
    reproduction_for([("TOKEN", "acme")], ["make"], "/srv/acme"),
    reproduction_for([("TOKEN", "acme")], ["make"], scratch: "/mnt/acme"),
    reproduction_for([("TOKEN", "acme")], ["make"]),
    reproduction_for([], ["make", "--token=acme"]),
  )

  expect is_own(written.text) and is_own(written.secrets)
  expect not is_own("export DB_PASSWORD=mine\n")
}
