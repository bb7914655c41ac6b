fn secrets_of(variables: [(Text, Text)], named: [Text] = []) -> Secrets {
  Secrets([Launch { variables: Map.of_pairs(variables) }], named)
}

test has_secret_name {
  "GITHUB_TOKEN"      => true
  "PGPASSWORD"        => true
  "aws_access_key_id" => true
  "MYSQL_PWD"         => true
  "PWD"               => false
  "PATH"              => false
  "GIT_AUTHOR_NAME"   => false
  "KEYMAP"            => false
}

test "a secret variable is hidden however short it is, and so is one that the user names" {
  secrets = secrets_of([("DB_PASS", "1"), ("PIN", "2468")], named: ["PIN"])
  expect secrets.mask_variable("DB_PASS", "1").text() == "<secret>"
  expect secrets.mask_variable("DB_PASS", "").text() == ""
  expect secrets.mask_variable("PIN", "2468").text() == "<secret>"
  expect secrets.mask_variable("FLAGS", "-n 1 --pin=2468").text() == "-n 1 --pin=<secret>"
}

test "a URL's password is hidden, there and where it's repeated" {
  secrets = secrets_of([("DB", "postgres://ann:p@ss/word@db/orders")])
  expect secrets.mask("postgres://ann:p@ss/word@db/orders").text()
    == "postgres://ann:<secret>@db/orders"
  expect secrets.mask("bad login p@ss/word").text() == "bad login <secret>"
  expect secrets.mask("http://bo:x@proxy:80 http://web:80/").text()
    == "http://bo:<secret>@proxy:80 http://web:80/"
}

test "a secret that's labeled inside a value or the command is hidden" {
  under = Launch { variables: Map.of_pairs([("OPTS", "-Xmx1g -Ddb.password=letmein")]) }
  secrets = Secrets([under], [], command: ["fetch", "--api-key=swordfish"])
  expect secrets.mask("letmein and swordfish").text() == "<secret> and <secret>"
  expect secrets.mask("Server=db;Pwd=x;User=ann /a?token=1&page=2").text()
    == "Server=db;Pwd=<secret>;User=ann /a?token=<secret>&page=2"
}

test "secrets that overlap, and each line of a long one, are hidden" {
  secrets = secrets_of([("A_KEY", "abcdef"), ("B_KEY", "defghi"), ("C_KEY", "first\nsecond\n")])
  expect secrets.mask("(abcdefghi)").text() == "(<secret>)"
  expect secrets.mask("bad line: second").text() == "bad line: <secret>"
}

test "a secret never survives in the text around it" (before: Text, tail: Text, after: Text) {
  token = "Zq7é{tail}"
  masked = secrets_of([("TOKEN", token)]).mask("{before}{token}{after}").text()
  expect masked.split_text(placeholder).all(shown => not shown.contains(token))
}

test "a secret that ends as the placeholder begins is hidden too" {
  expect secrets_of([("TOKEN", "Zq7é<")]).mask("Zq7éZq7é<").text() == "Zq7é<secret>"
}

test "a secret whose lines are each too short to look for is still found whole" {
  expect secrets_of([("TOKEN", "abc\ndef\n")]).mask("-t abc\ndef").text() == "-t <secret>"
}

test "a secret that lies across two copies of itself is hidden there too" {
  secret = "Zq7x, (Zq7x"
  expect secrets_of([("TOKEN", secret)]).mask("no {secret}, ({secret})").text() == "no <secret>)"
}

test "a password is hidden if it's quoted, or is the word after its option" {
  under = Launch { variables: Map.of_pairs([("OPTS", `-Ddb.password="correct horse" -Xmx1g`)]) }
  secrets = Secrets([under], [], command: ["login", "--password", "hunter 22", "--token", "--fast"])
  expect secrets.mask("correct horse, hunter 22, --fast").text() == "<secret>, <secret>, --fast"
  expect not secrets.mask(under.variables["OPTS"]).text().contains("horse")
}

test "however an option is given a secret, just that secret is known" {
  (quote, secret) = each(("", "Zq7x"), ("'", "Zq7x"), ("'", "Zq7x Wy,8;z"), ("\"", "Zq7x's &Wy"))
  option = each("--password", "-Dapi.key") + each("=", " ")
  line = "login --user 'anna' {option}{quote}{secret}{quote} --host 'mars'"
  secrets = each(secrets_of([("OPTS", copy line)]), Secrets([], [], ["sh", "-c", copy line]))
  expect secrets.mask("anna: {secret} on mars").text() == "anna: <secret> on mars"
}
