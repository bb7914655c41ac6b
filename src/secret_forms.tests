import ./helpers { secrets_of }
import ./launch { Launch }
import ./secrets { Secrets }

test has_secret_name {
  "GITHUB_TOKEN"      => true
  "PGPASSWORD"        => true
  "aws_access_key_id" => true
  "MYSQL_PWD"         => true
  "PWD"               => false
  "PATH"              => false
  "GIT_AUTHOR_NAME"   => false
  "KEYMAP"            => false
}

test "a URL's password is hidden, there and where it's repeated" {
  secrets = secrets_of([("DB", "postgres://ann:p@ss/word@db/orders")])
  expect secrets.mask("postgres://ann:p@ss/word@db/orders").text()
    == "postgres://ann:<secret>@db/orders"
  expect secrets.mask("bad login p@ss/word").text() == "bad login <secret>"
  expect secrets.mask("http://bo:x@proxy:80 http://web:80/").text()
    == "http://bo:<secret>@proxy:80 http://web:80/"
}

test "a port is taken for the start of a password, if the path after it has an @" {
  expect secrets_of([]).mask("https://host:8080/@scope/pkg").text()
    == "https://host:<secret>@scope/pkg"
}

test "a secret that's labeled inside a value or the command is hidden" {
  under = Launch { variables: Map.of_pairs([("OPTS", "-Xmx1g -Ddb.password=letmein")]) }
  secrets = Secrets([under], [], command: ["fetch", "--api-key=swordfish"])
  expect secrets.mask("letmein and swordfish").text() == "<secret> and <secret>"
  expect secrets.mask("Server=db;Pwd=x;User=ann /a?token=1&page=2").text()
    == "Server=db;Pwd=<secret>;User=ann /a?token=<secret>&page=2"
}

test "a password is hidden if it's quoted, or is the word after its option" {
  under = Launch { variables: Map.of_pairs([("OPTS", `-Ddb.password="correct horse" -Xmx1g`)]) }
  secrets = Secrets([under], [], command: ["login", "--password", "hunter 22", "--token", "--fast"])
  expect secrets.mask("correct horse, hunter 22, --fast").text() == "<secret>, <secret>, --fast"
  expect not secrets.mask(under.variables["OPTS"]).text().contains("horse")
}

test "however an option is given a secret, just that secret is known" {
  (quote, secret) = each(("", "Zq7x"), ("'", "Zq7x"), ("'", "Zq7x Wy,8;z"), ("\"", "Zq7x's &Wy"))
  option = each("--password", "-Dapi.key") + each("=", " ")
  line = "login --user 'anna' {option}{quote}{secret}{quote} --host 'mars'"
  secrets = each(secrets_of([("OPTS", copy line)]), Secrets([], [], ["sh", "-c", copy line]))
  expect secrets.mask("anna: {secret} on mars").text() == "anna: <secret> on mars"
}

// The forms of README.md that show a secret to be one, each with the symbols that can't end it.
table Form    | before: Str                | after: Str     | symbols: Str {
  json        | `{"id":"a","NAME":"`       | `","b":"c"}`   | `x "\',:}`
  spaced_json | "\{ \"NAME\" :\t \""       | `" }`          | `x "\',:}`
  header      | "Accept: all\r\nNAME: "    | "\r\nHost: a"  | "x ,;:=&/"
  bearer      | "-H 'NAME: Bearer "        | "' -s"         | "x ,;:=&/"
  basic       | `--header="NAME: Basic `   | `" -s`         | "x ,;:=&/"
  joined      | "-HNAME: Bearer "          | ""             | "x ,;:=&/"
  printed     | `b'Host: a\nNAME: Bearer ` | "'"            | "x ,;:=&/"
  user        | "clone https://"           | "@git.example" | "x_-.%=+"
  bare_user   | "git+HTTP://"              | ":@a/b"        | "x_-.%=+"
  password    | "redis://ann:"             | "@db/0"        | "x:@%=+"
  option      | "run --NAME="              | " --fast"      | "x,;&?='-"
  nested      | "OPTS=--set=NAME="         | "\t--fast"     | "x,;&?='-"
  query       | "--url=http://a/b?NAME="   | "&page=2"      | "x_-.%=+"
  bare        | "NAME="                    | " now"         | "x_-.%=+:/#"
  quoted      | `NAME="`                   | `" now`        | "x ,;&?=':"
  single      | "NAME='"                   | "' now"        | `x ,;&?=":`
}

type Picks = List<u8> where it.size <= 8

fn Form.secret(self, picks: Picks) -> Text {
  "Zq{picks.map(pick => "{Char(@symbols[pick % @symbols.size])}").join("")}7W"
}

fn Form.holding(self, name: Str, secret: Str) -> Text {
  is_json = self is :json | :spaced_json
  spelled = if is_json { secret.replace(`\`, `\\`).replace(`"`, `\"`) } else { "{secret}" }
  @before.replace("NAME", name) + spelled + @after
}

fn secrets_given(text: Str) -> List<Secrets> {
  [secrets_of([("OPTS", "{text}")]), Secrets([], [], command: ["run", "{text}"])]
}

test "in each form, just the secret is hidden, there and where it's repeated" (picks: Picks) {
  for form in Form.all {
    for name in ["password", "X-Api-Key", "auth"] {
      secret = form.secret(picks)
      line = form.holding(name, secret)
      for secrets in secrets_given(line) {
        expect secrets.mask(line).text() == form.holding(name, "<secret>")
        expect secrets.mask("no {secret} here").text() == "no <secret> here"
      }
    }
  }
}

const joints = " \t\r\n!\"#$%&'()*+,/:;<=>?@[\\]^`\{|}~"

// Ordinary words with any symbols between them, up to where a name can begin.
fn lead_in(picks: Picks) -> Text {
  words = ["", "dir", "é", "a.1"]
  picks.map(pick => "{words[pick / 64]}{Char(joints[pick % joints.size])}").join("")
}

test "each form counts, whatever stands before it" (lead: Picks, picks: Picks) {
  for form in Form.all.filter(form => form is not :joined) {
    secret = form.secret(picks)
    line = lead_in(lead) + form.holding("pwd", secret)
    for secrets in secrets_given(line) {
      expect secrets.mask(line).text() == lead_in(lead) + form.holding("pwd", "<secret>")
      expect secrets.mask("no {secret} here").text() == "no <secret> here"
    }
  }
}

test "an option's value is hidden, whatever stands before the option or after it" (
  lead: Picks,
  gap: Picks,
  picks: Picks,
) {
  blanks = [" ", "\t", "\n", "\r\n", "\u{b}", "\u{c}", "\\\n", "\\\r\n"]
  option = lead_in(lead) + "--pass" + (gap + [u8(picks.size)]).map(at => blanks[at % 8]).join("")
  for (mark, secret) in [("", Form.option.secret(picks)), ("\"", Form.quoted.secret(picks))] {
    line = "{option}{mark}{secret}{mark} now"
    for secrets in secrets_given(line) {
      expect secrets.mask(line).text() == "{option}{mark}<secret>{mark} now"
      expect secrets.mask("no {secret} here").text() == "no <secret> here"
    }
  }
}

test "a secret is known for itself, even inside another or before another @" (picks: Picks) {
  secret = Form.password.secret(picks)
  for layout in [
    "auth=password=WHAT",
    "(TOKEN=abcd)(PASSWORD=WHAT)(USER=ann)",
    "-d 'key=WHAT'>out",
    `SECRET_CONN="user=ann password=WHAT"`,
    "git+https://ann:WHAT@git.example/lib.git@v1.2",
    "https://ann:WHAT@npm.example/@scope/pkg@1.0",
    "amqp://ann:WHAT@mq;owner=bob@example",
  ] {
    // By NOTES.md, only a URL's first eight @s and its last are tried as the end of its password.
    ends_at_ninth = layout.contains("://") and secret.count("@") == 8
    expected = if ends_at_ninth { "no <secret>@7W here" } else { "no <secret> here" }
    for secrets in secrets_given(layout.replace("WHAT", secret)) {
      expect secrets.mask("no {secret} here").text() == expected
    }
  }
}

test "a repeated password keeps its end if it has eight @s, and its URL has another after the host" {
  for (count, path, shown) in [
    (7, "/lib.git@v1.2", "<secret>"),
    (8, "/lib.git", "<secret>"),
    (8, "/lib.git@v1.2", "<secret>@7W"),
  ] {
    password = "Zq{"@".repeat(count)}7W"
    for secrets in secrets_given("https://ann:{password}@git.example{path}") {
      expect secrets.mask(password).text() == shown
    }
  }
}

test "in each form, a secret that's too short to look for is still hidden" {
  form = each(Form.all)
  line = form.holding("auth", "Zq")
  for secrets in secrets_given(line) {
    expect secrets.mask(line).text() == form.holding("auth", "<secret>")
    expect secrets.mask("Zq").is_whole()
  }
}

test "in output, each form is known, but for a header with no scheme" (picks: Picks) {
  for form in Form.all {
    line = form.holding("auth", form.secret(picks))
    expected = if form is :header { copy line } else { form.holding("auth", "<secret>") }
    expect secrets_of([]).mask(line).text() == expected
  }
}

test "no form hides the value of an ordinary name" (picks: Picks) {
  for form in Form.all.filter(form => form.before.contains("NAME")) {
    for name in ["author", "X-Monkey"] {
      line = form.holding(name, form.secret(picks))
      expect secrets_given(line).all(secrets => secrets.mask(line).is_whole())
    }
  }
}

test "an @ that's past the host doesn't make a user name" {
  line = each("https://host/a@b", "https://host?a@b", "http://host#a@b", "'http://host','a@b'")
  expect secrets_given(line).all(secrets => secrets.mask(line).is_whole())
}

test "a secret is known without the punctuation that a shell would take off" {
  line = each(
    "login --password=Zq,7W; make",
    `login "--password=Zq,7W"`,
    "id=$(login --password=Zq,7W)",
    "login --set=key='Zq,7W'",
    `sh -c "curl -H \"Cookie: Zq,7W\""`,
    "Cookie:  Zq,7W \n",
  )

  expect secrets_given(line).all(secrets => secrets.mask("no Zq,7W").text() == "no <secret>")
}

test "each line of a key in JSON is known" {
  for secrets in secrets_given(`{"private_key": "first\/line\nsecond\n"}`) {
    expect secrets.mask("first/line, second").text() == "<secret>, <secret>"
  }
}

test "an = inside a secret doesn't hide what follows the secret" {
  secrets = secrets_of([])
  expect secrets.mask("--password=Zq='7W --fast").text() == "--password=<secret> --fast"
  expect secrets.mask(`{"token":"YQ==","a":"b"}`).text() == `{"token":"<secret>","a":"b"}`
}

test "a quoted secret keeps its marks, whatever is between them or joined to them" {
  for (line, shown) in [
    (`SECRET_CONN="user=ann password=Zq7W" now`, `SECRET_CONN="<secret>" now`),
    (`(token="Zq7W==")(user="ann")`, `(token="<secret>")(user="ann")`),
    (`token="Zq\" 7W" now`, `token="<secret>" now`),
    (`token='Zq'\''7W' now`, `token='<secret>'<secret> now`),
    (`grep "key=" f; token="Zq 7W"`, `grep "key="<secret>"<secret>"`),
  ] {
    for secrets in secrets_given(line) { expect secrets.mask(line).text() == shown }
  }
}

test "a name isn't secret for the value that stands before it" {
  line = each("mode=password:host=db", "conn=keymap=dvorak", "(PWD=/home/ann)")
  expect secrets_given(line).all(secrets => secrets.mask(line).is_whole())
}
