import ./helpers { secrets_of }

test "a secret variable is hidden however short it is, and so is one that the user names" {
  secrets = secrets_of([("DB_PASS", "1"), ("PIN", "2468")], named: ["PIN"])
  expect secrets.mask_variable("DB_PASS", "1").text() == "<secret>"
  expect secrets.mask_variable("DB_PASS", "").text() == ""
  expect secrets.mask_variable("PIN", "2468").text() == "<secret>"
  expect secrets.mask_variable("FLAGS", "-n 1 --pin=2468").text() == "-n 1 --pin=<secret>"
}

test "secrets that overlap, and each line of a long one, are hidden" {
  secrets = secrets_of([("A_KEY", "abcdef"), ("B_KEY", "defghi"), ("C_KEY", "first\nsecond\n")])
  expect secrets.mask("(abcdefghi)").text() == "(<secret>)"
  expect secrets.mask("bad line: second").text() == "bad line: <secret>"
}

test "a secret never survives in the text around it" (before: Text, tail: Text, after: Text) {
  token = "Zq7é{tail}"
  masked = secrets_of([("TOKEN", token)]).mask("{before}{token}{after}").text()
  expect masked.split_text(placeholder).all(shown => not shown.contains(token))
}

test "a secret that ends as the placeholder begins is hidden too" {
  expect secrets_of([("TOKEN", "Zq7é<")]).mask("Zq7éZq7é<").text() == "Zq7é<secret>"
}

test "a secret whose lines are each too short to look for is still found whole" {
  expect secrets_of([("TOKEN", "abc\ndef\n")]).mask("-t abc\ndef").text() == "-t <secret>"
}

test "a secret that lies across two copies of itself is hidden there too" {
  secret = "Zq7x, (Zq7x"
  expect secrets_of([("TOKEN", secret)]).mask("no {secret}, ({secret})").text() == "no <secret>)"
}

fn entries_of(list: Str, told: [Text] = []) -> List<Text> {
  Secrets([], [], told: told).mask_entries(list).map(entry => entry.text())
}

test "an entry keeps hidden what its list hides, though it wouldn't be a secret alone" {
  expect entries_of("/a:https://ann:pw@repo/x:/b")
    == ["/a", "https", "//ann", "<secret>@repo/x", "/b"]
  expect entries_of("/é:/ann:hunter22/é", told: ["ann:hunter22"])
    == ["/é", "/<secret>", "<secret>/é"]
  expect entries_of("/a?token=x:y&z") == ["/a?token=<secret>", "<secret>&z"]
}

test "an empty entry is hidden only beside a secret's colon" {
  expect entries_of("ab::cd", told: ["ab::cd"]) == ["<secret>", "<secret>", "<secret>"]
  expect entries_of(":abc:", told: [":abc:"]) == ["<secret>", "<secret>", "<secret>"]
  expect entries_of(":abcd::", told: ["abcd"]) == ["", "<secret>", "", ""]
}

table Piece | text: Str {
  colon     | ":"
  folder    | "/é"
  secret    | "ab:cd"
  half      | "ab"
  login     | "x://ann:pw@h"
  label     | " key="
  space     | " "
}

test "a list's entries show just what the whole list shows" (pieces: List<Piece>) {
  list = pieces.map(piece => piece.text).join("")
  secrets = Secrets([], [], told: ["ab:cd"])
  entries = secrets.mask_entries(list)
  expect entries.size == list.count(":") + 1
  expect entries.flat_map(entry => entry.parts).join("")
    == secrets.mask(list).parts.join("").replace(":", "")
  for at, entry in list.split(':').list() {
    expect not entries[at].is_whole() or entries[at].text() == entry
  }
}
