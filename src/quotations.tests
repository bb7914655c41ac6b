// How quotation marks count in a whole search. reduction.tests has the tests of quoted values.
import ./helpers { blamed_given, v }

type Token = word | path | space | opening | closing | opening_double | closing_double
type Tokens = List<Token> where it.size <= 32

table token_text(token: Token, is_curly: Bool) -> Str {
  :word                              | _     => "cannot"
  :path                              | _     => "missing/out"
  :space                             | _     => " "
  :opening or :closing               | false => "'"
  :opening_double or :closing_double | false => "\""
  :opening                           | true  => "‘"
  :closing                           | true  => "’"
  :opening_double                    | true  => "“"
  :closing_double                    | true  => "”"
}

test "a difference that only changes quotation marks is never blamed" (
  tokens: Tokens,
  is_curly: Bool,
  value: Tokens,
) {
  // The message also quotes V0, which may have such marks of its own.
  quoted = value.map(token => token_text(token, true)).join("")
  working = tokens.map(token => token_text(token, is_curly)).join("") + quoted
  failing = tokens.map(token => token_text(token, not is_curly)).join("") + quoted
  expect blamed_given(working, failing, [DifferingVariable { name: "V0", failing: quoted }])
    == [v(0)]
}

test "single and double quotation marks still differ" {
  expect blamed_given("no ‘out’", each("no “out”", "no \"out\"", "no out")) == [v(0), v(1)]
}
