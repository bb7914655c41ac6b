test "each kind of secret has its own line, which begins as its kind's all do" {
  lines = Holder.all.map(holder => holder.line("a b", 7))
  expect lines == [
    "secret_sample='a b'\n",
    "secret_scratch='a b'\n",
    "export secret_variable_7='a b'\n",
    "secret_word_7='a b'\n",
  ]

  expect Holder.all.map(holder => holder.line_start())
    == ["secret_sample=", "secret_scratch=", "export secret_variable_", "secret_word_"]
}
