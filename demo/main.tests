import system { FakeStdout }

test "the demo shows each of the five outcomes" {
  var stdout = FakeStdout.new()
  with Console = edit stdout { main() }
  expect stdout.out.utf8_lossy().lines() == [
    "office: the letter is number 1",
    "office: the novel is number 2",
    "office: the blank is number 3",
    "office: the draft is number 4",
    "printer: the toner is number 1",
    "office: the memo has to wait, since every call number is in use",
    "office: the draft was canceled",
    "office: the blank failed: it has no pages",
    "office: the letter has 1 to go",
    "office: the novel has 899 to go",
    "printer: the toner was answered: it's on its way",
    "office: the letter was answered: printed",
    "office: the novel has 898 to go",
    "office: the novel has 897 to go",
    "office: the novel timed out",
    "office: the memo is number 3",
    "office: the memo was cut off",
  ]
}
