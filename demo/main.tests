import system { FakeStdout }

test "the demo shows each of the five outcomes, and the queue" {
  var stdout = FakeStdout.new()
  with Console = edit stdout { main() }
  expect stdout.out.utf8_lossy().lines() == [
    "office: the letter is number 1",
    "office: the novel is number 2",
    "office: the blank is number 3",
    "office: the draft is number 4",
    "printer: the toner is number 1",
    "office: the memo has to wait, since every call number is in use",
    "office: the draft was canceled",
    "office: the blank failed: it has no pages",
    "office: the letter has 1 to go",
    "office: the novel has 899 to go",
    "printer: the toner was answered: it's on its way",
    "office: the letter was answered: printed",
    "office: the novel has 898 to go",
    "office: the novel has 897 to go",
    "office: the novel timed out",
    "office: the memo is number 3",
    "office: the flyer is number 4",
    "office: the poster is number 1",
    "office: the banner is number 2",
    "office: the menu is queued",
    "office: the map is queued",
    "office: the memo has 4 to go",
    "office: the flyer was answered: printed",
    "office: the menu is number 4",
    "office: the poster has 2 to go",
    "office: the banner has 2 to go",
    "office: the memo was cut off",
    "office: the poster was cut off",
    "office: the banner was cut off",
    "office: the menu was cut off",
    "office: the map was never sent",
    "office: the map was cut off",
  ]
}
