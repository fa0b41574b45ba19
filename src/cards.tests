import ./app { App }
import ./screens { frame_after }

test "the first page of rules says whose beaches they are" {
  var app = App(1, is_dry: each(false, true))
  expect frame_after(edit app, "").text().contains("the island's beaches")
}

test "every line of the rules is shown whole at 80 by 24" {
  (is_dry, keys, text) = each((true, "", rules), (false, "", rules), (false, "l", wet_rules))
  var app = App(1, is_dry)
  screen = frame_after(edit app, keys).text()
  for line in text.lines() { expect screen.contains(line) }
}
