import ./app { App }
import ./screens { press }

test "the first page of rules says whose beaches they are" {
  var app = App(1, is_dry: each(false, true))
  expect press(edit app, "").contains("the island's beaches")
}

test "every line of the rules is shown whole at 80 by 24" {
  (is_dry, keys, text) = each((true, "", rules), (false, "", rules), (false, "l", wet_rules))
  var app = App(1, is_dry)
  screen = press(edit app, keys)
  for line in text.lines() { expect screen.contains(line) }
}
