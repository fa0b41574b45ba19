// Follows the directions in README.md.
import ./app { App }
import ./screens { press }

test "the directions in README.md lead to the first two ducks" {
  var app = App(1)
  expect press(edit app, "njljl").contains("[≈≈≈]") and press(edit app, "jll").contains("[░░░]")
  expect press(edit app, " nlll").contains(" 1 SW 3.6 m?")
    and press(edit app, " ").contains("You bag No. 1.")
  expect press(edit app, " n\t\t").contains("saw No. 4")
  expect press(edit app, "j").contains("You first saw it on S at 3.9 m")
  expect press(edit app, "gh nl").contains(" 4 W 4.1 m?")
  expect press(edit app, "kk").contains(" at 4.1 m")
  expect press(edit app, " ").contains("You bag No. 4.")
}

test "three presses of d take the trail of README.md's first duck" {
  var by_hand = App(1), by_drift = App(1)
  expect press(edit by_drift, "nddd") == press(edit by_hand, "njljljll")
}
