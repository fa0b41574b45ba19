import ./almanac { mon, sat, sun, thu, tue }
import ./app { App }
import ./game { Game }
import ./notebook_reader { go_to }
import ./players
import ./screens { as_shown, frame_after, on_the_beach, palettes, press, row_with }

test "the first page of rules says whose beaches they are" {
  var app = App(1, is_dry: each(false, true))
  expect press(edit app, "").contains("the island's beaches")
}

test "every line of the rules is shown whole at 80 by 24" {
  (is_dry, keys, text) = each((true, "", rules), (false, "", rules), (false, "l", wet_rules))
  var app = App(1, is_dry)
  screen = press(edit app, keys)
  for line in text.lines() { expect screen.contains(line) }
}

test "the game opens on the rules, which all fit, and ? brings them back" {
  var app = App(1)
  rules = press(edit app, "")
  expect rules.contains("LINES ON THE BEACH") and rules.contains("will go first.")
  expect rules.contains("press d, and the cursor takes one such step")
  expect press(edit app, " ").contains("Wed 10, 08:00")
  expect press(edit app, each("?", "n?")) == rules
}

test "the wet diary has a second page of rules, which all fits" {
  var app = App(1)
  first = press(edit app, "")
  second = press(edit app, each("l", "\x1b[C"))
  expect first.contains("Press → to read") and second.contains("THE WET DIARY")
  expect second.contains("work out every blot.") and second.contains("to be on a line.")
  expect second.contains("The d key won't step by a blot or a guess, so take those steps by hand.")
  (keys, page) =
    each(("h", "LINES ON"), (" ", "Wed 10, 08:00"), ("n", "Ducks"), ("q", "ferry home"))
  expect press(edit app, keys).contains(page)
}

test "a dry game has one page of rules" {
  var app = App(1, is_dry: true)
  first = press(edit app, "")
  expect not first.contains("wet") and press(edit app, "l") == first
}

test "the pages of rules have the notebook's background in any palette" {
  (is_dry, keys) = each((true, ""), (false, ""), (false, "l"))
  var app = App { ..App(1, is_dry), palette: each(palettes) }
  rules = as_shown(frame_after(edit app, keys), app.palette)[..23].flat_map(row => row)

  // The notebook's tabs begin with a plain heading.
  heading = as_shown(frame_after(edit app, "n"), app.palette)[1][1]
  expect rules.all(glyph => glyph.style.background == heading.style.background)
}

test "in 16 colors the rules are black on white, under a blue title" {
  var app = App { ..App(1), palette: :ansi16 }
  screen = as_shown(frame_after(edit app, each("", "l")), :ansi16)
  for row in screen[..23] {
    is_title = row.first_where(glyph => glyph.char != ' ')?.char == '≈'
    for glyph in row {
      expect glyph.style.background == :white
      expect glyph.char == ' ' or glyph.style.color == if is_title { :blue } else { :black }
    }
  }
}

test "a find names and counts its ducks, and pictures the first three" {
  var game = Game(each(0..3)), total = 0
  while not game.is_won() {
    move = players.reader(game)
    :comb(height) = move else {
      players.make(edit game, move)
      continue
    }

    found = game.comb(height)
    total += found.size
    var app = App { ..App(1), game, page: :find(found) }
    screen = press(edit app, "")
    (picture, _) = screen.cut_text("Something yellow!")
    expect found.first_items(3).all(number => picture.contains("█No. {number}█"))

    named = row_with(screen, " Something")
      .words()
      .filter_map(word => word.trim_chars(ascii_set(",.")).to_int())
    expect named == found.map(number => Int(number)) and screen.contains("makes {total} of 12.")
  }
}

test "a whole game can be played to a full set" {
  var app = on_the_beach(each(0..3)), screen = ""
  while not app.game.is_won() {
    keys = match players.reader(app.game) {
      :left => "h"
      :right => "l"
      :wait => "w"
      :comb(height) if height > app.standing => "k"
      :comb(height) if height < app.standing => "j"
      :comb(_) => "  "
    }

    screen = press(edit app, keys)
  }

  expect screen.contains("F U L L  S E T") and screen.contains("the Oceanographer")
  expect screen.contains("0 lines combed in vain")
}

test "the closing title follows from how many lines were combed in vain" {
  (in_vain, title) = each(
    (0, "the Oceanographer"),
    (1, "the Reader of Tides"),
    (3, "the Reader of Tides"),
    (4, "a Proper Beachcomber"),
    (11, "a Proper Beachcomber"),
    (12, "the Sandhoppers' Friend"),
  )

  var game = Game(1)
  while game.combed_in_vain < in_vain { players.make(edit game, players.plodder(game)) }
  while not game.is_won() { players.make(edit game, players.reader(game)) }

  // The ferry landed on day 10, which counts.
  days = game.now / (24 * 60) - 8
  var app = App { ..App(1), game, page: :find([1]) }
  screen = press(edit app, " ")
  expect screen.contains("Every duck in {days} days, with {in_vain} line")
  expect screen.contains("The islanders call you {title}. This was seed 1.")
}

test "a lookup counts toward the title as a vain combing does, and the last page gives both" {
  (lookups, in_vain, counts, title) = each(
    (0, 0, "0 lines combed in vain and 0 lookups.", "the Oceanographer"),
    (1, 0, "0 lines combed in vain and 1 lookup.", "the Reader of Tides"),
    (2, 1, "1 line combed in vain and 2 lookups.", "the Reader of Tides"),
    (2, 2, "2 lines combed in vain and 2 lookups.", "a Proper Beachcomber"),
    (5, 7, "7 lines combed in vain and 5 lookups.", "the Sandhoppers' Friend"),
  )

  var app = on_the_beach()
  for when in [sun, sat, mon, thu, tue][..lookups] {
    _ = go_to(edit app, when)
    _ = press(edit app, "a")
  }

  edit game = app.game
  while game.combed_in_vain < in_vain { players.make(edit game, players.plodder(game)) }
  while not game.is_won() { players.make(edit game, players.reader(game)) }
  app.put_find_away()
  screen = press(edit app, "")
  expect screen.contains(counts) and screen.contains("call you {title}.")
}

test "a dry game's last page counts no lookups" {
  var app = App { ..App(1, is_dry: true), page: :full_set }
  expect press(edit app, "").contains("with 0 lines combed in vain.")
}
