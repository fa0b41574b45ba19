// Follows the news on the beach through runs of keys.
import ./almanac
import ./screens { on_the_beach, press }
import ./tide_table

// Each of these starts and ends on the beach at Ferry Sands, where the harbor log is kept.
table Errand     | keys: Str {
  wait           | "w"
  stroll         | "lh"
  comb           | "j \r"
  look_up        | "nan"
  look_up_twice  | "naan"
  look_up_all    | "naaaaan"
  read_between   | "na?nan"
  leave_by_rules | "naa? "
  nearly_quit    | "naa?qn"
}

// Whenever the beach is seen at a new time, it has to tell of just the tide since it was last seen.
fn expect_each_tide_told_once(seed: Int, errands: [Errand]) {
  var app = on_the_beach(seed), last_seen = app.game.now
  for key in errands.map(errand => errand.keys).join("").chars {
    if key == 'a' and app.game.blots.keys().first() is some(tide) {
      app.notebook.cursor.tide = tide
    }

    news = press(edit app, "{key}").lines()[22]
    if app.page is not :beach or app.game.now == last_seen { continue }
    tide = almanac.latest(app.game.now)
    match tide - almanac.latest(last_seen) {
      0 => expect not news.contains("High tide")
      1 => expect news.contains("High tide: {tide_table.metres(tide_table.height_of(tide))}")
      else => panic("the beach only tells of one tide")
    }

    last_seen = app.game.now
  }
}

type Errands = List<Errand> where it.size <= 20

test "each tide is announced once, when the beach is next seen" (seed: Int, errands: Errands) {
  expect_each_tide_told_once(seed, errands)
}

test "that holds for each errand, at any time of day" {
  strolls = List.filled(each(0..20), Errand.stroll)
  expect_each_tide_told_once(1, strolls + [each(Errand.all), :look_up])
}
