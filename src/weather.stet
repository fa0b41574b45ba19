// Makes up the wind and the current for each tide.
import random
import ./drift { Current, Tide }
import ./island { Point }
import ./tide_table

// Each item is equally likely. The wind tends to back while the current runs clockwise, so the two
// soon meet and nothing stays afloat for long.
const wind_shifts = [-2, -2, -1, -1, -1, 0, 0, 1, 1, 2, 3]
const currents: [Current; 10] = [-1, -1, 0, 1, 1, 1, 1, 1, 2, 2]
const chance_of_calm = 0.1

pub type Weather { rng: random.Rng, wind: Point }

pub fn Weather.new(take rng: random.Rng) -> Weather {
  wind = Point.all[rng.below(Point.all.size)]
  Weather { rng, wind }
}

pub fn Weather.next_tide(edit self, number: Size) -> Tide {
  @wind = @wind.turned(wind_shifts[@rng.below(wind_shifts.size)])
  Tide {
    height: tide_table.height_of(number),
    wind: if @rng.chance(chance_of_calm) { none } else { @wind },
    current: currents[@rng.below(currents.size)],
  }
}

test "over a season the wind visits every cove, and the water circles clockwise" {
  var weather = Weather(random.new(each(0..20))), tides = List<Tide>()
  for number in 0..200 { tides.push(weather.next_tide(number)) }
  expect Point.all.all(point => tides.any(tide => tide.wind == point))
  expect tides.any(tide => tide.wind is none)
  expect tides.sum(tide => Int(tide.current)) > 80
}
