// Colors and textures that the pictures share.
import colors { ColorSupport }
import random
import extra/tui { Color, Frame, Style }

pub data Rgb { red: u8, green: u8, blue: u8 }
pub type Percent = Int where 0 <= it <= 100

pub fn rgb(code: u32) -> Rgb {
  [_, red, green, blue] = code.be_bytes()
  Rgb { red, green, blue }
}

pub const ink = rgb(0x22262e)
pub const paper = rgb(0xf2ead3)
pub const faded = rgb(0x8d8a80)
pub const duck_yellow = rgb(0xffd21f)
pub const scarlet = rgb(0xc42b1c)
pub const foam = rgb(0xf0fbff)
pub const shallows = rgb(0x56b4c0)
pub const deep = rgb(0x14507a)
pub const grass = rgb(0x4f8a3c)

pub fn Rgb.color(self) -> Color { :rgb(@red, @green, @blue) }

pub fn Rgb.on(self, background: Rgb, bold: Bool = false) -> Style {
  Style { color: @color(), background: background.color(), bold }
}

fn mix_channel(from: u8, to: u8, share: Percent) -> u8 {
  u8((Int(from) * (100 - share) + Int(to) * share) / 100)
}

pub fn Rgb.toward(self, other: Rgb, share: Percent) -> Rgb {
  Rgb {
    red: mix_channel(@red, other.red, share),
    green: mix_channel(@green, other.green, share),
    blue: mix_channel(@blue, other.blue, share),
  }
}

// The colors of the paper pages, which are the notebook and the rules. `page` and `cursor_row` are
// backgrounds, as is `weed`, which lies behind a line's cell.
pub data Inks { page: Rgb, cursor_row: Rgb, weed: Rgb, faint: Rgb, blue: Rgb, bar: Rgb }

// With only 16 colors the paper would round to bright yellow, and the paler inks to gray and cyan.
pub fn inks_for(palette: ColorSupport) -> Inks {
  if palette is :ansi16 {
    (white, blue) = (rgb(0xbbbbbb), rgb(0x0000aa))
    return Inks { page: white, cursor_row: rgb(0xffffff), weed: white, faint: ink, blue, bar: blue }
  }

  Inks {
    page: paper,
    cursor_row: paper.toward(duck_yellow, 25),
    weed: rgb(0xc5d3a0),
    faint: faded,
    blue: deep,
    bar: shallows,
  }
}

pub fn fill(edit frame: Frame, color: Rgb) {
  blank = " ".repeat(frame.columns)
  for row in 0..frame.rows { frame.put(0, row, blank, color.on(color)) }
}

// Returns one of these characters, and always the same one for a pattern and a column.
pub fn texture(glyphs: Str, pattern: Int, column: Int) -> Text {
  var rng = random.stream(pattern, column)
  glyph = rng.choice(glyphs.char_list()) else panic("a texture needs glyphs")
  "{glyph}"
}

expect rgb(0x000a64).toward(rgb(0xc81400), 50) == rgb(0x640f32)
