// Types at the game, and reads its screen as a terminal would show it.
import colors { ColorSupport }
import extra/term_ui as ui
import extra/tui { Color, Frame, Style }
import ./app { App }
import ./view

pub fn on_the_beach(seed: Int = 1, is_dry: Bool = false) -> App {
  App { ..App(seed, is_dry), page: :beach }
}

// A Session runs the view with no terminal.
pub fn frame_after(edit app: App, keys: Str, size: (Int, Int) = (80, 24)) -> Frame {
  var session = ui.Session.new(size)
  session.send_keys(keys)
  session.render((edit provider) => with ui.View = edit provider { view.show(edit app) })
}

// Types these keys, and returns the screen's text.
pub fn press(edit app: App, keys: Str, size: (Int, Int) = (80, 24)) -> Text {
  frame_after(edit app, keys, size).text()
}

pub fn row_with(screen: Str, start: Str) -> Text {
  screen.lines().first_where(line => line.starts_with(start)) else panic("no {start} in {screen}")
}

pub const palettes: [ColorSupport; 4] = [:no_color, :ansi16, :ansi256, :true_color]

pub data Glyph { char: Char, style: Style }

// Returns each row of cells, after the frame has been sent to a terminal with these colors.
pub fn as_shown(frame: Frame, palette: ColorSupport) -> List<List<Glyph>> {
  var display = tui.Display.new(tui.Modes { palette })
  var pane = tui.Pane.new(frame.columns, frame.rows, 0)
  _ = pane.push(display.draw(frame))
  pane.frame(0).runs().map(row => row.flat_map(run => run.text.char_list()
    .map(char => Glyph { char, style: run.style })))
}

// What a terminal paints for each of the 16 colors.
type Theme = [u32; 16]

const xterm: Theme = [
  0x000000, 0xcd0000, 0x00cd00, 0xcdcd00, 0x0000ee, 0xcd00cd, 0x00cdcd, 0xe5e5e5,
  0x7f7f7f, 0xff0000, 0x00ff00, 0xffff00, 0x5c5cff, 0xff00ff, 0x00ffff, 0xffffff,
]

const vga: Theme = [
  0x000000, 0xaa0000, 0x00aa00, 0xaa5500, 0x0000aa, 0xaa00aa, 0x00aaaa, 0xaaaaaa,
  0x555555, 0xff5555, 0x55ff55, 0xffff55, 0x5555ff, 0xff55ff, 0x55ffff, 0xffffff,
]

const tango: Theme = [
  0x2e3436, 0xcc0000, 0x4e9a06, 0xc4a000, 0x3465a4, 0x75507b, 0x06989a, 0xd3d7cf,
  0x555753, 0xef2929, 0x8ae234, 0xfce94f, 0x729fcf, 0xad7fa8, 0x34e2e2, 0xeeeeec,
]

const solarized: Theme = [
  0x073642, 0xdc322f, 0x859900, 0xb58900, 0x268bd2, 0xd33682, 0x2aa198, 0xeee8d5,
  0x002b36, 0xcb4b16, 0x586e75, 0x657b83, 0x839496, 0x6c71c4, 0x93a1a1, 0xfdf6e3,
]

const themes = [xterm, vga, tango, solarized]
const cube_levels: [u8; 6] = [0, 95, 135, 175, 215, 255]
const named_colors: [Color; 8] = [:black, :red, :green, :yellow, :blue, :magenta, :cyan, :white]

// Returns what a terminal paints. Some brighten the first eight colors for bold text.
pub fn painted(color: Color, theme: Theme = xterm, is_brightened: Bool = false) -> colors.Color {
  if color is :rgb(red, green, blue) { return colors.rgb(red, green, blue) }
  number = if color is :numbered(n) {
    Int(n)
  } else {
    named_colors.find(color) else panic("the game always names its colors")
  }

  if number >= 232 {
    gray = u8(8 + 10 * (number - 232))
    return colors.rgb(gray, gray, gray)
  }

  if number >= 16 {
    at = number - 16
    return colors.rgb(cube_levels[at / 36], cube_levels[at / 6 % 6], cube_levels[at % 6])
  }

  [_, red, green, blue] = theme[if is_brightened { number % 8 + 8 } else { number }].be_bytes()
  colors.rgb(red, green, blue)
}

fn difference(first: colors.Color, second: colors.Color) -> F64 {
  (a, b) = (first.to_oklab(), second.to_oklab())
  ((a.0 - b.0).powi(2) + (a.1 - b.1).powi(2) + (a.2 - b.2).powi(2)).sqrt()
}

// How far a character stands out from its background, whether or not bold brightens it. Black on
// white is 1, and the eye can just notice about 0.02.
fn contrast(style: Style, theme: Theme) -> F64 {
  behind = painted(style.background, theme)
  min(
    difference(painted(style.color, theme), behind),
    difference(painted(style.color, theme, style.bold), behind),
  )
}

// Without colors, a character is in the terminal's own, which its user can read.
pub fn Glyph.is_visible(self) -> Bool {
  if @char == ' ' { return false }
  if (@style.color, @style.background) == (:usual, :usual) { return true }
  themes.all(theme => contrast(@style, theme) > 0.08)
}

// Returns the row with a space for each character that's lost against its background.
pub fn visible_text(row: [Glyph]) -> Text {
  row.map(glyph => if glyph.is_visible() { "{glyph.char}" } else { " " }).join("")
}
