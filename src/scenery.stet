// What makes each cove, and each tide's debris, look like itself.
import ./flotsam { Kind }
import ./island { Cove }
import ./paint { Rgb, rgb }

pub table sand(cove: Cove) -> Rgb {
  :north      => rgb(0xd9cdb0)
  :north_east => rgb(0xc9c6bd)
  :east       => rgb(0xe8d5a0)
  :south_east => rgb(0xeadfc6)
  :south      => rgb(0xf0d692)
  :south_west => rgb(0xc8b698)
  :west       => rgb(0xe2c39c)
  :north_west => rgb(0xd6bfb2)
}

// What stands behind the beach.
pub table landmark(cove: Cove) -> [Str; 3] {
  :north      => [`  -=-  ▟▙  -=-      `, `       ██   ▄▄▖     `, `   ▂▄▄▟██▙▄▟███▙▄▂  `]
  :north_east => [`  ▄██▖  v     ▗▄▖  v`, ` ▟███▌    v  ▐███▙  `, `▟█████▖     ▗██████▄`]
  :east       => [`            ▐▶      `, `  ▄██████▄  ▐       `, `  ▐█ ██ █▌  ▐╥═╥═╥═╥`]
  :south_east => [`    ┼               `, `   ▟█▙▄▄▄▄▄▖        `, `   █▀███████  ┼ ▄ ┼ `]
  :south      => [`                    `, ` ▄█▄  ▄█▄  ▄█▄  ▄█▄ `, ` █ █  █ █  █ █  █ █ `]
  :south_west => [`        /           `, ` ▙▖    X     ▖ ▖    `, ` ▜██▙▄/▄ ▌ ▌ ▌ ▌▄▟▛ `]
  :west       => [`   ▟▙          ▟▙   `, `  ▟██▙   ▟▙   ▟██▙  `, ` ▀▀▜▛▀▀ ▀▜▛▀ ▀▀▜▛▀▀ `]
  :north_west => [`       ▄▄▄▄▄▄       `, `   ▄   ▐█  █▌   ▗▖  `, `▗▖ █▌  ▐█  █▌   ██ ▄`]
}

pub table Wrack | title: Str      | glyphs: Str | color: Rgb {
  kelp          | "kelp"          | "≈≈≈~~§∫≈"  | rgb(0x23501e)
  driftwood     | "driftwood"     | "══──━━╾╼," | rgb(0x5c3a1c)
  bladderwrack  | "bladderwrack"  | "%%∞∞&o°~"  | rgb(0x4d4a10)
  shells        | "mussel shells" | "●•◖◗∙()•"  | rgb(0x2c3560)
  dulse         | "red dulse"     | "≈~¥*ж≈~"   | rgb(0x80222e)
}

pub table picture(kind: Kind) -> (Str, Rgb) {
  :buoy     => ("◀█▶", rgb(0xf26a10))
  :crate    => ("[#]", rgb(0x8a4f14))
  :lifebelt => ("(O)", rgb(0xe0245e))
  :oar      => ("──■", rgb(0x8a4f14))
  :barrel   => ("▐█▌", rgb(0x1c5fd4))
  :bottle   => ("■■╸", rgb(0x0c9448))
}

pub fn wrack_of(tide: Size) -> Wrack { Wrack.all[tide % Wrack.all.size] }
