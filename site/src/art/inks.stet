// The printer's inks.

pub const black = "#33231f"
pub const paper = "#f8efd9"
pub const red = "#b3304f"
pub const leaf = "#6c9a55"
pub const stem = "#2f5d3f"
pub const brass = "#e2ad3f"
pub const gleam = "#ffe9a3"
pub const mahogany = "#6b3626"

pub const petals: List<Text> = ["#e2618b", "#a77bcb", "#f08c7a", "#c8386a", "#8391d8", "#f2a3bd"]

pub const cloths: List<Text> = [
  "#c9587c", "#8f74b3", "#e9d9b4", "#5f8f86", "#dd9a7c", "#6b7fb0", "#e6b4bd", "#c9a24e", "#8c3b4d",
]

// A number below `count` that looks random, but is the same for a seed on every frame.
pub fn scatter(seed: Int, count: Int) -> Int {
  mixed = (seed * 7919 + 104_729).floor_mod(10_007)
  mixed * mixed / 13 % count
}

pub fn pick(colors: [Text], seed: Int) -> Str { colors[scatter(seed, colors.size)] }

// A ghost that's the best is gilded, and today's flight in a day is sky blue.
pub const gilt: Literal = "#f5d76e"
pub const sky: Literal = "#8fd3f4"

const ghost_inks: List<Literal> = ["#ffb987", sky, "#f7a8c9", "#a9e59b", "#cdb2f7"]

// The color of a numbered try's ghost. The latest tries take turns with the inks, and a best try
// that outlasts its turn is gilded.
pub fn of_ghost(number: Int, latest: Int) -> Literal {
  if i128(latest) - number >= ghost_inks.size { return gilt }
  ghost_inks[number.floor_mod(ghost_inks.size)]
}
