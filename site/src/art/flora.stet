// The parts of a sweet pea. Each grows up from the origin, and is about 30 units tall.
import ./inks
import ./pen { Pen }

pub fn leaves(pen: Pen) {
  pen.figure(
    "M0-6C-14-6-19-18-16-29C-6-26 1-17 0-6ZM0-6C13-5 20-15 19-26C8-25 0-17 0-6Z",
    inks.leaf,
  )
  pen.curve("M0 0V-6Q-7-13-13-24M0-6Q8-12 15-22", inks.stem, 1.1)
}

pub fn tendril(pen: Pen, color: Str) {
  pen.curve(
    "M0 0C-3-10-6-24 4-28C13-31 16-19 9-17C4-16 3-22 8-23M-2-11C-9-11-16-16-13-21C-11-24-7-21-9-19",
    color,
    1.2,
  )
}

// A flower has a frilled standard behind, and two paler wings in front.
pub fn blossom(pen: Pen, color: Str) {
  wings = "M0-12C-12-13-11-26-3-25Q0-24 0-21Q0-24 3-25C11-26 12-13 0-12Z"
  pen.curve("M0 0Q2-6 0-12", inks.leaf, 1.5)
  pen.figure(
    "M0-12C-10-9-19-15-16-22C-20-28-14-35-9-34C-6-39-1-37 0-34C1-37 6-39 9-34C14-35 20-28 16-22C19-15 10-9 0-12Z",
    color,
    outline: 0.5,
  )
  pen.curve("M-5-24L-9-30M5-24L9-30M0-24V-32", "#0003", 0.7)
  pen.figure(wings, "#fff9", outline: 0.4)
  pen.figure("M-4-14L0-8L4-14L0-12Z", inks.leaf)
}

pub fn posy(pen: Pen) {
  for i in 0..4 {
    pen.placed((0.0, 0.0), 1.7, F64(i) * 64.0 - 96.0, () => leaves(pen))
  }

  for i in 0..3 {
    pen.placed((0.0, 0.0), 1.7, F64(i - 1) * 58.0, () => blossom(pen, inks.petals[i]))
  }
}

// A flowerpot, which hangs down from the middle of its rim.
pub fn pot(pen: Pen, color: Str) {
  pen.figure("M-13 5L-10 24H10L13 5ZM-16 0H16V5H-16Z", color, outline: 1.0)
}
