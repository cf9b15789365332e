// The cash cup and its coins, in centimeters from where it hangs on the wire.
import ../rules/money { Coin }
import ./inks
import ./pen { Pen }

const hanger = "M0 0V42M-42 92C-42 56-18 42 0 42C18 42 42 56 42 92"

pub table radius(coin: Coin) -> F64 {
  :farthing   => 8.5
  :halfpenny  => 10.5
  :penny      => 13.0
  :threepence => 8.0
  :sixpence   => 9.5
  :shilling   => 11.5
}

pub fn metal_of(coin: Coin) -> Str {
  if coin.is_silver { "#e6ebf0" } else { "#cf7b42" }
}

// `tilt` is 1 for a coin that's face on, and near 0 for one that's edge on.
pub fn paint_coin(pen: Pen, coin: Coin, tilt: F64) {
  size = radius(coin)
  pen.oval((0.0, 0.0), size, size * tilt, metal_of(coin), outline: 1.2)
  pen.oval((0.0, 0.0), size * 0.62, size * 0.62 * tilt, "#00000020")
}

// A positive angle is a swing to the right, which turns the picture counterclockwise.
pub fn paint(pen: Pen, angle: F64, coins: [Coin]) {
  pen.placed((0.0, 0.0), 1.0, -angle, () => {
    pen.curve(hanger, inks.black, 7.0)
    pen.curve(hanger, inks.brass, 4.0)
    pen.oval((0.0, 92.0), 42.0, 13.0, "#5a3a17", outline: 2.0)
    heap(pen, coins)
    pen.figure(
      "M-42 92C-42 128-24 140 0 140C24 140 42 128 42 92C36 108-36 108-42 92Z",
      inks.brass,
      outline: 2.0,
    )
    pen.curve("M-36 111Q0 128 36 111", inks.red, 6.0)
    pen.curve("M-26 126Q-18 133-8 134", inks.gleam, 3.0)
    pen.figure("M-8 140L0 158L8 140Z", inks.red, outline: 1.5)
  })

  pen.oval((0.0, 0.0), 13.0, 13.0, inks.brass, outline: 2.0)
  pen.oval((0.0, 0.0), 4.0, 4.0, inks.black)
}

// The coins lie in rows that narrow toward the top, so a big handful stands high.
fn heap(pen: Pen, coins: [Coin]) {
  for index, coin in reverse coins {
    (row, place) = (F64(index / 5), [-0.5, 0.5, -1.0, 1.0, 0.0][index % 5])
    center = (place * (27.0 - row * 3.5), 95.0 - row * 7.5 - F64(inks.scatter(index, 6)))
    pen.placed(center, 1.0, F64(inks.scatter(index, 70) - 35), () => paint_coin(pen, coin, 0.8))
  }
}

// The arc that the cup swings along, which turns red where coins would spill.
pub fn quadrant(pen: Pen, spill_angle: F64) {
  pen.line(arc(-spill_angle, spill_angle), "#f8efd955", 2.0)
  for sign in [-1.0, 1.0] {
    danger = arc(sign * spill_angle, sign * (spill_angle + 12.0))
    pen.line(danger, inks.paper, 8.0)
    pen.line(danger, "#e0344f", 5.0)
  }
}

fn arc(from: F64, to: F64) -> List<(F64, F64)> {
  List.filled_by(21, i => {
    angle = (from + (to - from) * F64(i) / 20.0).to_radians()
    (162.0 * angle.sin(), 162.0 * angle.cos())
  })
}

pub fn ghost(pen: Pen, angle: F64, label: Str, color: Str) {
  pen.placed((0.0, 0.0), 1.0, -angle, () => {
    pen.oval((0.0, 0.0), 11.0, 11.0, color)
    pen.curve(hanger, color, 5.0)
    pen.figure("M-42 92C-42 128-24 140 0 140C24 140 42 128 42 92C36 76-36 76-42 92Z", color)
    pen.write(label, (0.0, 112.0), 40.0, inks.black)
  })
}
