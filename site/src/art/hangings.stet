// What hangs in the cup's way, in centimeters from the wire. `stir` is how far it has been knocked
// aside, from -1 to 1.
import ../rules/course { Hanging, Side }
import ./inks
import ./pen { Pen }

pub fn paint(pen: Pen, kind: Hanging, stir: F64) {
  match kind {
    :muslin => muslin(pen, stir)
    :sleeve => sleeve(pen, stir)
    :bell(side) => bell(pen, side, stir)
  }
}

// The cords that it hangs from the ceiling by.
pub fn cords(pen: Pen, kind: Hanging) {
  match kind {
    :muslin => pen.curve("M-85-30V-600M85-30V-600", "#33231f66", 1.5)
    :sleeve => pen.curve("M0-70V-600", "#33231f66", 1.5)
    :bell(_) => return
  }
}

fn muslin(pen: Pen, stir: F64) {
  for sign in [-1.0, 1.0] {
    (inner, outer) = (sign * stir.abs() * 75.0, sign * (92.0 + stir.abs() * 30.0))
    middle = (inner + outer) / 2.0
    hem = "Q{(inner + middle) / 2.0} 180 {middle} 165T{outer} 165"
    pen.figure(
      "M0-30Q0 60 {inner} 165{hem}Q{sign * 80.0} 60 {sign * 85.0}-30Z",
      "#fffdf5b0",
      outline: 1.0,
    )
    pen.curve(
      "M{sign * 28.0}-28Q{sign * 22.0} 60 {(inner + middle) / 2.0} 168M{sign * 58.0}-28Q{sign * 56.0} 60 {(outer + middle) / 2.0} 155",
      "#ffffffa0",
      6.0,
    )
  }

  pen.curve("M-98-30H98", inks.mahogany, 8.0)
}

// A leg-of-mutton sleeve, on a hanger of its own.
fn sleeve(pen: Pen, stir: F64) {
  pen.placed((0.0, -60.0), 1.0, stir * 28.0, () => {
    pen.figure(
      "M-22 196L-34 226Q-24 236-16 228Q-7 239 2 229Q12 237 22 224L12 196Z",
      inks.paper,
      outline: 2.0,
    )
    pen.figure(
      "M0 6C-50-8-88 26-74 72C-66 98-36 108-28 128L-23 200H13L26 128C36 108 68 98 75 70C86 24 50-8 0 6Z",
      "#b8325a",
      outline: 2.5,
    )
    pen.curve("M-10 12Q-62 40-22 108M10 12Q62 40 20 108M0 14Q-8 60-2 106", "#7d1d3c", 3.5)
    pen.curve("M-40 18Q-70 36-62 68", "#ec86a4", 5.0)
    pen.curve("M-28 126Q0 134 26 126", inks.brass, 7.0)
    for down in [152.0, 168.0, 184.0] { pen.oval((2.0, down), 4.0, 4.0, inks.paper) }
    pen.curve("M-38 8L0-10L38 8", inks.brass, 6.0)
  })
}

fn bell(pen: Pen, side: Side, stir: F64) {
  pen.curve("M0 0Q{side.sign * 95.0}-30 {side.sign * 95.0} 45", inks.brass, 4.0)
  pen.placed((side.sign * 95.0, 45.0), 1.0, stir * -50.0 * side.sign, () => {
    pen.oval((0.0, 32.0), 50.0, 50.0, "#ffe9a330")
    bell_body(pen)
  })
}

fn bell_body(pen: Pen) {
  pen.oval((0.0, 58.0), 7.0, 7.0, inks.mahogany, outline: 2.0)
  pen.figure("M0 0C-24 0-16 36-32 54H32C16 36 24 0 0 0Z", "#f7c544", outline: 2.5)
  pen.curve("M-7 10Q-12 24-15 42", "#fff8", 4.0)
  pen.figure("M0 0L-18-10V8ZM0 0L18-10V8Z", inks.red, outline: 1.5)
}

// A hanging as it's marked on a packet, about 22 units across.
pub fn emblem(pen: Pen, kind: Hanging) {
  pen.oval((0.0, 0.0), 11.0, 11.0, if kind == :sleeve { "#fff" } else { "#2c5558" }, outline: 1.2)
  match kind {
    :muslin => pen.placed((0.0, -5.0), 0.07, 0.0, () => muslin(pen, 0.3))
    :sleeve => pen.placed((1.5, -4.0), 0.085, 20.0, () => sleeve(pen, 0.0))
    :bell(_) => pen.placed((0.0, -6.5), 0.23, 0.0, () => bell_body(pen))
  }
}
