// The customers, in centimeters from their feet.
import ../rules/packets { Packet }
import ./inks
import ./pen { Pen }

const skins: List<Text> = ["#f6d3b8", "#e8b692", "#b9825c", "#f3c9ae"]
const hair: List<Text> = ["#5a3622", "#2e2320", "#a9622f", "#bdb5ac"]

pub fn looks_of(customer: Packet) -> Int { Int(customer) * 11 + 3 }

// `seed` chooses her looks, and `mood` runs from -1 for cross to 1 for pleased.
pub fn lady(pen: Pen, seed: Int, mood: F64) {
  dress = inks.pick(inks.cloths, seed)
  pen.oval((0.0, 0.0), 52.0, 12.0, "#0003")
  pen.figure("M-13-112C-36-90-34-40-48-2Q0 12 48-2C34-40 36-90 13-112Z", dress, outline: 1.5)
  pen.curve("M-8-100Q-18-50-22-16M8-100Q18-50 22-16M0-98V-13", "#0002", 2.0)
  pen.curve("M-42-16Q0-3 42-16", inks.paper, 4.0)
  pen.figure("M-12-110L-21-156Q0-166 21-156L12-110Z", inks.paper, outline: 1.5)
  pen.figure("M-18-158C-48-166-46-130-31-119L-4-108L-3-117L-21-128Z", dress, outline: 1.5)
  pen.figure("M18-158C48-166 46-130 31-119L4-108L3-117L21-128Z", dress, outline: 1.5)
  pen.oval((0.0, -112.0), 7.0, 5.0, "#fff", outline: 1.0)
  pen.oval((0.0, -154.0), 3.0, 4.0, inks.red)
  pen.placed((0.0, -178.0), 1.0, 0.0, () => head(pen, seed, mood))
}

pub fn cameo(pen: Pen, seed: Int, mood: F64) {
  pen.oval((0.0, 0.0), 42.0, 42.0, inks.brass, outline: 1.5)
  pen.oval((0.0, 0.0), 37.0, 37.0, inks.paper, outline: 1.0)
  pen.placed((0.0, 10.0), 1.1, 0.0, () => head(pen, seed, mood))
}

// Her face and hat, about the middle of her face.
fn head(pen: Pen, seed: Int, mood: F64) {
  pen.oval((0.0, -5.0), 21.0, 16.0, inks.pick(hair, seed + 1), outline: 1.0)
  pen.oval((0.0, 1.0), 14.0, 17.0, inks.pick(skins, seed + 2), outline: 1.0)
  for side in [-1.0, 1.0] {
    pen.oval((side * 8.5, 6.0), 3.6, 2.6, "rgb(214 70 80 / {0.45 - mood * 0.2})")
    pen.oval((side * 5.5, 0.0), 1.4, 1.8, inks.black)
    pen.line([(side * 2.5, -4.0 - mood * 1.4), (side * 9.0, -5.6 + mood * 0.7)], inks.black, 1.0)
  }

  pen.curve("M-4.5 10.5Q0 {10.5 + mood * 5.0} 4.5 10.5", inks.red, 1.5)
  pen.figure("M-17-16Q-18-35 0-35Q18-35 17-16Z", inks.pick(inks.cloths, seed + 3), outline: 1.0)
  pen.figure("M-36-11Q-6-28 36-19Q10-7-36-11Z", inks.pick(inks.cloths, seed + 3), outline: 1.0)
  for i in 0..3 {
    center = (F64(i) * 9.0 - 12.0, -23.0 - F64(i) * 1.5)
    pen.oval(center, 5.5, 5.0, inks.pick(inks.petals, seed + i), outline: 0.8)
  }
}
