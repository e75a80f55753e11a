// The pinks that the sock leaves, one for each wash, from the first wash to the last.
import ./ink

// `specks` is the number of dots of stipple in a square centimetre.
pub table Shade  | title: Str       | red: u8 | green: u8 | blue: u8 | specks: Size {
  shocking_rose  | "Shocking rose"  | 232     | 40        | 122      | 45
  raspberry      | "Raspberry"      | 238     | 72        | 138      | 33
  flamingo       | "Flamingo"       | 243     | 102       | 155      | 24
  boiled_ham     | "Boiled ham"     | 247     | 130       | 173      | 17
  prawn          | "Prawn"          | 250     | 156       | 190      | 12
  blancmange     | "Blancmange"     | 252     | 182       | 206      | 8
  sugar_mouse    | "Sugar mouse"    | 253     | 206       | 221      | 5
  faintest_blush | "Faintest blush" | 254     | 230       | 236      | 2
}

// How light a shade is in gray, from 0 to 255,000, by the weights of ITU-R BT.601.
spec fn gray(shade: Shade) -> Int {
  299 * Int(shade.red) + 587 * Int(shade.green) + 114 * Int(shade.blue)
}

// A later wash is at least 15 levels of 255 lighter in gray, and has at least a quarter fewer
// specks.
claim every earlier: Shade, later: Shade {
  if Int(earlier) < Int(later) {
    gray(later) >= gray(earlier) + 15_000 and 4 * later.specks <= 3 * earlier.specks
  }
}

// No wash passes for white, in color or in gray.
claim every shade: Shade { Int(shade.red) >= Int(shade.green) + 20 and shade.specks > 0 }

pub fn Shade.color(self) -> Text { "#{@red.hex(2)}{@green.hex(2)}{@blue.hex(2)}" }

// The color for a number that's printed on this shade. Black is lost on the darkest, in gray.
pub fn Shade.lettering(self) -> Text {
  if self is :shocking_rose | :raspberry { "#ffffff" } else { ink.black }
}

expect Shade.shocking_rose.color() == "#e8287a"
expect Shade.faintest_blush.color() == "#fee6ec"
