// Small pictures for the map, each drawn around its own middle and about 60 units across.
import markup
import ./floor_plan { Cover }
import ./geometry { Point, point }
import ./ink { Extent, Label, shape, stroke }

const enamel = "#fffdf6"
const steel = "#c9cfcc"
const wood = "#d2ac74"
const straw = "#e6c985"
const leaf = "#8fa56c"
const slate = "#8ba3ad"
const gloom = "#4a4039"

// Path data for a circle.
fn disc(x: Int, y: Int, radius: Int) -> Text {
  "M{x - radius} {y}a{radius} {radius} 0 1 0 {2 * radius} 0a{radius} {radius} 0 1 0 {-2 * radius} 0"
}

// A shadow of hatching on the floor at this height.
fn footing(y: Int) -> Html { stroke("M-27 {y}h56M-20 {y + 2}h44M-10 {y + 4}h26", 0.45) }

// The extent is measured by hand, and fits any digit. It steers the arrows, so changing it would
// redraw plates.
fn machine_number(at: Point, number: Int) -> Label {
  extent = Extent { width: 8.0, rise: 11.5, drop: 1.5 }
  Label { at, words: "{number}", size: 15.0, face: :bold, anchor: :middle, extent }
}

pub fn washer_number(number: Int) -> Label { machine_number(point(0.0, 8.0), number) }

pub fn dryer_number(number: Int) -> Label { machine_number(point(0.0, 1.0), number) }

// `glass` is the color that shows in the porthole, and `lettering` that of the number on it.
pub fn washer(number: Int, glass: Str, lettering: Str = ink.black) -> Html {
  Html.join([
    shape("M-19-24l4-6h31l3 6z", steel),
    shape("M-19-24h38v48h-38zM-16 24v3h5v-3M11 24v3h5v-3", enamel),
    stroke("M-19-15h38M-15-19.5h10{disc(12, -20, 2)}{disc(5, -20, 2)}M13 21h3", 0.7),
    shape(disc(0, 3, 15), steel),
    shape(disc(0, 3, 11), glass, 0.7),
    washer_number(number).draw(lettering),
  ])
}

pub fn dryer(number: Int) -> Html {
  Html.join([
    stroke("M-9-32q-4-4 0-8t0-8M0-32q-4-4 0-8t0-8M9-32q-4-4 0-8t0-8", 0.6),
    shape("M-20-23l4-5h33l3 5z", steel),
    shape("M-20-23h40v52h-40z", "#f6e7b4"),
    shape("M-15-12q0-6 6-6h18q6 0 6 6v17q0 6-6 6h-18q-6 0-6-6z", steel),
    shape(disc(0, -4, 11), enamel, 0.7),
    stroke("M-20 16h40M-14 20h28M-14 23h28M-14 26h28", 0.6),
    dryer_number(number).draw(),
  ])
}

pub fn duck() -> Html {
  Html.join([
    stroke("M-17 7h34M-10 10h22", 0.45),
    shape("M-8-8l-6 2l6 2z", wood, 0.7),
    shape("M-7-2q-6 8 3 8h9q7-1 8-11q-5 4-12 2c5-10-12-12-8 1z", "#f3d970", 0.8),
    stroke("M-5-7h0.1M0 1q4 3 8-1", 0.9),
  ])
}

pub fn basket() -> Html {
  Html.join([
    footing(20),
    shape("M-20-9q0-10 10-8q6-8 14-2q12-4 15 10z", enamel, 0.8),
    shape("M-26-7h52l-6 26h-40z", straw),
    stroke("M-24-1h48M-23 4h46M-22 9h44M-21 14h42", 0.45),
    stroke("M-19-7l4 26M-11-7l2 26M-4-7l1 26M4-7l-1 26M11-7l-2 26M19-7l-4 26", 0.7),
    shape("M-27-10h54a2 2 0 0 1 0 5h-54a2 2 0 0 1 0-5z", wood),
    stroke("M-26-10c-4-9 5-11 6-2M26-10c4-9-5-11-6-2", 1.2),
  ])
}

pub fn folding_table() -> Html {
  Html.join([
    footing(21),
    shape("M-20 0v14h3v-14M17 0v14h3v-14", wood, 0.7),
    shape("M-27 2v18h4v-18M23 2v18h4v-18", wood),
    shape("M-30-1l8-12h44l8 12v4h-60z", wood),
    stroke("M-30-1h60M-22-5h16M-17-9h10", 0.55),
    shape(
      "M0-6h17a2 2 0 0 0 0-5a2 2 0 0 0 0-5a2 2 0 0 0 0-5h-17q-2 2 0 5q-2 2 0 5q-2 2 0 5z",
      enamel,
      0.8,
    ),
    stroke("M0-11h17M0-16h17", 0.5),
  ])
}

// The word that's painted on a hiding place, if it has one.
pub fn sign(kind: Cover) -> Label? {
  (at, words, size) = match kind {
    :soap_machine => (point(6.0, -8.5), "SOAP", 9.5)
    :change_machine => (point(0.0, -11.0), "20", 11.0)
    :lost_property => (point(0.0, 16.5), "LOST", 10.0)
    else => return none
  }

  Label { at, words, size, face: :bold, anchor: :middle }
}

pub fn cover(kind: Cover) -> Html {
  parts: List<Html> = match kind {
    :soap_machine => [
      shape("M-28-32h46v6l-32 2v52l-14-8z", gloom),
      shape("M-12-22l-7-5v50l7 5zM-12-22l-7-5h36l7 5z", steel),
      shape("M-12-22h36v50h-36z", "#bcd6d4"),
      shape("M-9-18h30v12h-30zM-8-1h7v10h-7zM2-1h7v10h-7zM12-1h7v10h-7z", enamel, 0.7),
      shape("M-5 16h22v6h-22z", gloom),
      stroke(disc(27, -28, 3) + disc(29, -19, 2), 0.6),
    ]
    :change_machine => [
      shape("M-15 18h30v9h-30z", gloom),
      shape("M-18-22q0-8 8-8h20q8 0 8 8v42h-36zM-18 20v8h4v-8M14 20v8h4v-8", slate),
      shape(disc(0, -15, 9) + "M-8 7h16v4q-8 8-16 0z", straw, 0.8),
      stroke("M-8 0h16", 2.0),
      shape("M21 26a4 2 0 1 0 8 0a4 2 0 1 0-8 0", straw, 0.6),
    ]
    :rubber_plant => [
      stroke("M0 10q-3-14 1-26", 1.6),
      shape(
        "M0-14q-9-10 2-18q7 10-2 18zM-1-8q-16 2-22-15q18-3 22 15zM0-8q6-18 23-15q-4 17-23 15z",
        leaf,
      ),
      shape("M-1 4q-14 8-26-5q14-11 26 5zM0 3q14-14 27-2q-14 11-27 2z", leaf),
      stroke("M-1-8l-17-12M0-8l18-12M-1 4l-21-4M0 3l22-2M0-14l2-13", 0.5),
      shape("M-11 14h22l-3 14h-16zM-13 9h26v5h-26z", "#c79a6b"),
    ]
    :bench => [
      shape("M-23 13h46v13h-46z", gloom, 0.0),
      shape("M-24-14h3v24h-3zM21-14h3v24h-3zM-26 12h4v16h-4zM22 12h4v16h-4z", wood),
      shape("M-28-16h56v6h-56zM-28-7h56v6h-56zM-26 4h52l4 6v4h-60v-4z", wood),
      stroke("M-30 10h60M-20-13h16M4-4h18", 0.5),
    ]
    :lost_property => [
      shape("M-18-2q-4-16 6-16t8 16z", slate),
      shape("M2-2l3-22l10 1l-1 13l8 4l-2 6z", leaf),
      shape("M-22-3h44v31h-44zM-22-3l-8-8l6-2l6 10zM22-3l8 10l-4 3l-4-6z", "#d9bd8d"),
      shape("M-16 6h32v14h-32z", enamel, 0.6),
    ]
    :mop_bucket => [
      shape("M1 2l19-34l3 2l-19 34z", wood),
      shape("M-18 3h34l-4 25h-26z", steel),
      shape("M-18 3a17 4 0 1 0 34 0a17 4 0 1 0-34 0", slate),
      shape("M-2-3l9 4q10 3 11 17q-5 2-6-3q-3 4-5-1q-4 2-5-3q-6 0-4-14z", enamel, 0.8),
      stroke("M3 3q3 5 4 11M6 3q5 5 6 12M-16 20h28M-18 4q-8 14 8 12", 0.6),
    ]
    :radiator => [
      shape("M-25-10h50v32h-50z", gloom),
      shape(
        [-25, -16, -7, 2, 11, 20]
          .map(x => "M{x - 1}-12a3.5 4 0 0 1 7 0v35a3.5 4 0 0 1-7 0z")
          .join(""),
        enamel,
      ),
      stroke("M-26 18h-4v10M-12-20q-3-3 0-6t0-6M0-20q-3-3 0-6t0-6M12-20q-3-3 0-6t0-6", 0.7),
    ]
    :magazines => [
      shape("M-24 22h46v6h-46zM-21 10h46v6h-46z", slate),
      shape("M-27 16h46v6h-46zM-23 4h44v6h-44z", enamel),
      shape("M-14-26l30 3l-3 29l-30-3z", straw),
      shape("M-8-13l17 2l-1 13l-17-2z", leaf, 0.6),
      stroke("M-9-20l20 2", 2.2),
      stroke("M-22 19h36M-18 7h32", 0.45),
    ]
    :cat => [
      shape("M-18 24c-10-14 2-32 20-30s30 16 23 30z", "#b5aca0"),
      stroke("M0-6q3 5 1 10M8-4q3 5 0 10M15 0q2 5-1 9M21 6q0 4-3 7", 1.3),
      shape("M-26 10l-1-13l9 6q4-1 8 0l8-6v13c2 16-26 16-24 0z", "#b5aca0"),
      shape("M25 20c4 11-22 9-34 8c-5-1-4-6 1-6c10 1 26 2 33-2z", "#b5aca0"),
      stroke(
        "M-22 11q2.5 3 5 0M-11 11q2.5 3 5 0M-15 16h2l-1 2zM-22 17l-8-1M-22 19l-7 2M-6 17l8-1",
        0.7,
      ),
      stroke("M-16-14h5l-5 5h5M-7-25h7l-7 7h7", 0.7),
    ]
    :umbrellas => [
      stroke("M-9-14l-3-11c-2-7-10-5-8 1M7-16l2-10c2-7 10-5 8 1", 1.6),
      shape("M-8 4l-7-18l6 2l4-4l5 20z", gloom),
      shape("M0 4l2-21l5 3l6-1l-5 19z", leaf),
      shape("M-13 0h26v28h-26z", slate),
      stroke("M-13 4h26M-13 24h26M0 8l6 6l-6 6l-6-6z", 0.7),
    ]
  }

  Html.join([footing(28), Html.join(parts), sign(kind)?.draw() else Html.join([])])
}
