// All that stands differently on A4. What has a real size takes more of the plate's units there, so
// its neighbors have to make room.
import ./geometry { Point, point }
import ./papers { Paper }

// `card_square` is the top left corner of a card's square of cloth, and `sock_tilt` is in degrees.
pub data Layout { card_square: Point, scale: ScaleLayout, sock_tilt: Int?, answer: AnswerLayout }

// Plate I's scale of shades, measured down from the shades' names. The prompt is the "No." in a
// box.
pub data ScaleLayout { square_top: F64, box_top: F64, box_height: F64, prompt_size: F64 }

// Where each part of plate II goes. Lettering is placed by its first baseline, and `heading`,
// `species` and `finding` by their middles.
pub data AnswerLayout {
  heading: [Point; 3],
  title_size: F64,
  list_size: F64,
  map: Point,
  itinerary: Point,
  grid: Grid,
  species: Point,
  description: Point,
  description_width: F64,
  description_size: F64,
  restorations: Point,
  sock: Point,
  ruler: Point,
  finding: Point,
}

// The itinerary's measurements. `cells` are measured from the start of a row's first baseline.
pub data Grid {
  width: F64,
  cells: [Point; 5],
  headings: F64,
  rule: F64,
  first_row: F64,
  row_height: F64,
  legend: Point,
}

pub table on(paper: Paper) -> Layout {
  :a3 => on_a3
  :a4 => on_a4
}

const on_a3 = Layout {
  card_square: point(186.0, 66.0),
  scale: ScaleLayout { square_top: 9.0, box_top: 55.0, box_height: 38.0, prompt_size: 9.0 },
  sock_tilt: none,
  answer: AnswerLayout {
    heading: [point(490.0, 64.0), point(490.0, 110.0), point(490.0, 139.0)],
    title_size: 36.0,
    list_size: 16.0,
    map: point(70.0, 168.0),
    itinerary: point(60.0, 815.0),
    grid: Grid {
      width: 860.0,
      cells: [
        point(46.0, 0.0),
        point(170.0, 0.0),
        point(452.0, 0.0),
        point(556.0, 0.0),
        point(650.0, 0.0),
      ],
      headings: 24.0,
      rule: 35.0,
      first_row: 62.0,
      row_height: 32.0,
      legend: point(430.0, 318.0),
    },
    species: point(1290.0, 92.0),
    description: point(970.0, 200.0),
    description_width: 270.0,
    description_size: 18.0,
    restorations: point(970.0, 420.0),
    sock: point(950.0, 160.0),
    ruler: point(1090.0, 1040.0),
    finding: point(1290.0, 1108.0),
  },
}

const on_a4 = Layout {
  // A centimetre takes more of a card, so the square reaches farther up and to the left.
  card_square: point(173.0, 54.0),
  // The squares leave less for the boxes below them, and A3's "No." would be too small to read.
  scale: ScaleLayout { square_top: 6.0, box_top: 66.0, box_height: 32.0, prompt_size: 12.0 },
  // Upright, the sock is taller than the sheet.
  sock_tilt: 12,
  // The sock takes twice as much of the sheet. The map moves up to clear its foot, and the
  // itinerary has two lines to a row to clear its toe.
  answer: AnswerLayout {
    heading: [point(370.0, 712.0), point(370.0, 744.0), point(370.0, 768.0)],
    title_size: 30.0,
    list_size: 15.0,
    map: point(54.0, 54.0),
    itinerary: point(46.0, 780.0),
    grid: Grid {
      width: 530.0,
      cells: [
        point(48.0, 0.0),
        point(48.0, 16.0),
        point(268.0, 0.0),
        point(268.0, 16.0),
        point(350.0, 0.0),
      ],
      headings: 18.0,
      rule: 40.0,
      first_row: 57.0,
      row_height: 37.0,
      legend: point(298.0, 362.0),
    },
    species: point(1078.0, 78.0),
    description: point(920.0, 142.0),
    description_width: 232.0,
    description_size: 17.0,
    restorations: point(920.0, 356.0),
    sock: point(773.0, -74.0),
    ruler: point(1066.0, 1110.0),
    finding: point(1380.0, 1060.0),
  },
}
