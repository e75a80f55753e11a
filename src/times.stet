// The measurements of Times, which the plates are laid out for. An SVG can't measure its own text.

// A letter's width in roman, italic and bold, in thousandths of an em. The last row is exact for
// the digits, g and o.
pub table widths(letter: Char) -> (Int, Int, Int) {
  ' ' or '.' or ',' or '·'        => (250, 250, 250)
  'i' or 'l'                      => (278, 278, 278)
  'j' or 't'                      => (278, 278, 333)
  ';' or ':'                      => (278, 333, 333)
  '²'                             => (300, 300, 300)
  'f'                             => (333, 278, 333)
  '-' or '(' or ')' or '’' or '!' => (333, 333, 333)
  'I'                             => (333, 333, 389)
  'r'                             => (333, 389, 444)
  's'                             => (389, 389, 389)
  'J'                             => (389, 444, 500)
  'z'                             => (444, 389, 444)
  'c' or 'e'                      => (444, 444, 444)
  'a'                             => (444, 500, 500)
  'v' or 'x' or 'y'               => (500, 444, 500)
  'k'                             => (500, 444, 556)
  'b' or 'd' or 'h' or 'n' or 'p' or 'q' or 'u' => (500, 500, 556)
  'S'                             => (556, 500, 556)
  'F' or 'P'                      => (556, 611, 611)
  'L' or 'T' or 'Z'               => (611, 556, 667)
  'E'                             => (611, 611, 667)
  'B'                             => (667, 611, 667)
  'R'                             => (667, 611, 722)
  'C'                             => (667, 667, 722)
  'Y'                             => (722, 556, 722)
  'A' or 'V' or 'X'               => (722, 611, 722)
  'w' or 'N'                      => (722, 667, 722)
  'K'                             => (722, 667, 778)
  'D' or 'U'                      => (722, 722, 722)
  'G' or 'H' or 'O' or 'Q'        => (722, 722, 778)
  'm'                             => (778, 722, 833)
  '&'                             => (778, 778, 833)
  'M'                             => (889, 833, 944)
  'W'                             => (944, 833, 1000)
  else                            => (500, 500, 500)
}
