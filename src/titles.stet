// How both plates say which survey they belong to.
import markup
import ./blotting { Level }
import ./geometry { Point }
import ./ink

pub data Title { numeral: Str, seed: Int, level: Level }

// What a viewer calls the file.
pub fn Title.of_file(self) -> Text {
  "Range of the Red Sock, survey {@seed}{@level_after(", ")}, plate {@numeral}"
}

// The line above the plate's heading. `at` is the middle of its baseline.
pub fn Title.survey_line(self, at: Point) -> Html {
  words = "Plate {@numeral} · Survey No. {@seed}{@level_after(" · ")}"
  ink.label(at, words, 13.0, :capitals, :middle)
}

// An easy plate doesn't name its level.
fn Title.level_after(self, separator: Str) -> Text {
  if @level is :easy { "" } else { "{separator}{@level.name}" }
}

expect Title { numeral: "I", seed: 7, level: :easy }.of_file()
  == "Range of the Red Sock, survey 7, plate I"

expect Title { numeral: "II", seed: -7, level: :hard }.of_file()
  == "Range of the Red Sock, survey -7, hard, plate II"
