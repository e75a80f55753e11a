// Pen drawings of the laundry, each in a square 160 units wide.
import markup
import ./ink
import ./papers { Paper }
import ./shades { Shade }
import ./specimens { Garment }
import ./stipple

// Each field is SVG path data. Only the outline is dyed, and creases are drawn finer than seams.
data Drawing { outline: Text, seams: Text, creases: Text }

pub fn draw(garment: Garment, shade: Shade, paper: Paper) -> Html {
  Drawing { outline, seams, creases } = drawing_of(garment)
  shadow: Html = "<path d='{outline}' transform='translate(3 3)' fill='#ddd4bf' stroke='none'/>"
  Html.join([
    shadow,
    stipple.dyed(outline, shade, paper),
    ink.stroke(seams, 1.0),
    ink.stroke(creases, 0.55),
  ])
}

fn buttons(x: Int, heights: [Int]) -> Text {
  heights.map(y => "M{x - 2} {y}a2 2 0 1 0 4 0a2 2 0 1 0-4 0").join("")
}

// A row of upright ribs, as on a cuff or a waistband.
fn ribs(left: Int, right: Int, top: Int, length: Int) -> Text {
  var path = ""
  for x in left..=right by 4 { path.add("M{x} {top}v{length}") }
  path
}

fn drawing_of(garment: Garment) -> Drawing {
  match garment {
    :shirt => Drawing {
      outline: "M66 10Q80 15 94 10L98 19L120 27Q128 32 131 44L150 108L152 122L137 126L133 113L117 64"
        + "Q115 100 119 140Q104 157 80 149Q56 157 41 140Q45 100 43 64L27 113L23 126L8 122L10 108"
        + "L29 44Q32 32 40 27L62 19Z",
      seams: "M66 10L80 31L94 10M62 19L67 41L80 31L93 41L98 19M76 35V150M84 35V150M10 108L27 113"
        + "M150 108L133 113M92 56h17v17l-8.5 5l-8.5-5z"
        + buttons(80, [48, 70, 92, 114, 136]),
      creases: "M40 27Q47 44 43 64M120 27Q113 44 117 64M52 84q4 24-1 50M108 94q-4 20 1 40M24 78l9 4"
        + "M21 86l8 2M136 78l-9 4M92 61h17",
    }
    :t_shirt => Drawing {
      outline: "M60 16Q80 24 100 16L126 25Q144 42 155 62L131 78L119 62Q117 104 122 146Q80 153 38 146"
        + "Q43 104 41 62L29 78L5 62Q16 42 34 25Z",
      seams: "M60 16Q62 36 80 36Q98 36 100 16M55 18Q58 42 80 42Q102 42 105 18M9 56L33 72M151 56L127 72",
      creases: "M34 25Q43 42 41 62M126 25Q117 42 119 62M39 139Q80 146 121 139M48 74q8 20 4 46"
        + "M112 84q-9 18-5 42M70 124q12 6 26 2",
    }
    :vest => Drawing {
      outline: "M50 8L63 6Q66 40 80 40Q94 40 97 6L110 8Q108 52 124 62Q118 106 123 150Q80 158 37 150"
        + "Q42 106 36 62Q52 52 50 8Z",
      seams: "M59 7Q62 46 80 46Q98 46 101 7M54 8Q57 56 37 68M106 8Q103 56 123 68M38 143Q80 151 122 143",
      creases: "M50 66q3 40-1 78M60 54q2 46-1 92M70 46v101M80 47v100M90 46v101M100 54q-2 46 1 92"
        + "M110 66q-3 40 1 78",
    }
    :briefs => Drawing {
      outline: "M14 34Q80 42 146 34L148 50Q153 66 153 80Q108 86 98 132Q80 138 62 132Q52 86 7 80"
        + "Q7 66 12 50Z",
      seams: "M12 50Q80 58 148 50M7 73Q58 79 68 134M153 73Q102 79 92 134M77 54V78Q74 94 61 105"
        + "M83 54V78Q86 94 99 105M80 86Q76 99 63 111M80 86Q84 99 97 111",
      creases: ribs(18, 142, 40, 10) + "M28 58q10 8 22 10M132 58q-10 8-22 10M72 122q8 4 16 0",
    }
    :long_johns => Drawing {
      outline: "M48 5Q80 9 112 5L113 17Q123 50 120 78Q128 94 121 108L118 140V155H100V140Q94 116 94 100"
        + "Q88 80 80 60Q72 80 66 100Q66 116 60 140V155H42V140L39 108Q32 94 40 78Q37 50 47 17Z",
      seams: "M47 17Q80 21 113 17M42 140H60M100 140H118M80 19V60M88 19V46L80 52M100 86h16v18h-16z"
        + buttons(84, [27, 39]),
      creases: ribs(45, 57, 141, 13)
        + ribs(103, 115, 141, 13)
        + ribs(52, 108, 9, 8)
        + "M43 90q8 6 17 2M43 99q8 5 15 2M60 44q6 10 14 14M100 44q-6 10-14 14",
    }
    :pillowcase => Drawing {
      outline: "M6 32Q44 40 80 37Q118 39 154 30Q148 58 150 80Q148 104 155 130Q116 122 80 125"
        + "Q42 122 5 129Q12 104 10 80Q12 56 6 32Z",
      seams: "M20 47Q80 52 140 46Q136 80 140 114Q80 110 20 114Q24 80 20 47ZM122 49Q119 80 122 112",
      creases: "M6 32L20 47l14 12M154 30L140 46M155 130L140 114M5 129L20 114l16-11M52 72q18 10 42 2"
        + "M60 86q14 5 26 1M126 49Q123 80 126 112",
    }
    :handkerchief => Drawing {
      outline: "M72 24Q62 14 64 4Q76 6 80 16Q86 5 97 7Q96 18 88 24Q94 31 88 37Q116 72 153 90"
        + "Q112 116 82 156Q50 118 7 94Q46 72 72 37Q66 31 72 24Z",
      seams: "M72 24Q80 20 88 24M72 37Q80 41 88 37M76 23Q84 29 81 39M18 88Q56 110 82 143Q108 108 142 84"
        + "M76 126V112L82 121L88 112V126",
      creases: "M75 42Q66 66 48 88M80 43Q80 70 74 96M85 42Q94 68 112 86M23 85Q58 106 82 137Q106 104 137 81",
    }
    :apron => Drawing {
      outline: "M58 36H102Q102 68 124 74Q128 114 130 150Q80 160 30 150Q32 114 36 74Q58 68 58 36Z",
      seams: "M60 36Q58 4 80 4Q102 4 100 36M65 36Q63 9 80 9Q97 9 95 36M58 43H102M56 100h48v18q0 12-12 12"
        + "h-24q-12 0-12-12zM80 100v30M36 75C10 66 4 90 16 102S18 126 6 134M36 79C16 72 9 88 20 101"
        + "S22 128 8 137M124 75C146 62 160 80 148 98S146 120 155 126M124 79C142 68 154 80 144 97"
        + "S142 122 153 129",
      creases: "M31 144Q80 154 129 144M56 105h48M46 86q-2 28-3 52M114 86q2 28 3 52M68 56q2 16-2 30",
    }
    :nightdress => Drawing {
      outline: "M66 6Q80 14 94 6L110 11Q128 18 132 40L116 47L106 38Q112 90 130 136L135 149"
        + "q-7 8-14 2q-7 9-14 2q-7 8-14 1q-6 7-13 0q-7 7-13 0q-7 7-14-1q-7 7-14-2q-7 6-14-2"
        + "L30 136Q48 90 54 38L44 47L28 40Q32 18 50 11Z",
      seams: "M66 6Q68 24 80 24Q92 24 94 6M54 42Q80 50 106 42M30 136Q80 148 130 136M30 34L48 43"
        + "M130 34L112 43M80 46l-10-6v12zl10-6v12zl-5 17M80 46l6 16",
      creases: "M62 50Q58 96 46 138M72 64Q70 104 66 140M89 64Q90 104 94 140M98 50Q102 96 114 138"
        + "M42 140l-3 10M55 142l-2 10M68 143l-1 10M80 143v10M92 143l1 10M105 142l2 10M118 140l3 10",
    }
    :romper => Drawing {
      outline: "M64 12Q80 20 96 12L114 18L150 48L138 63L112 46Q120 82 117 110L114 136Q132 140 130 150"
        + "Q116 156 96 151Q92 126 80 106Q68 126 64 151Q44 156 30 150Q28 140 46 136L43 110Q40 82 48 46"
        + "L22 63L10 48L46 18Z",
      seams: "M64 12Q58 34 74 32L80 23L86 32Q102 34 96 12M64 12L80 23L96 12M80 23V106M15 44L27 60"
        + "M145 44L133 60M46 136q10 4 20 2M114 136q-10 4-20 2"
        + buttons(85, [42, 58, 74, 90]),
      creases: "M46 18Q51 32 48 46M114 18Q109 32 112 46M50 104q8 6 18 4M110 104q-8 6-18 4M56 60q-3 14-1 26",
    }
    :chefs_hat => Drawing {
      outline: "M44 86C10 88 4 42 38 36C40 12 66 8 76 18C92 0 124 12 124 34C158 38 152 88 116 86"
        + "L114 144Q80 154 46 144Z",
      seams: "M45 116Q80 126 115 116M44 86q6 0 10-3M116 86q-6 0-10-3M38 36q0 8 4 14M76 18q-5 6-6 15"
        + "M124 34q0 8-5 15",
      creases: "M58 118Q58 84 50 60M72 120Q73 84 70 52M88 120Q87 84 92 50M102 118Q102 84 110 62"
        + "M46 138Q80 148 114 138",
    }
    :jumper => Drawing {
      outline: "M62 12Q80 18 98 12L122 21Q134 28 138 50L152 116L150 132H134L132 118L118 66L120 132"
        + "L117 147H43L40 132L42 66L28 118L26 132H10L8 116L22 50Q26 28 38 21Z",
      seams: "M62 12L80 46L98 12M57 14L80 56L103 14M53 16L80 63L107 16M40 132H120M8 116L28 118"
        + "M152 116L132 118M41 126H119",
      creases: ribs(46, 114, 133, 13)
        + ribs(12, 24, 119, 12)
        + ribs(136, 148, 119, 12)
        + "M56 54"
        + "c10 8-10 10 0 18".repeat(4)
        + "M56 54"
        + "c-10 8 10 10 0 18".repeat(4)
        + "M104 54"
        + "c10 8-10 10 0 18".repeat(4)
        + "M104 54"
        + "c-10 8 10 10 0 18".repeat(4)
        + "M38 21Q45 42 42 66M122 21Q115 42 118 66",
    }
    :glove => Drawing {
      outline: "M56 122Q38 104 22 76C18 64 30 60 36 68L51 86L46 26C46 14 61 13 63 25L70 66L71 13"
        + "C72 1 88 1 88 13L89 66L97 21C100 10 114 13 113 24L107 72L121 44C126 35 138 40 134 51"
        + "Q118 88 108 122L114 152Q82 160 50 152Z",
      seams: "M56 122Q82 128 108 122M55 128Q82 134 109 128M68 80L72 110M83 78V111M98 81L94 110"
        + buttons(100, [142]),
      creases: "M51 86q6 10 8 22M50 46h12M74 38h12M97 44l11 2M118 60l9 4M92 131v24",
    }
    :bloomers => Drawing {
      outline: "M50 14Q80 19 110 14L111 26C142 44 156 100 134 124L142 141q-7 8-12 2q-6 9-12 2q-6 8-12 0"
        + "q-7 5-12-3L97 126Q84 112 80 84Q76 112 63 126L66 142q-5 8-12 3q-6 8-12 0q-6 7-12-2q-5 6-12-2"
        + "L26 124C4 100 18 44 49 26Z",
      seams: "M49 26Q80 31 111 26M26 124Q44 132 63 126M134 124Q116 132 97 126M80 29V84"
        + "M80 23l-10-5v11zl10-5v11zl-6 18M80 23l7 17",
      creases: "M56 30Q42 44 36 66M66 31Q60 46 58 62M104 30Q118 44 124 66M94 31Q100 46 102 62"
        + "M34 124q-6-12-6-26M45 126v-22M56 124q6-10 7-22M126 124q6-12 6-26M115 126v-22"
        + "M104 124q-6-10-7-22M33 129l-3 13M43 130l-1 14M53 130l1 14M127 129l3 13M117 130l1 14M107 130l-1 14",
    }
  }
}

test "every garment is dyed in its shade, and stippled to match" {
  shade = each(Shade.all)
  drawn = draw(each(Garment.all), shade, each(Paper.all)).into_text()
  expect drawn.contains("fill='{shade.color()}'") and drawn.count("<circle") == shade.specks
}
