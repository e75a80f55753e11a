// The laundry that the naturalist collected, one piece from each load, with its name and a remark.
// Nothing here but the shade may depend on when a load was washed.
import random { Rng }
import ./clues { Load, Migration }
import ./shades { Shade }

// `ending` makes an epithet agree with the genus.
pub table Garment | title: Str       | genus: Str      | ending: Str {
  shirt           | "best shirt"     | "Camisia"       | "a"
  t_shirt         | "T-shirt"        | "Tunicula"      | "a"
  vest            | "vest"           | "Subucula"      | "a"
  briefs          | "underpants"     | "Subligaculum"  | "um"
  long_johns      | "long johns"     | "Longijohannes" | "us"
  pillowcase      | "pillowcase"     | "Pulvinarium"   | "um"
  handkerchief    | "handkerchief"   | "Sternutator"   | "us"
  apron           | "apron"          | "Praecinctus"   | "us"
  nightdress      | "nightdress"     | "Noctivesta"    | "a"
  romper          | "romper"         | "Infantulus"    | "us"
  chefs_hat       | "chef’s hat"     | "Coquipileus"   | "us"
  jumper          | "cricket jumper" | "Cricketarius"  | "us"
  glove           | "glove"          | "Digitabulum"   | "um"
  bloomers        | "bloomers"       | "Ineffabilia"   | "a"
}

pub fn remarks_on(garment: Garment) -> List<Text> {
  match garment {
    :shirt => [
      "Was to have attended an interview on Monday. Will now be remembered there.",
      "Displays at weddings and funerals. It is no longer suited to one of these.",
      "Sheds a button each spring, always the same one.",
    ]
    :t_shirt => [
      "Abundant, and of no interest to science until this week.",
      "Said by its keeper to have always been this colour. It has not.",
      "Grows shorter and wider with age, as does its host.",
    ]
    :vest => [
      "A retiring species, which breaks cover only in a heatwave.",
      "Winters close to the body, and is not tempted out before May.",
      "Long thought extinct. It had merely been tucked in.",
    ]
    :briefs => [
      "The keeper denied all knowledge of the specimen, then asked for it back.",
      "An elderly individual. The elastic no longer answers when called.",
      "Lives in colonies of seven. This one is believed to be Thursday.",
    ]
    :long_johns => [
      "A wader. The knees keep their shape long after the host has gone.",
      "Arrives with the first frost and is not seen to leave.",
      "Mates for life, usually with a duvet cover, from the inside.",
    ]
    :pillowcase => [
      "Nocturnal. Both sides were examined, and neither was the cool one.",
      "One of a pair. The other stayed at home and is being insufferable.",
      "Swallows smaller laundry whole, and digests it in a corner.",
    ]
    :handkerchief => [
      "The call is a loud honk, repeated throughout February.",
      "Knotted at one corner, as a reminder to check for socks.",
      "Formerly used for surrender. Its meaning is now less clear.",
    ]
    :apron => [
      "Seizes other species by the strings and will not be reasoned with.",
      "Survived eleven years of beetroot, only for this.",
      "A marsupial. The pouch held a peg and half a biscuit.",
    ]
    :nightdress => [
      "Often reported as a ghost. Sightings are expected to be more cheerful.",
      "Ventures as far as the bins at dawn, if it believes itself unobserved.",
      "Migrates upward in the night, and roosts about the neck.",
    ]
    :romper => [
      "A juvenile. The poppers outnumber their sockets by one.",
      "Was bought in white, expressly to keep the relatives guessing.",
      "Visits these waters four times a day. It has seen worse.",
    ]
    :chefs_hat => [
      "The crest is raised to alarm waiters. It no longer does.",
      "Has been passed off to the kitchen as a reduction.",
      "Rises well in a moderate dryer. Sinks if the door is opened.",
    ]
    :jumper => [
      "Stands in fields all summer, for reasons not yet understood.",
      "Retired hurt. The committee is to meet on Friday.",
      "Moults on to the nearest umpire in warm weather.",
    ]
    :glove => [
      "Caught red-handed, or as near as makes no difference.",
      "Found alone, pointing at nothing. Declined to assist further.",
      "Once the property of a mime, who is said to be speechless.",
    ]
    :bloomers => [
      "The author averted his eyes, and the drawing is from memory.",
      "A late bloomer. In a high wind it can lift a small aunt.",
      "Not described in earlier editions, on the advice of the bishop.",
    ]
  }
}

// Stems of epithets. None may hint at a color, which would be a false clue.
const epithets: List<Text> = [
  "indignat", "mortificat", "desolat", "perplex", "infortunat", "contract", "lacrimos", "rugos",
  "incaut", "dominic", "humid", "irreparat", "stupefact", "querul", "pristin", "moros", "attonit",
  "resignat", "inconsolat", "decept",
]

const owners: List<Text> = [
  "Mrs Okafor", "Mr Pargeter", "Dr Banerjee", "Miss Thrupp", "Canon Ferris", "Mr Kowalczyk",
  "Ms Nakamura", "Major Blount", "Mrs Haddad", "Mr Oduya", "Prof. Lindqvist", "Nurse Delaney",
  "Mr Papadakis", "Ms Villanueva", "Old Mr Finch", "Mrs Abernethy", "Cllr Mudge", "Miss Adeyemi",
  "Mr Tran", "Mrs Szabo", "Captain Rees", "Ms Quill",
]

pub data Specimen {
  number: Int,
  garment: Garment,
  latin_name: Text,
  owner: Text,
  remark: Text,
  shade: Shade,
  load: Load,
}

pub fn Specimen.title(self) -> Text { "No. {@number}" }

pub fn Specimen.common_name(self) -> Text { "{@owner}’s {@garment.title}" }

spec fn has_each_shade_once(specimens: [Specimen]) -> Bool {
  specimens.size == Shade.all.size and specimens.all_distinct(specimen => specimen.shade)
}

// There's one specimen of each shade, and it has the notes of the load from that shade's wash.
pub spec fn are_from(specimens: [Specimen], migration: Migration) -> Bool {
  has_each_shade_once(specimens)
    and every specimen in specimens { specimen.load == migration.loads[Int(specimen.shade)] }
}

// Returns a specimen from each load, in the order of their numbers, which is a random one.
pub fn collect(edit rng: Rng, migration: Migration) -> List<Specimen> {
  claim are_from(result, migration)
  claim every i, specimen in result { specimen.number == i + 1 }

  count = migration.loads.size
  var washes = List.filled_by(count, wash => wash)
  rng.shuffle(edit washes)
  garments = rng.sample(Garment.all, count)
  stems = rng.sample(epithets, count)
  names = rng.sample(owners, count)

  var specimens = List<Specimen>()
  for i, wash in washes {
    invariant specimens.size == i
    invariant every j, specimen in specimens {
      specimen.number == j + 1
        and Int(specimen.shade) == washes[j]
        and specimen.load == migration.loads[washes[j]]
    }

    garment = garments[i]
    remarks = remarks_on(garment)
    specimens.push(Specimen {
      number: i + 1,
      garment,
      latin_name: "{garment.genus} {stems[i]}{garment.ending}",
      owner: names[i],
      remark: remarks[rng.below(remarks.size)],
      shade: Shade.all[wash],
      load: migration.loads[wash],
    })
  }

  specimens
}

// Returns the specimens from the first wash to the last.
pub fn in_wash_order(specimens: [Specimen]) -> List<Specimen> {
  claim is_permutation(result, specimens)
  claim if has_each_shade_once(specimens) {
    every wash, specimen in result { Int(specimen.shade) == wash }
  }

  washed = specimens.sorted_by(specimen => Int(specimen.shade))
  prove every wash, specimen in washed {
    if has_each_shade_once(specimens) { Int(specimen.shade) == wash }
  } by {
    ranks_rise(washed, 0, wash)
  }

  washed
}

// If each shade is later than the one before, then they rise at least as fast as their positions.
proof fn ranks_rise(washed: [Specimen], from: Int, to: Int) {
  require 0 <= from <= to < washed.size
  require every i in 1..washed.size { Int(washed[i - 1].shade) < Int(washed[i].shade) }
  claim Int(washed[to].shade) - Int(washed[from].shade) >= to - from

  if from < to { ranks_rise(washed, from, to - 1) }
}
