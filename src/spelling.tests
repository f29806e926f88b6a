// The claims take on trust which spellings are one truck or one boat. So these tests write out a
// known text in many ways that a person would read alike, and see that it's still recognized.
import ./offer { Plate, plate_key }
import ./offers { tidy_plate }
import ./sailing { Port, Trip }

// Each sign comes first, and then its lookalikes: the Cyrillic one, the Greek one, and so on.
const signs: List<Text> = [
  "A\u{410}\u{391}Ａ𝐀",
  "B\u{412}\u{392}Ｂ",
  "C\u{421}Ｃ",
  "E\u{415}\u{395}",
  "H\u{41d}\u{397}",
  "I\u{406}\u{399}",
  "J\u{408}",
  "K\u{41a}\u{39a}\u{212a}",
  "M\u{41c}\u{39c}",
  "N\u{39d}",
  "O\u{41e}\u{39f}",
  "P\u{420}\u{3a1}",
  "S\u{405}",
  "T\u{422}\u{3a4}",
  "X\u{425}\u{3a7}",
  "Y\u{423}\u{3a5}",
  "Z\u{396}",
  "0０٠",
  "1１١",
  "7７۷",
  "V",
  "Ö",
  "Ø",
  "Д",
  "Λ",
]

const fillers: List<Text> = ["", " ", "  ", "-", ".", "\u{a0}", "\u{200b}", "\u{3164}", "\u{202e}"]

data Stroke { sign: u8, way: u8, is_small: Bool, filler: u8 }
type Writing = List<Stroke> where 1 <= it.size <= 5

fn ways_to_write(sign: Int) -> List<Text> {
  var ways = List<Text>()
  for character in signs[sign % signs.size].chars { ways.push("{character}") }
  ways
}

fn as_read(writing: Writing) -> Text {
  writing.map(stroke => copy ways_to_write(stroke.sign)[0]).join("")
}

fn as_typed(writing: Writing) -> Text {
  var typed = ""
  for stroke in writing {
    ways = ways_to_write(stroke.sign)
    way = ways[Int(stroke.way) % ways.size]
    typed.add(if stroke.is_small { unicode.lower(way) } else { copy way })
    typed.add(fillers[Int(stroke.filler) % fillers.size])
  }

  typed
}

fn is_same_truck(one: Plate, other: Plate) -> Bool {
  plate_key(tidy_plate(one)) == plate_key(tidy_plate(other))
}

fn trip(origin: Port, destination: Port) -> Trip {
  departs = Moment.epoch()
  Trip { origin, destination, departs, next_boat: departs + 4h, zone: "UTC", note: "" }
}

fn expect_alike(one: Text, other: Text, is_alike: Bool) {
  expect is_same_truck(one, other) == is_alike
  expect trip(one, "Larvik").is_same_boat(trip(other, "Larvik")) == is_alike
  expect trip("Larvik", one).is_same_boat(trip("Larvik", other)) == is_alike
  expect trip(one, "Larvik").overlaps(trip(other, "Larvik")) == is_alike
  expect trip("Larvik", one).overlaps(trip("Larvik", other)) == is_alike
}

test "plates and ports are the same just if they read the same" (one: Writing, other: Writing) {
  expect_alike(as_typed(one), as_read(one), true)
  expect_alike(as_typed(one), as_typed(other), as_read(one) == as_read(other))
}

test "each lookalike stands for its own sign, and no other" {
  for sign in 0..signs.size {
    for way in ways_to_write(sign) {
      for other in 0..signs.size { expect_alike(way, ways_to_write(other)[0], sign == other) }
    }
  }
}

test "no invisible character makes a difference, or is saved in a plate" {
  for code in 0..0xe1000 {
    character = Char.of(u32(code)) else continue
    if not unicode.is_default_ignorable(character) { continue }
    expect_alike("AB{character}1", "AB1", true)
    expect tidy_plate("AB{character}1") == "AB1"
    expect tidy_plate("-{character}") fails _
  }
}

// Unicode's own tables say which characters are controls, and which separate lines or paragraphs.
test "every control character or line break in a plate is saved as a space" {
  for code in 0..0x3000 {
    character = Char.of(u32(code)) else continue
    if unicode.category(character).label is not "Cc" | "Zl" | "Zp" { continue }
    expect tidy_plate("{character}A{character}B 2{character}") == "A B 2"
  }

  expect tidy_plate("A\r\nB 2") == "A B 2"
}
