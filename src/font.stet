// A font of 5 by 7 dots, with just the characters that a report uses.

internal const glyph_width = 5
internal const glyph_height = 7

// From the start of one character to the start of the next.
internal const advance = 6

internal const alphabet: List<Char> = "0123456789-.,°≤≥ ABCDELORTWYPFMUm²×".char_list()

const glyphs_per_line = 14

const sheet = [
  ".###. ..#.. .###. ####. ...#. ##### ..##. ##### .###. .###. ..... ..... ..... ..##.",
  "#...# .##.. #...# ....# ..##. #.... .#... ....# #...# #...# ..... ..... ..... .#..#",
  "#...# ..#.. ....# ....# .#.#. ####. #.... ...#. #...# #...# ..... ..... ..... .#..#",
  "#...# ..#.. ...#. .###. #..#. ....# ####. ..#.. .###. .#### ##### ..... ..... ..##.",
  "#...# ..#.. ..#.. ....# ##### ....# #...# .#... #...# ....# ..... ..... .##.. .....",
  "#...# ..#.. .#... ....# ...#. #...# #...# .#... #...# ...#. ..... .##.. ..#.. .....",
  ".###. .###. ##### ####. ...#. .###. .###. .#... .###. .##.. ..... .##.. .#... .....",

  "...## ##... ..... .###. ####. .###. ####. ##### #.... ##### ####. ##### #...# #...#",
  ".##.. ..##. ..... #...# #...# #...# #...# #.... #.... #...# #...# ..#.. #...# #...#",
  "#.... ....# ..... #...# #...# #.... #...# #.... #.... #...# #...# ..#.. #...# .#.#.",
  ".##.. ..##. ..... ##### ####. #.... #...# ####. #.... #...# ####. ..#.. #.#.# ..#..",
  "...## ##... ..... #...# #...# #.... #...# #.... #.... #...# #.#.. ..#.. #.#.# ..#..",
  "..... ..... ..... #...# #...# #...# #...# #.... #.... #...# #..#. ..#.. ##.## ..#..",
  "##### ##### ..... #...# ####. .###. ####. ##### ##### ##### #...# ..#.. #...# ..#..",

  "####. ##### #...# #...# ..... .##.. .....",
  "#...# #.... ##.## #...# ..... ...#. #...#",
  "#...# #.... #.#.# #...# ##.#. ..#.. .#.#.",
  "####. ####. #.#.# #...# #.#.# .#... ..#..",
  "#.... #.... #...# #...# #.#.# .###. .#.#.",
  "#.... #.... #...# #...# #.#.# ..... #...#",
  "#.... #.... #...# .###. #.#.# ..... .....",
]

internal fn has_dot(character: Char, x: Int, y: Int) -> Bool {
  require alphabet.has(character), 0 <= x < glyph_width, 0 <= y < glyph_height

  at = alphabet.find(character) else panic("a report uses only the font's characters")
  sheet[at / glyphs_per_line * glyph_height + y][at % glyphs_per_line * advance + x] == '#'
}

// In dots.
internal fn width_of(text: Str) -> Size { max(text.char_count() * advance - 1, 0) }

type Celsius = Decimal(2)

// Writes every digit, so that a reading is quoted exactly.
internal fn celsius(hundredths: Int) -> Text {
  claim result == fixed_point_text(hundredths, 2) + "°C"

  "{Celsius.units(hundredths)}°C"
}
