// Letters five stitches high, for the names of villages.
import ./chart { Chart }

const alphabet = "ABCDEFGHIKLMNOPRSTUVWY"
const shapes = """
  .#. ##. .## ##. ### ### .### #.# ### #..# #.. #...# #..# .##. ### ##. ### ### #.# #.# #...# #.#
  #.# #.# #.. #.# #.. #.. #... #.# .#. #.#. #.. ##.## ##.# #..# #.# #.# #.. .#. #.# #.# #...# #.#
  ### ##. #.. #.# ##. ##. #.## ### .#. ##.. #.. #.#.# #.## #..# ### ##. ### .#. #.# #.# #.#.# .#.
  #.# #.# #.. #.# #.. #.. #..# #.# .#. #.#. #.. #...# #..# #..# #.. #.# ..# .#. #.# #.# ##.## .#.
  #.# ##. .## ##. ### #.. .##. #.# ### #..# ### #...# #..# .##. #.. #.# ### .#. ### .#. #...# .#.
  """

// The name in red on a white tape, like those that are sewn into a child's clothes.
pub fn name_tape(name: Str) -> Chart {
  rows = shapes.lines().map(line => "..{spell(name, line.words().list())}.")
  margin = ".".repeat(rows[0].size)
  Chart("{margin}\n{rows.join("\n")}\n{margin}".replace(".", "W").replace("#", "T"))
}

// One row of the name, given that row of each letter in the alphabet.
fn spell(name: Str, letters: [Str]) -> Text {
  var row = ""
  for letter in name.upper_ascii().bytes {
    if letter == ' ' {
      row.add("..")
    } else {
      row.add("{letters[alphabet.find(letter) else panic("a name has a letter with no shape")]}.")
    }
  }

  row
}

expect name_tape("Hi l").rows == [
  "WWWWWWWWWWWWWWWWW",
  "WWTWTWTTTWWWTWWWW",
  "WWTWTWWTWWWWTWWWW",
  "WWTTTWWTWWWWTWWWW",
  "WWTWTWWTWWWWTWWWW",
  "WWTWTWTTTWWWTTTWW",
  "WWWWWWWWWWWWWWWWW",
]
