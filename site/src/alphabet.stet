// The knitting chart for the letters. alphabet.txt has A to M, and below that N to Z.

pub const letter_size = 5
pub const letter_pitch = 6
const letters_per_line = 13

const chart_text: Str = embed "alphabet.txt"
const chart: List<Text> = chart_text.lines().map(line => Text(line))

// Whether a stitch belongs to a letter of `text`, counting from the first letter's top left corner.
pub fn is_inked(text: Str, column: Int, course: Int) -> Bool {
  if not 0 <= course < letter_size or not 0 <= column < text.size * letter_pitch { return false }
  across = column % letter_pitch
  letter = Int(text[column / letter_pitch]) - Int('a')
  line = chart[letter / letters_per_line * (letter_size + 1) + course]
  across < letter_size and line[letter % letters_per_line * letter_pitch + across] == '#'
}
