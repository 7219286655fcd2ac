// Bends the sentence's words out of neon tube, so that they look the same whatever fonts there are.
import ../rules/sentence { Word }

const glyph_width = 6.0
const glyph_height = 10.0

// Each letter is an SVG path, with a space between its commands and points.
table glyph(letter: Char) -> Str {
  'A'  => "M 0,10 L 0,3 Q 0,0 3,0 Q 6,0 6,3 L 6,10 M 0,6 L 6,6"
  'C'  => "M 6,2 Q 5.6,0 3,0 Q 0,0 0,3 L 0,7 Q 0,10 3,10 Q 5.6,10 6,8"
  'D'  => "M 0,0 L 0,10 L 2,10 Q 6,10 6,6 L 6,4 Q 6,0 2,0 Z"
  'E'  => "M 5.6,0 L 0,0 L 0,10 L 5.6,10 M 0,5 L 4.5,5"
  'F'  => "M 6,0 L 0,0 L 0,10 M 0,5 L 4.5,5"
  'G'  => "M 6,2 Q 5.6,0 3,0 Q 0,0 0,3 L 0,7 Q 0,10 3,10 Q 6,10 6,7 L 6,5.5 L 3.4,5.5"
  'H'  => "M 0,0 L 0,10 M 6,0 L 6,10 M 0,5 L 6,5"
  'I'  => "M 3,0 L 3,10 M 1,0 L 5,0 M 1,10 L 5,10"
  'L'  => "M 0.4,0 L 0.4,10 L 6,10"
  'M'  => "M -0.3,10 L -0.3,0 L 3,6 L 6.3,0 L 6.3,10"
  'N'  => "M 0,10 L 0,0 L 6,10 L 6,0"
  'O'  => "M 3,0 Q 0,0 0,3 L 0,7 Q 0,10 3,10 Q 6,10 6,7 L 6,3 Q 6,0 3,0"
  'P'  => "M 0,10 L 0,0 L 3,0 Q 6,0 6,3 Q 6,6 3,6 L 0,6"
  'R'  => "M 0,10 L 0,0 L 3,0 Q 6,0 6,2.8 Q 6,5.6 3,5.6 L 0,5.6 M 3,5.6 L 6,10"
  'S'  => "M 5.8,1.8 Q 5.3,0 3,0 C -0.6,0 -0.8,4 3,4.9 C 7.2,5.8 6.8,10 3,10 Q 0.5,10 0,8.2"
  'T'  => "M 0,0 L 6,0 M 3,0 L 3,10"
  'U'  => "M 0,0 L 0,7 Q 0,10 3,10 Q 6,10 6,7 L 6,0"
  'V'  => "M 0,0 L 3,10 L 6,0"
  'W'  => "M -0.6,0 L 0.8,10 L 3,4 L 5.2,10 L 6.6,0"
  'Y'  => "M 0,0 L 3,5.5 L 6,0 M 3,5.5 L 3,10"
  else => panic("there's no tube for {letter}")
}

const sign_pitch = 66.0

// The words as they hang on the sign, and as they're squeezed to fit a cell of the coil.
pub const on_sign: List<Text> = bend_all(height: 78.0, pitch: sign_pitch, most_width: 1000.0)
pub const in_coil: List<Text> = bend_all(height: 22.0, pitch: 18.0, most_width: 102.0)

pub fn width_on_sign(word: Word) -> F64 { F64(sentence.spell(word).size) * sign_pitch }

fn bend_all(height: F64, pitch: F64, most_width: F64) -> List<Text> {
  sentence.span(0, sentence.length).map(word => {
    spelling = sentence.spell(word)
    bend(spelling, height, min(pitch, most_width / F64(spelling.size)))
  })
}

// The path of a word that's centered on the origin. `pitch` is the room that each letter gets.
fn bend(spelling: Str, height: F64, pitch: F64) -> Text {
  var path = ""
  var middle = (1.0 - F64(spelling.size)) * pitch / 2.0
  for letter in spelling.chars {
    for part in glyph(letter).split(' ') {
      if read_point(part) is some((x, y)) {
        across = middle + (x / glyph_width - 0.5) * pitch * 0.62
        down = (y / glyph_height - 0.5) * height
        path.add("{across.to_fixed(1)},{down.to_fixed(1)} ")
      } else {
        path.add(part)
      }
    }

    middle += pitch
  }

  path
}

fn read_point(part: Str) -> (F64, F64)? {
  (x, some(y)) = part.cut(',') else return none
  (try x.to_float(), try y.to_float())
}

expect bend("VV", 20.0, 100.0)
  == "M-81.0,-10.0 L-50.0,10.0 L-19.0,-10.0 M19.0,-10.0 L50.0,10.0 L81.0,-10.0 "
