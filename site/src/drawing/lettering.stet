import vectors { vec2 }
import ../rules/pose { Point }
import ./alphabet { outline_of, parts_of }
import ./outline { read_outline }
import ./wall { Area }

const slant = 0.2
const letter_gap = 13.0
const word_gap = 26.0

pub data UnknownLetter { letter: Char }

// Sets the text in one line, in the alphabet's units.
pub fn write(text: Str) -> List<List<Point>> fails UnknownLetter {
  var lines = List<List<Point>>(), left = 0.0
  for letter in text.chars {
    if letter == ' ' {
      left += word_gap
      continue
    }

    (plain, accent) = parts_of(letter)
    strokes = read_outline("{outline_of(plain)} {accent}")
    if strokes.is_empty() { fail UnknownLetter { letter } }
    for stroke in strokes {
      lines.push(stroke.map(point => vec2(left + point.x - slant * point.y, point.y)))
    }

    left += Area.around(strokes.flat_map(stroke => stroke)).high.x + letter_gap
  }

  lines
}

test "letters follow each other, and lean to the right" {
  expect write("I I") == [[vec2(24.0, -95.0), vec2(5.0, 0.0)], [vec2(68.0, -95.0), vec2(49.0, 0.0)]]
}

expect write("é").size == write("e").size + 1
expect write("a€") fails UnknownLetter { letter: '€' }

test "the whole alphabet can be written" {
  for letter in "abcdefghijklmnopqrstuvwxyzABCDEFGHIJKLMNOPQRSTUVWXYZ0123456789&!?.,'’-+/:".chars {
    expect not write("{letter}").is_empty()
  }
}
