// Signs to start from.
import vectors { vec2 }
import ../rules/color { Color }
import ../rules/pose { Point }
import ./drawing { Drawing }
import ./lettering { write }
import ./outline { read_outline }
import ./shape { Shape }
import ./stamps { Stamp }

pub table Example | label: Str {
  bar             | "Open all night"
  cafe            | "Café"
  hello           | "Hello, in one stroke"
}

const joined_open = """
  M58 92 C34 106 4 76 2 38 C0 12 12 -1 28 -1 C56 -1 76 34 76 64 C76 74 74 82 70 88
  M102 54 L84 -42 M101 30 C112 58 142 58 138 28 C135 4 112 -6 99 6
  M144 12 C166 14 190 28 188 43 C186 58 158 54 155 24 C153 -4 184 -6 200 14
  M217 52 L207 0 M214 28 C224 56 254 60 249 32 L246 14 C243 -4 262 -4 276 14
  """

const joined_hello = """
  M0 8 C24 26 52 62 50 90 C48 106 30 102 26 74 L16 0 C20 28 32 50 48 48 C64 46 50 0 68 0
  C88 0 112 24 110 40 C108 56 84 50 84 22 C84 -4 112 -4 128 16 C146 38 162 68 160 90
  C158 106 140 102 136 60 C132 20 134 0 150 0 C172 0 204 60 202 90 C200 106 182 102 178 60
  C174 20 176 0 192 0 C208 0 212 50 238 50 C262 50 260 0 234 0 C212 0 214 44 240 42
  C254 40 268 40 280 50
  """

pub fn Example.drawing(self) -> Drawing {
  shapes: List<Shape> = match self {
    :bar => [
      shape(:pink, read_outline(joined_open), 1020, 335, 3.4),
      shape(:aqua, words("all night"), 1200, 690, 1.65),
      shape(:yellow, Stamp.cocktail.lines(), 290, 460, 4.4),
    ]
    :cafe => [
      shape(:white, Stamp.cup.lines(), 340, 400, 4.0),
      shape(:orange, words("Café"), 1050, 380, 3.8),
      shape(:green, Stamp.arrow.lines(), 1200, 720, 3.2),
    ]
    :hello => [
      shape(:blue, read_outline(joined_hello), 660, 440, 3.9),
      shape(:red, Stamp.heart.lines(), 1370, 340, 2.6),
    ]
  }

  Drawing { shapes }
}

fn words(text: Str) -> List<List<Point>> {
  write(text) catch _ { panic("an example has an unknown letter") }
}

fn shape(color: Color, lines: [List<Point>], x: Int, y: Int, scale: F64) -> Shape {
  Shape.placed(color, lines, vec2(F64(x), F64(y)), scale)
}
