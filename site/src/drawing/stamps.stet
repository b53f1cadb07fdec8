import ../rules/pose { Point }
import ./outline { read_outline }

// Ready-made pictures, each about as tall as a capital letter.
pub type Stamp = heart | star | moon | cocktail | cup | arrow

pub fn Stamp.lines(self) -> List<List<Point>> { read_outline(@outline()) }

table Stamp.outline(self) -> Str {
  :heart    => "M48 72 C38 104 0 100 0 66 C0 40 30 20 50 -2 C70 20 100 40 100 66 C100 100 64 104 54 76"
  :star     => "M47 87 L52 102 L65 64 L106 62 L74 38 L85 -1 L52 22 L19 -1 L30 38 L-2 62 L39 64 L45 80"
  :moon     => "M48 98 C-16 92 -14 0 52 0 C68 0 82 8 92 24 M86 28 C44 18 24 62 52 92"
  :cocktail => "M10 100 L88 100 L42 44 L0 98 M42 45 L42 5 M18 0 L66 0 M40 72 L64 122"
  :cup      => "M8 58 L74 58 C72 24 58 8 38 8 C18 8 4 24 2 54 M77 49 C102 52 96 22 69 25 M-6 0 L84 0 M26 68 C14 82 38 88 26 104 M50 68 C38 82 62 88 50 104"
  :arrow    => "M0 62 C24 18 80 8 132 32 M104 54 L146 38 L122 2"
}
