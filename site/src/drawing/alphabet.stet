// A handwriting made of single strokes. Small letters are 50 units tall and capitals are 95. They
// stand upright here, and lean once they're set in a line. Where a pen would go back over its own
// line, a letter has two strokes, since glass can't.
pub table outline_of(letter: Char) -> Str {
  'a'  => "M40 40 C34 55 1 56 1 23 C1 -5 30 -6 39 22 M41 50 L41 12 C41 -2 51 -2 57 7"
  'b'  => "M3 95 L3 16 C3 -6 42 -6 42 26 C42 55 15 57 5 33"
  'c'  => "M37 42 C28 56 1 52 1 23 C1 -4 30 -5 42 10"
  'd'  => "M40 40 C34 55 1 56 1 23 C1 -5 30 -6 39 22 M41 95 L41 12 C41 -2 51 -2 57 7"
  'e'  => "M2 22 C22 20 38 26 37 39 C35 56 1 54 1 23 C1 -4 30 -5 43 10"
  'f'  => "M37 89 C30 100 13 97 13 76 L13 -20 C13 -38 5 -44 -5 -40 M0 48 L31 48"
  'g'  => "M40 40 C34 55 1 56 1 23 C1 -5 30 -6 39 22 M41 50 L41 -18 C41 -48 8 -47 4 -27"
  'h'  => "M3 95 L3 0 M4 26 C11 56 39 58 39 32 L39 12 C39 -2 49 -2 55 7"
  'i'  => "M4 50 L4 12 C4 -2 14 -2 20 7 M4 72 L4 76"
  'j'  => "M10 50 L10 -20 C10 -40 -2 -45 -12 -38 M10 72 L10 76"
  'k'  => "M3 95 L3 0 M37 51 L9 27 L30 5 C36 -1 42 0 46 6"
  'l'  => "M4 95 L4 14 C4 -2 16 -2 22 7"
  'm'  => "M3 50 L3 0 M4 28 C10 56 34 57 34 33 L34 0 M35 28 C41 56 65 57 65 33 L65 12 C65 -2 75 -2 81 7"
  'n'  => "M3 50 L3 0 M4 26 C11 56 39 58 39 32 L39 12 C39 -2 49 -2 55 7"
  'o'  => "M24 50 C9 51 1 38 1 23 C1 8 10 0 21 0 C34 0 43 11 43 27 C43 37 40 43 34 47"
  'p'  => "M3 50 L3 -42 M5 28 C13 56 43 56 43 27 C43 -2 16 -6 6 9"
  'q'  => "M40 40 C34 55 1 56 1 23 C1 -5 30 -6 39 22 M41 50 L41 -30 C41 -44 51 -44 56 -35"
  'r'  => "M3 50 L3 0 M4 26 C9 48 22 55 33 47"
  's'  => "M34 44 C26 55 4 52 4 38 C4 24 35 28 35 13 C35 -3 8 -4 0 8"
  't'  => "M12 78 L12 14 C12 -3 26 -3 34 8 M0 50 L30 50"
  'u'  => "M3 50 L3 18 C3 -8 31 -6 38 24 M39 50 L39 12 C39 -2 49 -2 55 7"
  'v'  => "M1 50 C6 34 10 0 20 0 C31 0 41 32 41 50"
  'w'  => "M2 50 L2 20 C2 -6 30 -6 31 22 L31 42 M32 20 C33 -6 62 -8 62 30 L61 50"
  'x'  => "M1 50 C14 48 24 2 40 0 M39 50 L1 0"
  'y'  => "M3 50 L3 18 C3 -8 31 -6 38 24 M39 50 L39 -18 C39 -48 7 -47 3 -27"
  'z'  => "M2 50 L38 50 L1 0 L40 0"
  'A'  => "M0 0 L32 98 L64 0 M12 30 L52 30"
  'B'  => "M4 95 L4 0 M12 95 C58 100 60 54 20 52 M28 51 C68 46 64 -6 12 1"
  'C'  => "M64 80 C52 106 1 100 1 45 C1 -8 50 -8 66 16"
  'D'  => "M4 95 L4 0 M12 95 C84 100 84 -4 12 0"
  'E'  => "M54 84 C44 102 8 99 8 74 C8 60 20 53 36 52 M26 51 C10 48 1 38 1 24 C1 -6 44 -6 58 14"
  'F'  => "M54 95 L4 95 L4 0 M12 50 L42 50"
  'G'  => "M64 80 C52 106 1 100 1 45 C1 -12 66 -12 66 42 L38 42"
  'H'  => "M4 95 L4 0 M58 95 L58 0 M11 48 L51 48"
  'I'  => "M5 95 L5 0"
  'J'  => "M42 95 L42 26 C42 -8 2 -8 0 20"
  'K'  => "M4 95 L4 0 M56 95 L10 48 L58 0"
  'L'  => "M4 95 L4 0 L52 0"
  'M'  => "M2 0 L8 100 L41 16 L74 100 L80 0"
  'N'  => "M4 0 L4 100 L60 -5 L60 95"
  'O'  => "M40 96 C14 96 1 72 1 45 C1 16 16 -1 36 -1 C60 -1 74 22 74 50 C74 72 66 87 52 93"
  'P'  => "M4 95 L4 0 M12 95 C70 102 70 36 12 42"
  'Q'  => "M40 96 C14 96 1 72 1 45 C1 16 16 -1 36 -1 C60 -1 74 22 74 50 C74 72 66 87 52 93 M42 24 C52 8 60 -8 78 -8"
  'R'  => "M4 95 L4 0 M12 95 C68 102 68 42 12 46 M30 42 L58 0"
  'S'  => "M54 83 C44 102 6 99 6 73 C6 48 56 52 56 24 C56 -6 10 -7 0 15"
  'T'  => "M0 95 L66 95 M33 88 L33 0"
  'U'  => "M4 95 L4 32 C4 -11 60 -11 60 32 L60 95"
  'V'  => "M0 95 L32 -4 L64 95"
  'W'  => "M0 95 L22 -4 L47 80 L72 -4 L94 95"
  'X'  => "M2 95 L58 0 M58 95 L2 0"
  'Y'  => "M0 95 L30 44 L60 95 M30 42 L30 0"
  'Z'  => "M3 95 L60 95 L0 0 L60 0"
  '0'  => "M28 91 C10 91 2 70 2 45 C2 18 10 -1 26 -1 C43 -1 51 20 51 46 C51 68 47 82 39 88"
  '1'  => "M0 70 L24 94 L24 0"
  '2'  => "M3 72 C8 98 48 97 48 67 C48 44 16 26 0 0 L52 0"
  '3'  => "M4 78 C14 98 46 94 46 70 C46 57 34 50 20 49 M29 47 C60 42 54 -1 24 -1 C12 -1 4 4 0 12"
  '4'  => "M30 90 L0 26 L56 26 M42 58 L42 0"
  '5'  => "M47 90 L10 90 L6 48 C26 64 51 54 51 29 C51 -4 10 -8 0 12"
  '6'  => "M44 86 C22 100 2 76 2 38 C2 -14 51 -10 51 28 C51 60 18 62 7 40"
  '7'  => "M0 90 L52 90 L16 0"
  '8'  => "M36 88 C18 98 -2 80 10 62 C20 48 50 44 50 22 C50 -8 2 -8 2 22 C2 46 48 50 45 78"
  '9'  => "M45 50 C34 28 1 30 1 62 C1 100 50 104 50 52 C50 14 30 -10 8 4"
  '&'  => "M64 0 C40 22 12 54 12 76 C12 100 46 100 46 77 C46 54 1 50 1 22 C1 -10 54 -8 62 42"
  '!'  => "M6 95 L6 28 M6 4 L6 0"
  '?'  => "M1 78 C8 102 46 99 46 73 C46 52 22 52 22 28 M22 4 L22 0"
  '.'  => "M5 4 L5 0"
  ','  => "M7 5 L2 -14"
  '\'' => "M7 96 L4 74"
  '-'  => "M1 30 L29 30"
  '+'  => "M0 42 L44 42 M22 64 L22 20"
  '/'  => "M0 -8 L36 96"
  ':'  => "M5 48 L5 44 M5 4 L5 0"
  else => ""
}

const acute = "M18 68 L32 84"
const grave = "M12 84 L26 68"
const hat = "M6 66 C14 84 28 84 36 66"
const dots = "M10 68 L10 72 M32 68 L32 72"
const tilde = "M4 70 C16 88 26 60 40 78"

// Splits a character into a plain one and the outline of its accent, if it has one.
pub table parts_of(letter: Char) -> (Char, Str) {
  'á'  => ('a', acute)
  'à'  => ('a', grave)
  'â'  => ('a', hat)
  'ä'  => ('a', dots)
  'é'  => ('e', acute)
  'è'  => ('e', grave)
  'ê'  => ('e', hat)
  'ñ'  => ('n', tilde)
  'ó'  => ('o', acute)
  'ô'  => ('o', hat)
  'ö'  => ('o', dots)
  'ú'  => ('u', acute)
  'ü'  => ('u', dots)
  '’'  => ('\'', "")
  else => (letter, "")
}
