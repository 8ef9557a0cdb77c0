// The title's capitals, drawn stroke by stroke so that they look the same on every device.

table strokes(letter: Char) -> (Str, Int) {
  'A'  => ("M1 31 L11 2 L22 30 M5 21 L19 19", 22)
  'C'  => ("M19 6 C6 -4 -2 14 3 24 C7 32 15 31 20 26", 20)
  'D'  => ("M3 2 L3 30 C25 30 25 3 1 3", 20)
  'E'  => ("M17 2 L2 3 L3 30 L18 29 M3 16 L14 15", 17)
  'I'  => ("M4 2 L3 30", 6)
  'N'  => ("M2 31 L3 3 L19 29 L20 1", 21)
  'O'  => ("M13 2 C-2 2 -2 30 11 30 C25 30 25 4 9 4", 22)
  'R'  => ("M3 31 L2 3 C22 -1 22 18 4 17 L19 30", 19)
  'S'  => ("M17 5 C6 -3 -4 11 9 15 C25 21 13 36 1 26", 18)
  'T'  => ("M0 4 L21 2 M10 3 L11 31", 20)
  'U'  => ("M2 2 C0 39 22 39 20 2", 21)
  'V'  => ("M1 2 L11 30 L21 1", 21)
  'W'  => ("M1 2 L8 30 L15 11 L23 30 L30 1", 29)
  'Y'  => ("M1 2 L10 17 L20 1 M10 17 L10 31", 20)
  else => ("", 6)
}

const gap = 7

fn width_of(letters: [Char]) -> Int { letters.sum(letter => strokes(letter).1 + gap) }

pub view Lettering(text: Str, ...svg) {
  live letters = text.chars.list()

  <svg viewBox="-4 -4 {width_of(@letters) + 2} 41" aria-hidden="true" ...>
    for i, letter in @letters key i {
      <path
        d={strokes(letter).0}
        transform="translate({width_of(@letters[..i])} 0) rotate({i * 5 % 7 - 3} 10 16)"
        fill="none"
        stroke-linecap="round"
        stroke-linejoin="round"
      />
    }
  </svg>
}
