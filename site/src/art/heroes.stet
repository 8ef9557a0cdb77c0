// The characters that stories are about, each riding in a basket.
import ../rules/card { Card }
import ../rules/phrases { Hero, hero_of }

pub type Rider = nobody | stranger | hero(Hero)

pub fn rider_of(cards: [Card]) -> Rider {
  if cards.is_empty() { :nobody } else { hero_or_stranger(hero_of(cards)) }
}

pub fn hero_or_stranger(named: Hero?) -> Rider {
  if named is some(hero) { :hero(hero) } else { :stranger }
}

// An empty basket has a question mark in it, for a story that hasn't begun.
pub view Basket(rider: Rider, ...svg) {
  <svg viewBox="0 0 80 80" aria-hidden="true" ...>
    <g
      filter="url(#wobble)"
      fill="none"
      stroke="#33231f"
      stroke-width="1.8"
      stroke-linecap="round"
      stroke-linejoin="round"
    >
      <path d="M11 60 L40 14 L69 60" stroke="#8a5a33"/>
      match rider {
        :hero(hero) => <Figure name={hero.name} shapes={portrait(hero)}/>
        :stranger => <Figure name="stranger" shapes={stranger + eyes(34, 46, 33)}/>
        :nobody => {
          <path d={disc(40, 46, 14)} fill={white}/>
          <path d="M35 41 C35 34 47 35 45 42 C44 45 40 45 40 49 M40 54 v0.3" stroke-width="2.8"/>
        }
      }
      <path d="M8 58 Q40 62 72 58 Q70 79 54 79 H26 Q10 79 8 58Z" fill="#e9a93c"/>
      <path
        d="M15 65 l5 8 l5 -8 l5 8 l5 -8 l5 8 l5 -8 l5 8 l5 -8 l5 8 l5 -8"
        stroke="#b0263c"
        stroke-width="2.6"
      />
    </g>
  </svg>
}

view Figure(name: Str, shapes: [Shape]) {
  <g class="hero" data-hero={name}>
    for i, (color, outline) in shapes key i { <path d={outline} fill={color}/> }
  </g>
}

// A color to fill with, and an outline.
type Shape = (Literal, Text)

const white: Literal = "#fffdf6"
const ink: Literal = "#33231f"
const line: Literal = "none"

fn disc(x: F64, y: F64, radius: F64) -> Text {
  "M{x - radius} {y} a{radius} {radius} 0 1 0 {2.0 * radius} 0 a{radius} {radius} 0 1 0 {-2.0 * radius} 0"
}

fn eyes(left: F64, right: F64, y: F64) -> List<Shape> {
  [
    (white, disc(left, y, 5) + disc(right, y, 5)),
    (ink, disc(left + 1.0, y + 0.5, 1.4) + disc(right + 1.0, y + 0.5, 1.4)),
  ]
}

table portrait(hero: Hero) -> List<Shape> {
  :tortoise  => tortoise + eyes(54, 64, 22)
  :leopard   => leopard + eyes(31, 49, 29)
  :python    => python + eyes(42, 53, 13)
  :hornet    => hornet + eyes(34, 46, 23)
  :goat      => goat + eyes(34, 46, 27)
  :crocodile => crocodile + eyes(24, 35, 19)
  :yam       => yam + eyes(34, 47, 33)
  :chicken   => chicken + eyes(35, 46, 25)
  :elephant  => elephant + eyes(33, 47, 27)
  :frog      => frog + eyes(27, 53, 22)
}

const tortoise: List<Shape> = [
  ("#a9cf62", "M50 60 L52 38 C40 30 46 17 59 18 C76 18 77 37 64 39 L63 60Z"),
  ("#9a6a35", "M10 61 C8 24 54 24 55 61Z"),
  ("#d3a35a", "M25 42 L38 41 L43 51 L37 59 H25 L20 51Z"),
  (line, "M25 42 l-3 -5 M38 41 l3 -5 M43 51 l9 -2 M20 51 l-8 -2 M56 32 q6 4 11 -1"),
]

const leopard: List<Shape> = [
  ("#d98a2b", disc(21, 16, 8) + disc(59, 16, 8)),
  ("#f7c23c", "M24 62 L25 51 C6 40 16 12 40 12 C64 12 74 40 55 51 L56 62Z"),
  (white, "M40 39 C26 35 27 53 40 48 C53 53 54 35 40 39Z"),
  (ink, "M36 38 h8 l-4 5 v5 v-5Z" + disc(40, 19, 1.4) + disc(32, 18, 1) + disc(48, 18, 1)),
  (ink, disc(21, 34, 1.3) + disc(59, 34, 1.3) + disc(32, 56, 1.2) + disc(48, 56, 1.2)),
  (line, "M28 42 l-17 -1 M28 46 l-15 4 M52 42 l17 -1 M52 46 l15 4"),
]

const python: List<Shape> = [
  ("#e0453a", "M63 22 l8 2 l6 -3 l-4 5 l3 5 l-6 -4 l-8 -2Z"),
  ("#4fb39a", "M36 48 C14 38 20 9 45 10 C70 10 70 30 48 29 C32 28 38 38 52 46Z"),
  ("#4fb39a", "M22 53 C14 40 64 39 59 53Z M15 62 C4 47 76 47 65 62Z"),
  ("#f7e07a", "M27 27 l4 -4 l3 5 l-3 5Z M26 56 l4 -3 l4 3 l-4 3Z M46 56 l4 -3 l4 3 l-4 3Z"),
  (line, "M46 22 q7 4 16 1"),
]

const hornet: List<Shape> = [
  ("#dff2fb", "M30 45 C2 48 -2 14 15 23 Q26 30 30 45 M50 45 C78 48 82 14 65 23 Q54 30 50 45"),
  ("#f7c23c", "M26 62 C20 28 60 28 54 62Z"),
  (ink, "M28 44 q12 5 24 0 l1 4 q-13 5 -26 0Z M26 55 q14 4 28 0 v4 h-28Z"),
  ("#f7c23c", disc(40, 25, 14) + disc(27, 4, 2.4) + disc(53, 4, 2.4)),
  (line, "M35 12 q-1 -6 -6 -7 M45 12 q1 -6 6 -7 M35 32 q5 4 10 0"),
]

const goat: List<Shape> = [
  ("#c89b68", "M30 19 Q28 9 18 4 Q35 1 37 16Z M50 19 Q52 9 62 4 Q45 1 43 16Z"),
  ("#b98558", "M28 22 Q12 20 7 35 Q22 37 29 29Z M52 22 Q68 20 73 35 Q58 37 51 29Z"),
  ("#b98558", "M24 62 L30 40 H50 L56 62Z"),
  (white, "M35 48 l5 11 l5 -11Z"),
  (white, "M26 25 C26 11 54 11 54 25 L51 43 C48 54 32 54 29 43Z"),
  (line, "M37 39 l3 3 l3 -3 M35 45 q6 3 11 -1"),
]

const crocodile: List<Shape> = [
  ("#2f7a3a", "M17 32 l-8 4 l7 5 l-8 5 l8 4 l-6 7 h10Z"),
  ("#6db84e", "M16 62 V30 C16 15 40 17 43 26 L66 26 C72 18 80 28 76 37 L72 46 L42 50 V62Z"),
  (white, "M36 38 l4 6 l4 -6 l4 6 l4 -6 l4 6 l4 -6 l4 5 l4 -5Z"),
  (line, "M26 33 q3 5 10 5 L76 37 M70 29 h1 M29 53 h12 M29 57 h12"),
]

const yam: List<Shape> = [
  ("#6db84e", "M40 17 C26 18 22 10 21 4 C33 2 39 8 40 17 C41 5 50 1 60 4 C58 13 50 17 40 17Z"),
  ("#b9764a", "M24 62 C16 42 26 16 40 15 C55 16 64 44 56 62Z"),
  (
    line,
    "M34 44 q7 7 14 -1 M26 50 l4 1 M50 54 l5 -1 M37 21 l6 0 M34 56 h4 M22 40 l-4 -2 M58 44 l4 -2",
  ),
]

const chicken: List<Shape> = [
  ("#e0453a", "M30 18 C20 6 33 2 35 10 C34 -2 47 -1 44 10 C52 2 58 12 48 18Z"),
  ("#e0453a", "M50 36 C62 44 54 54 49 45Z"),
  ("#c8742f", "M24 58 Q4 54 5 36 Q13 38 16 46 Q13 34 19 32 L28 50Z"),
  (white, "M19 62 Q27 48 26 28 C26 9 54 9 53 28 Q50 46 60 62Z"),
  ("#f7c23c", "M47 31 L67 33 L47 39Z"),
  (line, "M29 49 q3 5 6 0 q3 5 6 0 q3 5 6 0"),
]

const elephant: List<Shape> = [
  ("#9aa6c0", "M28 20 C0 -2 -6 54 26 46Z M52 20 C80 -2 86 54 54 46Z M24 62 L27 42 H53 L56 62Z"),
  ("#f2b9b9", "M22 24 C8 14 6 44 22 39Z M58 24 C72 14 74 44 58 39Z"),
  (
    "#b4bfd6",
    "M34 46 C14 42 20 11 40 11 C60 11 64 38 46 44 Q48 52 58 47 L61 53 C46 63 35 56 34 46Z",
  ),
  (line, "M37 39 h7 M37 44 h6"),
]

const frog: List<Shape> = [
  (
    "#8fd14f",
    "M18 62 L19 52 C8 46 11 34 18 30 C12 10 40 7 37 25 H43 C40 7 68 10 62 30 C69 34 72 46 61 52 L62 62Z",
  ),
  ("#e0656a", "M22 38 Q40 44 58 38 Q40 61 22 38Z"),
  (line, "M37 33 v1 M43 33 v1"),
]

// Under a hood and a scarf, it could be anyone.
const stranger: List<Shape> = [
  (
    "#3f8fd0",
    "M16 62 L22 49 C12 30 24 10 42 11 C52 11 60 6 66 13 Q57 15 57 21 Q65 35 58 49 L64 62Z",
  ),
  ("#5b2f94", disc(40, 34, 14)),
  ("#f7c23c", "M22 42 Q40 47 58 42 L57 51 Q40 56 23 51Z M56 45 L73 39 L75 48 L57 51Z"),
  (line, "M31 45 v7 M40 46 v7 M49 45 v7"),
]
