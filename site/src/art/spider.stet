// Anansi himself, in a kente cloth, hanging in front of the sun.
import ../rules/card { leg_count }

pub type Face = smiling | thinking | sly | startled | delighted

// He lifts one leg for each word that he has counted.
pub view Spider(face: Face, counted: Int, is_hauling: Bool, ...svg) {
  <svg viewBox="-150 0 300 180" role="img" aria-label="Anansi the spider, {face.name}" ...>
    <Sun/>
    <g class.hauling={is_hauling}>
      <path d="M0 -400 V30" stroke="#fff" stroke-width="2.5"/>
      for leg in 0..leg_count { <Leg leg={leg} is_lifted={leg < counted}/> }
      <g filter="url(#wobble)"><Body/><Head face={face}/></g>
    </g>
  </svg>
}

// The sun's rays are the spokes of his web.
view Sun() {
  <g transform="translate(0 78)" filter="url(#wax)">
    <circle r="66" fill="#ffe27a"/>
    <circle r="66" fill="none" stroke="#f7c23c" stroke-width="5"/>
    for ray in 0..16 {
      <path
        d="M0 -72 V-100 M0 -88 Q15 -76 33.7 -81.3"
        transform="rotate({22.5 * F64(ray)})"
        fill="none"
        stroke="#ffe27a"
        stroke-width="4"
      />
    }
  </g>
}

// The knee and the foot of each leg on one side, from the top down.
const joints = [(70, 26, 106, 46), (84, 56, 126, 84), (80, 84, 116, 124), (62, 110, 84, 156)]

view Leg(leg: Int, is_lifted: Bool) {
  side = if leg < joints.size { -1 } else { 1 }
  (knee_x, knee_y, foot_x, foot_y) = joints[leg % joints.size]

  <g class="leg" class.lifted={is_lifted} style.--side={side}>
    <path d="M{side * 18} 100 Q{side * (knee_x - 22)} {knee_y + 6} {side * knee_x} {knee_y} Q{side * (foot_x - 8)} {knee_y + 6} {side * foot_x} {foot_y}"/>
    <g transform="translate({side * foot_x} {foot_y})">
      <circle class="foot" r="14"/>
      if is_lifted { <text y="6.5">"{leg + 1}"</text> }
    </g>
  </g>
}

view Body() {
  <clipPath id="belly"><ellipse cy="60" rx="40" ry="40"/></clipPath>
  <g clip-path="url(#belly)" fill="none">
    <rect x="-40" y="20" width="80" height="80" fill="#5b2f94"/>
    <path d="M-44 44 Q0 26 44 44" stroke="#f7c23c" stroke-width="11"/>
    <path d="M-44 44 Q0 26 44 44" stroke="#2f8f46" stroke-width="11" stroke-dasharray="9 9"/>
    <path d="M-44 57 Q0 39 44 57" stroke="#d8402f" stroke-width="11"/>
    <path d="M-44 57 Q0 39 44 57" stroke="#f7c23c" stroke-width="11" stroke-dasharray="9 9"/>
    <path
      d="M-42 72 l7 -8 l7 4 l7 -8 l7 5 l7 -7 l7 6 l7 -6 l7 7 l7 -5 l7 8 l7 -4 l7 8"
      stroke="#f7c23c"
      stroke-width="3"
    />
  </g>
  <circle cy="60" r="40" fill="none" stroke="#2a1546" stroke-width="3"/>
}

// His eyebrows, his mouth, and where he's looking.
table features(face: Face) -> (Str, Str, Int, Int) {
  :smiling   => ("M-25 92 q9 -7 18 -2 M7 90 q9 -5 18 2", "M-17 126 Q0 135 17 126 Q0 145 -17 126Z", -3, 2)
  :thinking  => ("M-25 93 h18 M7 88 q9 -7 18 0", "M-8 133 Q2 129 12 131 Q2 133 -8 133Z", 3, -5)
  :sly       => ("M-26 90 l20 7 M7 92 q9 -9 19 -4", "M-14 130 Q6 132 22 121 Q12 145 -14 130Z", -5, 1)
  :startled  => ("M-24 88 q8 -8 16 -3 M8 85 q8 -5 16 3", "M-6 134 a6 7 0 1 0 12 0 a6 7 0 1 0 -12 0", 0, 0)
  :delighted => ("M-25 90 q9 -8 18 -2 M7 88 q9 -6 18 2", "M-21 123 Q0 128 21 123 C16 148 -16 148 -21 123Z", 0, -1)
}

view Head(face: Face) {
  (brows, mouth, gaze_x, gaze_y) = features(face)

  <ellipse cy="113" rx="40" ry="36" fill="#6f3db0" stroke="#2a1546" stroke-width="3"/>
  for x in [-14, 14] {
    <ellipse cx={x} cy="108" rx="12" ry={if face == :sly { 9 } else { 13 }} fill="#fff"/>
    <circle cx={x + gaze_x} cy={108 + gaze_y} r="5" fill="#2a1546"/>
  }
  <path d={brows} fill="none" stroke="#ffe27a" stroke-width="3.5"/>
  <path d={mouth} fill="#fff" stroke="#2a1546" stroke-width="2"/>
}
