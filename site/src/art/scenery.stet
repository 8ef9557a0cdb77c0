// The sky, the ground and the clouds.
import ./crayon { scribble }

const width = 2400.0

pub view Sky() {
  <svg
    class="sky"
    viewBox="0 0 {width} 480"
    preserveAspectRatio="xMidYMax slice"
    aria-hidden="true"
  >
    <path d={scribble(width, 250.0, 440.0, 34.0, 1)} stroke="#bfe2f2" stroke-width="11"/>
    <path d={scribble(width, 110.0, 310.0, 27.0, 2)} stroke="#a8d7f0" stroke-width="11"/>
    <path d={scribble(width, -40.0, 190.0, 22.0, 3)} stroke="#8cc8ee" stroke-width="11"/>
    <path d={scribble(width, -40.0, 90.0, 30.0, 4)} stroke="#5fabe4" stroke-width="7"/>
  </svg>
}

pub view Ground() {
  <svg
    class="ground"
    viewBox="0 0 {width} 150"
    preserveAspectRatio="xMidYMin slice"
    aria-hidden="true"
  >
    <path d={scribble(width, 50.0, 170.0, 13.0, 5)} stroke="#edc48a" stroke-width="10"/>
    <path d={scribble(width, 90.0, 170.0, 34.0, 6)} stroke="#d99a5b" stroke-width="6"/>
    <path d={scribble(width, 12.0, 58.0, 10.0, 7)} stroke="#a9d672" stroke-width="9"/>
    <path d={scribble(width, 4.0, 18.0, 11.0, 8)} stroke="#4c9a3c" stroke-width="4"/>
    <path d="M0 4 H{width}" stroke="#3c8434" stroke-width="6"/>
  </svg>
}

pub view Cloud(...svg) {
  <svg viewBox="0 0 160 64" aria-hidden="true" ...>
    <path
      class="puff"
      d="M24 58 C2 58 2 32 22 32 C20 14 44 8 54 20 C60 0 96 0 102 18 C116 8 138 16 136 32 C158 30 160 58 136 58 Q80 63 24 58Z"
    />
    <path
      d="M28 50 l10 -6 l0 7 l12 -7 M108 51 l10 -7 l0 7 l12 -7"
      stroke="#bfe2f2"
      stroke-width="3"
    />
  </svg>
}

pub view Village(...svg) {
  <svg viewBox="0 0 260 150" aria-hidden="true" ...>
    <g filter="url(#wax)">
      <path d="M66 150 Q52 100 70 44" stroke="#9a6a35" stroke-width="10"/>
      <path
        d="M70 44 Q36 22 14 58 M70 44 Q52 4 26 16 M70 44 Q82 2 110 14 M70 44 Q108 24 126 60 M70 44 Q42 48 40 78 M70 44 Q96 50 98 80"
        stroke="#4c9a3c"
        stroke-width="10"
      />
      <path class="wall" d="M146 150 V104 H220 V150 H194 V128 Q183 112 172 128 V150Z"/>
      <path
        class="thatch"
        d="M132 108 L183 58 L234 108 Q183 116 132 108Z M183 62 L160 108 M183 62 V110 M183 62 L206 108"
      />
    </g>
  </svg>
}
