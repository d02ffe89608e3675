// The room itself, which is 640 by 400. The wall meets the floor at y = 180.

pub view Scenery() {
  <defs>
    <linearGradient id="sky" x2="0" y2="1">
      <stop stop-color="#141b47"/>
      <stop offset="1" stop-color="#5a4b93"/>
    </linearGradient>
    <linearGradient id="boards" x2="0" y2="1">
      <stop stop-color="#4a2630"/>
      <stop offset="1" stop-color="#8a4f38"/>
    </linearGradient>
    <radialGradient id="glow">
      <stop stop-color="#ffe2a0" stop-opacity="0.55"/>
      <stop offset="1" stop-color="#ffe2a0" stop-opacity="0"/>
    </radialGradient>
  </defs>
  <rect width="640" height="180" fill="#17454d"/>
  for x in 0..640 by 20 { <rect x={x} width="9" height="150" fill="#ffffff07"/> }
  <rect y="148" width="640" height="32" fill="#10333b"/>
  <path class="brass" d="M0 148H640M0 179H640"/>
  for x in [120, 320, 520] { <ArchedWindow x={x}/> }
  <path d="M528 72a13 13 0 1 0 15 17a11 11 0 0 1 -15 -17Z" fill="#fbf0dc"/>
  <Floorboards/>
  <Gramophone/>
  <Palm/>
  for x in [0, 320] { <Garland x={x}/> }
  <MirrorBall/>
}

view ArchedWindow(x: Int) {
  <g transform="translate({x} 0)">
    <path d="M-40 146V88a40 40 0 0 1 80 0V146Z" fill="url(#sky)"/>
    for i in 0..7 {
      <circle cx={(x + i * 37) % 62 - 31} cy={68 + (x / 9 + i * 23) % 56} r="0.9" fill="#fff"/>
    }
    <path d="M-40 146V136Q-20 126 0 135T40 131V146Z" fill="#1d1840"/>
    <path class="brass" d="M-40 146V88a40 40 0 0 1 80 0V146ZM0 48V146M-40 104H40"/>
    for side in [-1, 1] {
      <g transform="scale({side} 1)">
        <path d="M54 40H16Q26 92 48 112Q40 134 42 158H56Z" fill="#8e2f48"/>
        <path
          d="M32 42Q36 88 50 110M44 42Q45 86 52 110"
          fill="none"
          stroke="#6c2139"
          stroke-width="2"
        />
        <path class="brass" d="M46 113l10 -3M0 40H58"/>
      </g>
    }
  </g>
}

view Floorboards() {
  <rect y="180" width="640" height="220" fill="url(#boards)"/>
  for board in -9..=9 {
    <path class="seam" d="M{320 + board * 36} 180L{320 + board * 84} 400"/>
  }
  for y in [196, 220, 254, 300, 362] { <path class="seam" d="M0 {y}H640"/> }
  <ellipse cx="320" cy="300" rx="330" ry="105" fill="url(#glow)" opacity="0.4"/>
}

view Gramophone() {
  <g transform="translate(36 198)">
    <path d="M-15 0-12 -30H12L15 0M-19 -31H19" fill="none" stroke="#2c1620" stroke-width="4"/>
    <rect x="-14" y="-45" width="28" height="12" rx="2" fill="#9b5a34"/>
    <path d="M-8 -45Q-16 -62 0 -84L22 -60Q-4 -64 -4 -45Z" fill="#d9a441"/>
    <ellipse
      cx="11"
      cy="-72"
      rx="7"
      ry="17"
      transform="rotate(-42 11 -72)"
      fill="#8a5f1d"
      stroke="#f5c662"
      stroke-width="2"
    />
  </g>
}

view Palm() {
  <g transform="translate(606 176)">
    for angle in [-62, -34, -8, 20, 50] {
      <path
        d="M0 0Q-13 -38 0 -66Q13 -38 0 0Z"
        transform="rotate({angle})"
        fill="#3f8f6b"
        stroke="#256049"
      />
    }
    <path d="M-14 -3H14L10 23H-10Z" fill="#c9744a"/>
  </g>
}

// The bulbs lie along the same curve as the wire.
view Garland(x: Int) {
  <g transform="translate({x} 0)">
    <path d="M0 2Q160 50 320 2" fill="none" stroke="#0b2228" stroke-width="1.5"/>
    for i in 1..10 {
      y = 6.0 + 0.96 * F64(i * (10 - i))
      <circle class="halo" cx={i * 32} cy={y} r="15" fill="url(#glow)"/>
      <circle cx={i * 32} cy={y} r="3.6" fill="#ffe9b0"/>
    }
  </g>
}

view MirrorBall() {
  <g transform="translate(320 34)">
    <circle r="46" fill="url(#glow)"/>
    <path class="brass" d="M0 -34V-16"/>
    <circle r="17" fill="#cfd3e8"/>
    <g fill="none" stroke="#7f82ab" stroke-width="0.8">
      <ellipse rx="6" ry="17"/>
      <ellipse rx="12.5" ry="17"/>
      <path d="M-13 -11H13M-16.5 -4H16.5M-16.5 4H16.5M-13 11H13"/>
    </g>
    <path class="halo" d="M-6 -17l2 8l8 2l-8 2l-2 8l-2 -8l-8 -2l8 -2Z" fill="#fff"/>
  </g>
}
