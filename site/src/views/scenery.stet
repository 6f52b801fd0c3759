// The dining room's furniture and its view. Each fits a bay of 240 by 220.

pub view Paints() {
  <svg width="0" height="0" style.position="absolute">
    <defs>
      <radialGradient id="candlelight">
        <stop offset="0" stop-color="#ffc266" stop-opacity="0.6"/>
        <stop offset="0.35" stop-color="#ff8f33" stop-opacity="0.24"/>
        <stop offset="1" stop-color="#ff7a1f" stop-opacity="0"/>
      </radialGradient>
      <linearGradient id="sky" x2="0" y2="1">
        <stop offset="0" stop-color="#101c38"/>
        <stop offset="1" stop-color="#33507c"/>
      </linearGradient>
      <linearGradient id="cloth" x2="0" y2="1">
        <stop offset="0" stop-color="#d3b587"/>
        <stop offset="1" stop-color="#4d3423"/>
      </linearGradient>
    </defs>
  </svg>
}

const arch = "M 48 138 V 72 A 72 62 0 0 1 192 72 V 138 Z"

// The town outside has no lights on either.
const skylines: List<Text> = [
  "M 48 138 V 98 h 14 v -9 h 6 v 9 h 12 V 112 l 20 -14 l 20 14 V 92 h 28 V 108 h 12 V 84 l 16 -14 l 16 14 V 138 Z",
  "M 48 138 V 104 h 8 V 78 l 8 -26 l 8 26 V 104 h 30 V 94 h 44 V 110 l 16 -14 l 12 10 v -12 h 7 v 16 h 11 V 138 Z",
  "M 48 138 V 92 l 16 -12 l 16 12 V 112 h 40 V 100 h 32 V 92 a 15 17 0 0 1 30 0 V 106 h 10 V 138 Z",
]

pub view ArchedWindow(bay: Int, has_lights: Bool) {
  <path d={arch} fill="url(#sky)"/>
  for star in 0..7 {
    x = 70 + (star * 37 + bay * 23) % 102
    y = 34 + (star * 17 + bay * 11) % 40
    <circle cx={x} cy={y} r="0.9" fill="#dbe6ff" opacity="0.8"/>
  }
  if bay == 1 {
    <path fill="#f3edd3" d="M 152 32 a 13 13 0 1 0 14 18 a 12 12 0 0 1 -14 -18 Z"/>
  }
  <path d={skylines[bay]} fill="#0b1122"/>
  if has_lights { <TownLights bay={bay}/> }
  <path d="{arch} M 120 10 V 138 M 48 72 H 192" fill="none" stroke="#2e1c14" stroke-width="4"/>
  <path
    fill="#4a1714"
    d="M 34 2 H 92 Q 78 62 46 92 Q 54 116 54 146 H 34 Z M 206 2 H 148 Q 162 62 194 92 Q 186 116 186 146 H 206 Z"
  />
  <path
    fill="none"
    stroke="#2c0d0c"
    stroke-width="2"
    d="M 52 2 Q 52 56 40 90 M 72 2 Q 66 56 43 90 M 188 2 Q 188 56 200 90 M 168 2 Q 174 56 197 90"
  />
  <path
    stroke="#8a6a3a"
    stroke-width="3.5"
    stroke-linecap="round"
    d="M 28 3 H 212 M 35 94 l 12 -2 M 205 94 l -12 -2"
  />
}

view TownLights(bay: Int) {
  for light in 0..22 {
    if (light * 7 + bay) % 5 == 0 { continue }
    <rect
      class="town-light"
      x={56 + light % 11 * 12}
      y={114 + light / 11 * 11}
      width="4"
      height="6"
      style.animation-delay="{1000 + (light * 370 + bay * 130) % 1500}ms"
    />
  }
}

pub view Chair() {
  <rect
    x="62"
    y="104"
    width="80"
    height="80"
    rx="20"
    fill="#3a1a13"
    stroke="#58351f"
    stroke-width="5"
  />
}

pub view Tablecloth() {
  <path fill="url(#cloth)" d="M 20 176 L 12 220 H 228 L 220 176 Z"/>
  <path
    fill="#000"
    opacity="0.14"
    d="M 44 184 l -8 36 h 13 Z M 92 188 l -5 32 h 12 Z M 150 188 l -5 32 h 12 Z M 196 184 l -4 36 h 13 Z"
  />
  <ellipse cx="120" cy="176" rx="100" ry="15" fill="#ecd6ab"/>
  <ellipse cx="102" cy="177" rx="28" ry="7.5" fill="#fff8e8" stroke="#c4a878"/>
  <ellipse cx="102" cy="177" rx="17" ry="4" fill="none" stroke="#e2d0ac"/>
  <path
    stroke="#8d7a62"
    stroke-width="2"
    stroke-linecap="round"
    d="M 68 172 l -5 11 M 136 172 l 5 11"
  />
  <path fill="#8c1f2b" d="M 40 152 h 14 a 7 8 0 0 1 -14 0 Z"/>
  <path
    fill="none"
    stroke="#fff4da"
    opacity="0.65"
    d="M 41 143 l -1 9 a 7 8 0 0 0 14 0 l -1 -9 M 47 160 v 14 m -6 0 h 12"
  />
}

pub view Doorway() {
  <path
    fill="url(#sky)"
    stroke="#3a2418"
    stroke-width="8"
    d="M 46 224 V 80 A 74 64 0 0 1 194 80 V 224"
  />
  <path
    fill="#0b1122"
    opacity="0.7"
    d="M 50 220 V 120 h 24 v -16 l 18 -12 l 18 12 v 26 h 30 v -30 h 26 v 14 h 24 V 220 Z"
  />
}
