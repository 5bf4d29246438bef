// What stands in the hall.

pub view Walls() {
  <rect width="480" height="320" fill="#e7c48c"/>
  <rect y="176" width="480" height="90" fill="#a9744a"/>
  for x in 12..480 by 24 { <path d="M {x} 176 v 90" stroke="#94623c"/> }
  <path d="M 0 176 h 480" stroke="#7a4e30" stroke-width="5"/>
  <rect y="262" width="480" height="58" fill="#6b4329"/>
  <path d="M 0 8 h 480 M 0 60 L 52 8 M 480 60 L 428 8" stroke="#5a3822" stroke-width="16"/>
  for x in [88, 392] {
    <g transform="translate({x} 16)">
      <circle cy="36" r="30" fill="#fff3c4" opacity="0.35"/>
      <circle cy="36" r="7" fill="#fffbe8"/>
      <path d="M -1 0 h 2 v 20 q 14 2 17 15 h -36 q 3 -13 17 -15 Z" fill="#35584a"/>
    </g>
  }
}

pub view Refrigerator(is_humming: Bool) {
  <g class="refrigerator" class.humming={is_humming}>
    <path d="M 26 272 v 7 M 72 272 v 7" stroke="#2b2118" stroke-width="7"/>
    <path d="M 16 273 V 146 q 0 -20 20 -20 h 26 q 20 0 20 20 V 273 Z" fill="#bfe0d4"/>
    <path
      d="M 16 174 h 66 M 26 256 h 46 M 26 261 h 46 M 26 266 h 46"
      stroke="#7fa89c"
      stroke-width="2"
    />
    <path d="M 72 150 v 15 M 72 184 v 26" stroke="#56666b" stroke-width="4" stroke-linecap="round"/>
    <path d="M 28 190 l 26 -2 l 2 28 l -26 2 Z" fill="#fff6dc"/>
    <circle cx="41" cy="190" r="3" fill="#b5483a"/>
    <text x="42" y="211" font-size="17" text-anchor="middle" fill="#2b2118">"G"</text>
    if is_humming {
      <path class="hum" d="M 89 140 q 5 9 0 18 M 97 134 q 8 15 0 30 M 105 128 q 11 21 0 42"/>
    }
  </g>
}

// The pianist is seen from behind, and turns round when the choir is out of tune.
pub view Piano(is_playing: Bool, is_glaring: Bool) {
  <path d="M 334 278 V 152 h -4 v -7 h 140 v 7 h -4 V 278 Z" fill="#3d2219"/>
  <rect x="344" y="160" width="112" height="42" fill="#4f2d20"/>
  <path d="M 350 166 h 34 v 30 h -34 Z" fill="#fff6dc"/>
  <path d="M 354 173 h 26 M 354 181 h 26 M 354 189 h 26" stroke="#6b5a44"/>
  <path d="M 338 215 h 124" stroke="#fff6dc" stroke-width="12"/>
  <path
    d="M 342 212 h 118"
    stroke="#1a100c"
    stroke-width="7"
    stroke-dasharray="3 3 3 8 3 3 3 3 3 8"
  />
  <path d="M 438 134 h 14 q 0 11 -7 11 t -7 -11 Z" fill="#fff6dc"/>
  <path d="M 380 262 h 48 M 385 262 v 24 M 423 262 v 24" stroke="#20120d" stroke-width="7"/>
  <g class="pianist" class.playing={is_playing}>
    <path
      d="M 368 216 l 6 14 l 16 -20 h 28 l 16 20 l 6 -14"
      fill="none"
      stroke="#587aa6"
      stroke-width="10"
      stroke-linecap="round"
      stroke-linejoin="round"
    />
    <path d="M 382 259 l 3 -42 q 0 -15 19 -15 t 19 15 l 3 42 Z" fill="#587aa6"/>
    <circle cx="404" cy="187" r="16" fill="#cfc9c4"/>
    <circle cx={if is_glaring { 417 } else { 404 }} cy="173" r="8" fill="#b8b1ad"/>
    if is_glaring {
      <ellipse cx="398" cy="190" rx="11" ry="12" fill="#ecbb9b"/>
      <path
        d="M 390 185 l 4 2 m 4 0 l 5 -2 M 392 190 v 1 M 400 190 v 1 M 393 197 h 6"
        stroke="#3a2420"
        stroke-width="1.8"
        stroke-linecap="round"
      />
    }
  </g>
}
