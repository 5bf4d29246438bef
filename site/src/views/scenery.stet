// The sky, the land and the sea, which only grow darker.

// Dusk runs from 0 at seven o'clock to 1 at eight.
pub view Scenery(dusk: F64) {
  <defs>
    <linearGradient id="sunset" x2="0" y2="1">
      <stop offset="0" stop-color="#27325c"/>
      <stop offset="0.4" stop-color="#87597e"/>
      <stop offset="0.68" stop-color="#f2a071"/>
    </linearGradient>
  </defs>
  <rect width="760" height="290" fill="url(#sunset)"/>
  <circle cx="596" cy={128.0 + 110.0 * dusk} r="20" fill="#ffdca0"/>
  <rect width="760" height="290" fill="#101a3a" opacity={0.82 * dusk}/>
  <g fill="#fff6dc" opacity={dusk}>
    for star in 1..40 {
      <circle cx={star * star * 71 % 757} cy={star * 53 % 113} r={0.5 + 0.3 * F64(star % 3)}/>
    }
  </g>
  <path class="cloud" d="M 250 40 h 90 M 290 51 h 100 M 540 72 h 80 M 500 83 h 70"/>
  <path
    fill="#3b3f63"
    d="M 130 150 Q 220 84 300 104 T 420 98 Q 520 92 580 160 T 760 168 V 290 H 130 Z"
  />
  <path
    fill="#25404c"
    d="M 0 52 Q 70 30 130 84 T 240 140 L 380 146 Q 470 128 560 146 Q 620 200 760 204 V 290 H 0 Z"
  />
  <path fill="#1b323d" d="M 0 200 Q 130 176 260 204 T 560 206 T 760 226 V 300 H 0 Z"/>
  <path fill="#13233f" d="M 0 288 Q 120 282 230 290 T 480 288 T 760 286 V 320 H 0 Z"/>
  <path
    class="waves"
    d="M 30 304 h 40 m 50 8 h 30 m 60 -10 h 24 m 140 9 h 36 m 170 -8 h 30 m 90 9 h 40"
  />
}
