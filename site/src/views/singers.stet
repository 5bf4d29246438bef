// The choir, in two rows. Each mouth makes the vowel that its part is singing.
import ../rules/verdict { Tuning }
import ../sound/songs { Part, Vowel }

pub data Singer { key x: Int, y: Int, part: Part, skin: Literal, hair: Literal, jersey: Literal }

pub const choir: List<Singer> = [
  Singer { x: 160, y: 142, part: :men, skin: "#e8b58e", hair: "#d9d4cc", jersey: "#2f4a68" },
  Singer { x: 212, y: 134, part: :men, skin: "#9c6644", hair: "#231a17", jersey: "#e6dcc3" },
  Singer { x: 264, y: 143, part: :men, skin: "#f0c4a2", hair: "#a8502a", jersey: "#46603f" },
  Singer { x: 134, y: 192, part: :sopranos, skin: "#f0c4a2", hair: "#d9a441", jersey: "#b5483a" },
  Singer { x: 186, y: 186, part: :sopranos, skin: "#c68c62", hair: "#231a17", jersey: "#3f8487" },
  Singer { x: 238, y: 194, part: :altos, skin: "#ecbb9b", hair: "#ece7df", jersey: "#7a5288" },
  Singer { x: 290, y: 187, part: :altos, skin: "#e0aa82", hair: "#5c3522", jersey: "#c98a2e" },
]

table mouth_size(vowel: Vowel) -> (F64, F64) {
  :a => (4.5, 5.5)
  :e => (5.0, 3.6)
  :i => (5.0, 2.4)
  :o => (3.4, 4.8)
  :u => (2.4, 3.0)
}

table eyebrows(tuning: Tuning) -> Literal {
  :in_tune => "M -10 -7 q 4 -3 7 -1 M 10 -7 q -4 -3 -7 -1"
  else     => "M -11 -5 l 8 -4 M 11 -5 l -8 -4"
}

// `lift` is how far the singer stretches up for a sharp note, or sags for a flat one.
pub view SingerPicture(singer: Singer, vowel: Vowel?, tuning: Tuning, lift: Int) {
  <g class="singer" transform="translate({singer.x} {singer.y})">
    <rect x="-5" y="0" width="10" height="24" fill={singer.skin}/>
    <path d="M -23 130 V 38 Q -23 18 -6 18 Q 0 25 6 18 Q 23 18 23 38 V 130 Z" fill={singer.jersey}/>
    <path d="M -16 40 L 0 45 L 16 40 V 60 L 0 65 L -16 60 Z" fill="#3a2420"/>
    <path d="M -15 39 L 0 44 L 15 39" fill="none" stroke="#fff6dc" stroke-width="2"/>
    for x in [-16, 16] { <circle cx={x} cy="55" r="4.5" fill={singer.skin}/> }
    <g transform="translate(0 {-lift})">
      <Head singer={singer}/>
      <g fill="none" stroke="#3a2420" stroke-width="1.4" stroke-linecap="round">
        <path d={eyebrows(tuning)}/>
        if tuning == :in_tune and vowel is not none {
          <path d="M -9 -2 q 3 3 6 0 M 3 -2 q 3 3 6 0"/>
        } else {
          <path d="M -6 -2 v 1 M 6 -2 v 1" stroke-width="3"/>
        }
        if vowel is none { <path d="M -4 8 q 4 2 8 0"/> }
      </g>
      if vowel is some(sung) {
        <ellipse
          class="mouth"
          cy="8"
          rx={mouth_size(sung).0}
          ry={mouth_size(sung).1}
          fill="#6b2220"
        />
      }
    </g>
  </g>
}

view Head(singer: Singer) {
  match singer.part {
    :sopranos => <path d="M -19 18 V -2 a 19 19 0 0 1 38 0 V 18 Z" fill={singer.hair}/>
    :altos => <circle cy="-20" r="8" fill={singer.hair}/>
    else => <ellipse cy="7" rx="17" ry="17" fill={singer.hair}/>
  }
  <circle r="16" fill={singer.skin}/>
  <path d="M -17 -2 A 17 17 0 0 1 17 -2 Q 12 -13 0 -13 T -17 -2 Z" fill={singer.hair}/>
}
