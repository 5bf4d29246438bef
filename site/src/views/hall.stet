// The rehearsal. The singers are drawn from the same Scene as the sound, so the two can't disagree.
import ../game
import ../rules/mains
import ../rules/verdict { Tuning }
import ../sound/scene { Scene }
import ../sound/songs { Part, Vowel }
import ../soundtrack
import ../towel
import ./furniture { Piano, Refrigerator, Walls }
import ./singers { SingerPicture }

pub view Hall() {
  live seen = soundtrack.seen
  live is_rehearsing = @seen.rehearsal is not none
  live is_dark = not game.island.is_lit(:hall)
  live frequency = (@seen.pitch * F64(mains.nominal)).round().to_int_clamped()
  live tuning = verdict.tuning(@frequency)

  // Someone who's playing by ear can see that the choir is unhappy, but not which way it has gone.
  live cents = if towel.is_down { 0 } else { shown_cents(@frequency) }

  // The mains have a pitch even when nobody is singing. Only the welcome's samples stand in for it.
  live chalked =
    shown_cents(if game.phase == :welcome { @frequency } else { game.island.frequency })

  <figure class="hall" class.unlit={@is_dark}>
    <svg
      viewBox="0 0 480 320"
      preserveAspectRatio="xMidYMax slice"
      role="img"
      aria-label="The choir in the hall, between the refrigerator and the piano"
    >
      <Walls/>
      <Blackboard cents={@chalked} shows_choir={not towel.is_down and not @is_dark}/>
      <Refrigerator is_humming={@seen.is_hall_lit}/>
      <Piano is_playing={@is_rehearsing} is_glaring={@tuning != :in_tune}/>
      for singer in singers.choir {
        <SingerPicture
          singer={singer}
          vowel={vowel_of(@seen, singer.part)}
          tuning={@tuning}
          lift={@cents / 12}
        />
      }
    </svg>
    <figcaption role="status">
      if @is_dark {
        "The refrigerator has stopped, and so has the choir."
      } else if not @is_rehearsing {
        if game.island.is_over() {
          "“Same time next week, everyone.”"
        } else {
          "“Take your G from the refrigerator, please.”"
        }
      } else if @tuning == :in_tune {
        "♪ {songs.round_for(game.island.evening).title}"
      } else {
        {complaint(@tuning, towel.is_down)}
      }
    </figcaption>
  </figure>
}

fn shown_cents(frequency: Int) -> Int { verdict.cents(frequency).clamp(-100, 100) }

table complaint(tuning: Tuning, is_towel_down: Bool) -> Str {
  _     | true  => "“Somebody is out of tune, and it isn't the piano.”"
  :flat | false => "“You're flat, choir! We're sinking!”"
  _     | false => "“Sharp! Come down from there!”"
}

fn vowel_of(seen: Scene, part: Part) -> Vowel? {
  if not seen.is_hall_lit { return none }
  songs.round_for(try seen.rehearsal)
    .tone_at(part, seen.seconds else songs.all_singing_seconds)?.vowel
}

view Blackboard(cents: Int, shows_choir: Bool) {
  <g class="blackboard" transform="translate(240 66)">
    <rect x="-104" y="-38" width="208" height="76" rx="3"/>
    <path
      class="staff"
      d="M -94 -20 h 188 M -94 -10 h 188 M -94 0 h 188 M -94 10 h 188 M -94 20 h 188"
    />
    <ellipse cx="14" rx="9" ry="5.5"/>
    <text x="32" y="5">"piano"</text>
    if shows_choir {
      <g class="sung" transform="translate(0 {-cents / 4})">
        <ellipse cx="-14" rx="9" ry="5.5"/>
        <text x="-32" y="5" text-anchor="end">"choir"</text>
      </g>
    } else {
      <text class="unknown" x="-10" y="5" text-anchor="end">"choir?"</text>
    }
  </g>
}
