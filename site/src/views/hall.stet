// The rehearsal. It's drawn from the scene that the sound is made from, even when that isn't being
// played, so the singers sing on a silent report and on a muted page.
import ../game
import ../rules/verdict { Tuning }
import ../samples
import ../sound/scene { Scene }
import ../sound/songs { Part, Vowel }
import ../soundtrack
import ../towel
import ./furniture { Piano, Refrigerator, Walls }
import ./singers { SingerPicture }

// On the welcome, a sample stands in for the mains.
live frequency = samples.playing?.frequency else game.island.frequency
live cents = verdict.cents(@frequency).clamp(-100, 100)
live tuning = verdict.tuning(@frequency)
live is_dark = not game.island.is_lit(:hall)

// Everyone rests during a pause, at eight o'clock, and on a welcome with no sample.
live is_rehearsing = soundtrack.seen.rehearsal is not none

pub view Hall() {
  <figure class="hall" class.unlit={@is_dark}>
    <svg
      viewBox="0 0 480 320"
      preserveAspectRatio="xMidYMax slice"
      role="img"
      aria-label="The choir in the hall, between the refrigerator and the piano"
    >
      <Walls/>
      <Blackboard/>
      <Refrigerator is_humming={soundtrack.seen.is_hall_lit}/>
      <Musicians/>
    </svg>
    <Caption/>
  </figure>
}

// This follows the mains whether or not anyone is singing, except under the towel or in the dark.
view Blackboard() {
  <g class="blackboard" transform="translate(240 66)">
    <rect x="-104" y="-38" width="208" height="76" rx="3"/>
    <path
      class="staff"
      d="M -94 -20 h 188 M -94 -10 h 188 M -94 0 h 188 M -94 10 h 188 M -94 20 h 188"
    />
    <ellipse cx="14" rx="9" ry="5.5"/>
    <text x="32" y="5">"piano"</text>
    if not towel.is_down and not @is_dark {
      <g class="sung" transform="translate(0 {-@cents / 4})">
        <ellipse cx="-14" rx="9" ry="5.5"/>
        <text x="-32" y="5" text-anchor="end">"choir"</text>
      </g>
    } else {
      <text class="unknown" x="-10" y="5" text-anchor="end">"choir?"</text>
    }
  </g>
}

// They follow the mains while they're rehearsing, and are otherwise at ease.
view Musicians() {
  live mood = if @is_rehearsing { @tuning } else { Tuning.in_tune }

  // Under the towel it shows that the choir is unhappy, but not which way it has gone.
  live lift = if @is_rehearsing and not towel.is_down { @cents / 12 } else { 0 }

  <Piano is_playing={@is_rehearsing} is_glaring={@mood != :in_tune}/>
  for singer in singers.choir {
    <SingerPicture
      singer={singer}
      vowel={vowel_of(soundtrack.seen, singer.part)}
      tuning={@mood}
      lift={@lift}
    />
  }
}

fn vowel_of(seen: Scene, part: Part) -> Vowel? {
  if not seen.is_hall_lit { return none }
  songs.round_for(try seen.rehearsal)
    .tone_at(part, seen.seconds else songs.all_singing_seconds)?.vowel
}

view Caption() {
  <figcaption role="status">
    if @is_dark {
      "The refrigerator has stopped, and so has the choir."
    } else if game.island.is_over() {
      "“Same time next week, everyone.”"
    } else if not @is_rehearsing {
      "“Take your G from the refrigerator, please.”"
    } else if @tuning == :in_tune {
      "♪ {songs.round_for(game.island.evening).title}"
    } else {
      {complaint(@tuning, towel.is_down)}
    }
  </figcaption>
}

table complaint(tuning: Tuning, is_towel_down: Bool) -> Str {
  _     | true  => "“Somebody is out of tune, and it isn't the piano.”"
  :flat | false => "“You're flat, choir! We're sinking!”"
  _     | false => "“Sharp! Come down from there!”"
}
