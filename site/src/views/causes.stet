// What a report's strip adds to the pitch: the power, the two switches and the unannounced loads.
import ../rules/causes { Cause, Spell, spells }
import ../rules/evenings { Evening }
import ../rules/recording { Recording }
import ./chart { across, seconds_per_point }
import ./words

// The drawing's units are seconds across, and watts up from the bottom.
pub view Power(played: Recording) {
  live causes = played.causes + [Cause.of(played.grid)]
  live top = top_of_scale(@causes)

  <div class="power">
    <svg
      viewBox="0 {-@top} {evenings.seconds_long} {@top}"
      preserveAspectRatio="none"
      role="img"
      aria-label="Supply and demand since seven o'clock"
    >
      for second in 600..evenings.seconds_long by 600 {
        <path class="rule" d="M {second} 0 V {-@top}"/>
      }
      for watts in [0, @top / 2, @top] {
        <path class="rule" d="M 0 {-watts} H {evenings.seconds_long}"/>
      }
      <polyline class="supply" points={points(@causes.map(it => it.supply))}/>
      <polyline class="demand" points={points(@causes.map(it => it.demand))}/>
    </svg>
    for watts in [@top, @top / 2, 0] {
      <span class="scale" style.bottom="{watts * 100 / @top}%">{words.kilowatts(watts)}</span>
    }
  </div>
}

// This is a round figure, and so is its half.
fn top_of_scale(causes: [Cause]) -> Int {
  most = causes.map(it => max(it.supply, it.demand)).max() else 0
  (most / 20_000 + 1) * 20_000
}

// A switch makes the demand jump, so a line also takes in both sides of each sudden change.
fn points(watts: [Int]) -> Text {
  var text = ""
  for second, now in watts {
    neighbors = watts[max(second - 1, 0)..min(second + 2, watts.size)]
    if second % seconds_per_point == 0 or neighbors.any(other => (other - now).abs() > 1000) {
      text.add("{second},{-now} ")
    }
  }

  text
}

pub view Switches(causes: [Cause]) {
  <Lane name="Diesel on" spells={spells(causes.map(it => it.is_diesel_on))} class="diesel-on"/>
  <Lane
    name="Heaters postponed"
    spells={spells(causes.map(it => it.are_heaters_postponed))}
    class="heaters-postponed"
  />
}

view Lane(name: Str, spells: [Spell], ...ol) {
  <ol class="lane" aria-label={name} ...>
    for spell in spells key spell.from {
      label = "{name}, {words.time_of_day(spell.from)} to {words.time_of_day(spell.until)}"
      <li
        title={label}
        style.left="{across(spell.from)}%"
        style.width="{across(spell.until - spell.from)}%"
      >
        <span class="sr-only">{label}</span>
      </li>
    }
  </ol>
}

// These overlap the expected loads, so they have rows of their own.
pub view Unannounced(evening: Evening, second: Int) {
  <ol class="unannounced" aria-label="Unannounced loads">
    for i, happening in evening.happenings() if happening.notice is none key i {
      <li
        class.current={happening.switched_on(second) > 0}
        style.--minute="{happening.minute}"
        style.--seconds="{happening.end_second() - happening.start_second()}"
      >
        <span class="sr-only">"{words.time_of_day(happening.start_second())} "</span>
        <span class="label">"Unannounced " <b>{words.kilowatts(happening.peak_watts())}</b></span>
      </li>
    }
  </ol>
}

pub view CausesKey() {
  <span class="swatch supply">"Supply"</span>
  <span class="swatch demand">"Demand"</span>
  <span class="swatch diesel-on">"Diesel on"</span>
  <span class="swatch heaters-postponed">"Heaters postponed"</span>
}
