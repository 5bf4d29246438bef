// The recorder's paper strip. It has the pitch so far, and below that what's expected tonight.
import ../rules/demand { Happening }
import ../rules/evenings { Evening }
import ../rules/grid { Grid }
import ../rules/mains { hertz, nominal }
import ../rules/protection { Street }
import ../rules/verdict { in_tune_within }
import ./words

pub const seconds_per_point = 5

// This is the strip during play. A report's is made from the same parts.
pub view Chart(grid: Grid, shows_trace: Bool) {
  <Paper>
    <Plot grid={grid} shows_trace={shows_trace}><Pen second={grid.second()}/></Plot>
    <Diary evening={grid.evening} second={grid.second()}/>
    <Key/>
  </Paper>
}

pub view Paper(children: view()) {
  <section class="chart paper" aria-label="The pitch trace">children()</section>
}

// The drawing's units are seconds across, and thousandths of a hertz down from 50. The pitch of
// the evening `behind` is drawn faintly.
pub view Plot(grid: Grid, shows_trace: Bool, behind: Grid? = none, children: view()) {
  live reach_behind = if behind is some(real) { reach_of(real.trace) } else { least_reach }
  live reach = if shows_trace { max(reach_of(grid.trace), @reach_behind) } else { least_reach }
  live first_cut = Street.all[0].cut_below

  <div class="plot">
    <svg
      viewBox="0 {-@reach} {evenings.seconds_long} {2 * @reach}"
      preserveAspectRatio="none"
      role="img"
      aria-label="The pitch since seven o'clock"
    >
      <rect
        class="in-tune"
        y={depth(nominal + in_tune_within)}
        width="100%"
        height={2 * depth(nominal - in_tune_within)}
      />
      for i, outage in grid.outages key i {
        <rect
          class="outage"
          x={outage.from}
          y={-@reach}
          width={(outage.until else grid.second()) - outage.from}
          height="100%"
        />
      }
      for second in 600..evenings.seconds_long by 600 {
        <path class="rule" d="M {second} {-@reach} V {@reach}"/>
      }
      <path class="piano" d="M 0 0 H {evenings.seconds_long}"/>
      <path class="first-cut" d="M 0 {depth(@first_cut)} H {evenings.seconds_long}"/>
      if behind is some(real) { <polyline class="faint-trace" points={points(real)}/> }
      if shows_trace { <polyline class="trace" points={points(grid)}/> }
    </svg>
    for level in labeled_levels(@reach) {
      <span class="level" style.top="{50 + depth(level) * 50 / @reach}%">
        {words.hertz(level, places: 0)}
      </span>
    }
    for second in 600..evenings.seconds_long by 600 {
      <span class="hour" style.left="{across(second)}%">{words.time_of_day(second)}</span>
    }
    if not shows_trace { <p class="withheld">"The trace is kept until eight."</p> }
    children()
  </div>
}

pub view Pen(second: Int, ...div) {<div class="pen" style.left="{across(second)}%" ...></div>}

pub view Diary(evening: Evening, second: Int) {
  <ol class="diary" aria-label="Expected tonight">
    for i, happening in evening.happenings() key i {
      if happening.notice is some(notice) {
        <Entry happening={happening} notice={notice} second={second}/>
      }
    }
  </ol>
}

pub view Key(has_faint_line: Bool = false, children: view()) {
  <p class="key">
    <span class="green-band">"In tune"</span>
    <span class="dashed-line">"Cuts start below"</span>
    <span class="red-band">"Street cut off"</span>
    if has_faint_line { <span class="faint-line">"The real evening"</span> }
    children()
  </p>
}

view Entry(happening: Happening, notice: Str, second: Int) {
  <li
    class.current={happening.switched_on(second) > 0}
    style.left="{across(happening.start_second())}%"
    style.width="{across(happening.end_second() - happening.start_second())}%"
  >
    <span class="sr-only">"{words.time_of_day(happening.start_second())} "</span>
    <span class="notice">"{notice} "</span>
    <b>{words.kilowatts(happening.peak_watts())}</b>
  </li>
}

pub fn across(seconds: Int) -> F64 { F64(seconds * 100) / F64(evenings.seconds_long) }

fn depth(frequency: Int) -> Int { (nominal - frequency) * 1000 / hertz }

const least_reach = 2600

// Returns how far the paper has to reach on each side of 50 Hz, to hold the whole trace.
fn reach_of(trace: [Int]) -> Int {
  farthest = max(depth(trace.min() else nominal), -depth(trace.max() else nominal))
  max(farthest + farthest / 10, least_reach)
}

// The labels move out as the paper grows, so that they never run into each other.
fn labeled_levels(reach: Int) -> [Int; 3] {
  apart = reach / 2400 * 2 * hertz
  [nominal + apart, nominal, nominal - apart]
}

// The line ends at this moment's frequency, which the trace hasn't got yet.
fn points(grid: Grid) -> Text {
  var text = ""
  for second in 0..grid.second() by seconds_per_point {
    text.add("{second},{depth(grid.trace[second])} ")
  }

  text + "{grid.second()},{depth(grid.frequency)} "
}
