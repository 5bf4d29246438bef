# The Island Hum

The Island Hum is a game in a web page, in which you balance a tiny power grid by ear. The village choir takes its pitch from the refrigerator in the hall, the refrigerator hums with the mains, and the piano stays where it is. So when the power runs short, you hear the choir go flat. The page synthesizes all of its own sound.

## Your first evening

The page is written in Stet, whose pages are experimental, and needs Node 22.15 or later. Start it from this folder:

    stet run --watch

1. Open http://127.0.0.1:8080. Press "Too little power" and "Too much" to hear what a mistake sounds like.
2. Leave Monday chosen, and press "Play with the meters".
3. Touch nothing for three minutes. The kettles go on at 7:04, the choir sinks, and at 7:16 Quarry Road loses its lights.

At eight o'clock, the report says:

    The pianist would like a word.  ☆☆☆
    The town clock is 67.56 s slow
    In tune for 25% of the hour
    7 power cuts

Now press "Play Monday again", and do better. Open the water gate with → when the choir sinks, and close it with ← when it climbs. Once that's easy, try "Play by ear".

## The rules

### An evening

There are three evenings, and each runs from seven to eight o'clock in three minutes. The paper strip shows the kettles and saws that are expected, though a few come unannounced, and has a key to its bands and its dashed line. Saturday is meant to be hard, and its three stars needn't be within reach by ear.

The mains should be at 50 Hz. Demand is what the island really draws, which falls with the square of the frequency, so a small shortfall settles at a lower pitch. The town clock shares the powerhouse's line, which is never cut.

P pauses, as does leaving the tab. A gap of over a quarter of a second between frames is a stall, and the island moves on by only that quarter.

### The controls

A *move* is setting the gate, switching the diesel or the heaters, or putting a street back. A held key keeps winding the gate, but makes any other move only once.

- **The water gate** (← →) gives up to 100 kW while the pond lasts, and then the stream's 30.
- **The diesel** (D) gives 40 kW, but needs four of the island's minutes to warm up, and over three more to take the load. It burns no fuel as it runs down. If it's started again meanwhile, it goes on shedding its load, and needs its whole warm-up.
- **The heaters** (H) can wait for up to eight minutes, and then take half as much again until they've caught up. Heat is counted and shown at their 50 Hz rating. Any that's still owed at eight costs nothing.

### The streets

A street is cut off just when the frequency drops under its figure on the posted order, and is never dark while one before it is lit. Streets come back last off, first on, one after each unbroken minute at 49.5 Hz or more.

"Put back" (1 to 5) lights the next street at once if the mains are that high, and the minute starts again. That street's cut ends at that second, and still counts. Any other attempt changes nothing. So with four streets dark, only 4 works, and then 3.

Each dark street has a button on the notice, which is greyed until its turn. In a wide window, it stands where the notice would say "off".

### The tea towel

The towel (T) hides the meters and the trace. It gives the town clock's error only as it stood at the latest ten-minute mark, from 7:00 to 7:50, whether or not the towel was down then. The kettles and saws still show over their streets. "Put back" looks the same on either side of 49.5 Hz, or it would be a meter too.

An evening is "All by ear" if the towel is never lifted.

### The hall

The hum is at twice the mains' frequency. That's a slightly sharp G, and the piano is tuned to it. The choir sings "Oh, How Lovely Is the Evening", "Dona Nobis Pacem" or Tallis's Canon. The hall is the last to be cut off, and then the choir stops and the pianist plays on.

The singers and the pianist rest during a pause and at eight o'clock, but the blackboard still follows the mains. M mutes on any screen.

### The stars

There's a star for keeping within half a hertz of 50 for 80% of the hour, one for cutting off no street, and one for a clock within five seconds. A cut on the stroke of eight counts. The clock is judged by the finished cycles that it shows, and a slow one can be won back by running a little sharp.

The browser keeps each evening's best result in a logbook, even through a crash.

### The report

The report's strip has the pitch, the supply and demand, when the diesel was on and the heaters postponed, and the unannounced loads. It shows each second after that second's moves.

The report also has a *moment*, which is at first eight o'clock. Click, tap or drag on the strip to choose the nearest ten seconds, or step by ten with ← and →. An arrow that's still held from play does nothing until it's pressed again. The island, the hall and the figures show the start of that second, before its moves. The headline, the stars and the findings are always the whole evening's.

Listening (L) plays on from the moment, or from seven if it's eight, and can be stopped on any second. It ends at eight, on choosing eight, and on leaving the tab or the report. Breakers and the bell sound only as time runs through them.

### Practices

Taking over, at any moment before eight, starts a *practice* from the island as it was then, and drops the later moves. A practice has its own report, with the real evening's pitch faintly behind, and is never "All by ear".

A practice can be taken over in turn, and the new one replaces it on reaching eight. Giving one up returns to the report and the moment that it began from. Going back to the real evening, or on to another, forgets them all.

### Clicks, taps and swipes

The page can't know what a finger meant, so it has two waits.

- For two seconds after eight o'clock brings up any report, no click or tap does anything, even one that began earlier.
- For one second after a click or a tap changes the screen, another within 40 pixels of it does nothing. The screens are the welcome, play, the pause, a practice's report and the real evening's. A change that's made by a key starts no wait.

A press that begins in a wait does nothing, however late it ends, and doesn't lengthen the wait. Every other press counts. Neither wait holds up the keys, scrolling or the island's time.

A finger that goes up or down from the gate's slider or the strip only scrolls the page. So a finger works them as it lifts, or once it has gone over 15 pixels sideways. The mouse works them as soon as it's pressed.

## Limits

- The page has been tried only in Chromium, with emulated touch. Its sound has been measured, but not yet judged by a listener.
- Firefox lacks the style that keeps the gate's slider from following a scrolling finger.
- The sound needs https or a local address. Without it, the page says so, and can be played by its meters.
- One finger works at a time, the letter keys need a Latin layout, and high contrast isn't supported.
- The meter rounds, so it can read 49.50 Hz while "Put back" is still refused.
- An evening that's under way, a report or a practice doesn't outlast a reload.
- A damaged logbook starts again from empty. Two tabs that save in the same instant may lose a result.

## What's proved

These hold for every second of every evening or practice, whatever moves are made. The main claims are in [grid.stet](site/src/rules/grid.stet).

- **The frequency** rises just when supply exceeds demand, and falls just when it's short, except that it can't pass 0 or 60 Hz. The lowest and highest pitch are the evening's own.
- **The town clock** advances by exactly the cycles generated. Its error is a fiftieth of a second for each finished cycle too many or too few, and the towel's reading is exactly what that was at the latest mark.
- **The streets** go off and come back just as "The streets" says, and none is cut off while supply meets demand. A dark street draws nothing, a lit one counts in full, and a cut takes at least 5 kW off the load at 50 Hz.
- **The log of cuts** has an open cut for just the dark streets, and each cut began under its street's figure. No move wipes one out.
- **Water, fuel and heat** are all accounted for. No move makes any, and each works its own control and no other. The pond gains the stream's water, loses the turbine's, and spills only when it's full. The supply never adds up to more than the pond, the stream and the fuel had in them. The diesel burns fuel just when it's on, and takes up its load only once it's warm. Heat that's postponed or cut off is owed in full, and only the heaters pay it back. They never wait once the water is cold.
- **No move and no second stops the grid with an error.**
- **Every moment** is kept exactly as it was played, with a supply and demand that account for which way the pitch went.
- **A practice** starts from exactly its moment, and the same moves end the same way. It never alters the real evening, and has no result for the logbook.
- **The synthesizer is told the truth** until eight o'clock about the pitch, the hall's light and the kettles and saws that have power. A running diesel is given the mains' speed, and none is too slow for the power that it gives.
- **Each star's goal** is met just when it's earned. Entering a result in the logbook never loses a star, and keeps at least those just won. No move costs "All by ear".
- **Each wait** covers just the times that it should, and the wait after a change cuts no other short.

The proofs take the tables as given, which are the posted figures, the watts, and each evening's loads, pond and fuel. They don't rule out an error in the page's other work, such as looking back or making the sound. The page checks as it runs that no second comes after eight o'clock, that it takes over only before then, and that a saved result is in range.

## What's only tested

The proofs are about the rules, and not the page around them. All of this is only tested:

- **The rest of the rules.** That means the tables, how far a surplus moves the frequency, the number of cuts, and just when each began or ended by itself. It also means counting the stars, that all three can be won on each evening, when "All by ear" is given, and which of two results with equal stars is kept.
- **The page.** Each key and button does its own job and no other, the right figures are drawn for the right moment, and time keeps its pace at 4 to 144 frames a second. Nothing shifts as a "Put back" appears, and on a phone each is at least 44 pixels each way.
- **Presses and swipes.** The waits start when they should, reach 40 pixels and stop the presses that they cover, in windows of many sizes. A sideways drag sets the gate within one of where the mouse would.
- **The sound.** The synthesizer's samples are measured, and [listen.mjs](test/listen.mjs) listens to the built site. The hum, the saws, the diesel and the choir follow the mains while the piano holds. A mute or a pause is silent, putting a street back strikes no breaker, and an evening that's heard again sounds as it did.
- **The towel.** It changes nothing about the evening. Under it, nothing on the page tells flat from sharp but the streets' lights, the turning hands and wheel, and the ten-minute reading. [towel.mjs](test/towel.mjs) compares the markup of seven pairs of evenings, none later than 7:14.
- **Looking back.** [drag.mjs](test/drag.mjs) makes over 20,000 moves, and then finds the report's pictures prompt, and just as they were in play.
- **Saving.** The page saves the real evening's result and nothing else, even from two tabs or [just before a crash](test/crash.mjs). An earlier version's logbook still opens.

## The code

    stet prove             # proves the claims
    stet test              # runs the tests, which need Chromium
    stet test --scripts    # also runs the scripts in test/, which play the built site
    stet release           # writes the site to site/dist

In site/src, rules/ has the grid and sound/ has the synthesizer, and neither has any vars or views. views/ has what's drawn, starting from app.stet. The files beside those have the page's state:

| File | What it has |
|-|-|
| game.stet | The screen that's up, the evening that's being played, and every way between screens |
| moment.stet | The report's moment, and listening |
| pace.stet, towel.stet, samples.stet | The speed of time, the towel, and the welcome's samples |
| saving.stet | The logbook's place in the browser's storage |
| keys.stet, presses.stet | The keyboard, and stopping stray clicks and taps |
| soundtrack.stet | What's to be heard, which speaker.stet and web_audio.stet carry to the audio thread |

The page tests share the helpers in playing.tests, pressing.tests and sent.tests.

The page uses Stet's look, icons, dialog and shortcuts, and leaves out these parts:

- It has no data_table, because the posted order and the log of cuts are short lists whose order is their meaning.
- It has no toasts, which would cover the controls, and no tooltips, since the keys are printed by their controls.
- It has no tabs, since the evenings are a choice for the buttons below them.
- It has no range_slider or zoomable, since the strip has one pen and neither pans nor zooms.
- It has no gestures, which would take every finger and leave none to scroll.
- It has no undo, which would keep a whole copy of the trace for each second.
