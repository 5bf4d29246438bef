# The Island Hum

Balance a tiny power grid by ear. The village choir takes its pitch from the refrigerator in the hall, the refrigerator hums with the mains, and the piano stays where it is. The page synthesizes all of its own sound.

It's written in Stet, whose pages are experimental.

    stet run --watch       # serves it at http://127.0.0.1:8080
    stet prove             # proves the claims
    stet test              # needs Node 22.15 or later, and Chromium
    stet test --scripts    # also listens to the built site, looks under its towel, drags its strip and crashes its browser
    stet release           # writes the site to site/dist

The sound needs https or a local address. Without it, the page says so, and can be played by its meters.

## Playing

Choose one of three evenings. Each runs from seven to eight o'clock, which takes three minutes. The paper strip shows the kettles and saws that are expected, though a few come unannounced, and has a key to its bands and its dashed line.

- **The water gate** (← →) gives up to 100 kW while the pond lasts, and then the stream's 30.
- **The diesel** (D) gives 40 kW, but needs four of the island's minutes to warm up, and over three more to take the load.
- **The heaters** (H) can wait for up to eight minutes, and take half as much again until they've caught up.
- **Put back** (1 to 5), on the notice of the posted order, lights a dark street at once if the mains are at 49.5 Hz or more. Otherwise nothing happens, and the attempt is forgotten. Streets go back last off, first on, as they do by themselves. The cut ends at that second and still counts, and any streets that are left start their minute again. It's a move like any other, and doesn't cost "All by ear".
- **The tea towel** (T) hides the meters and the trace, and gives the town clock's error only as it stood at the latest ten-minute mark. An evening counts as played by ear if it's never lifted.
- P pauses, as does leaving the tab, and M mutes on any screen.

The evening ends with its pitch trace, the town clock's error and the stars that were won. There's a star for keeping within half a hertz of 50 for 80% of the hour, one for cutting off no street, and one for a clock within five seconds. A slow clock can be won back by running a little sharp. The browser keeps each evening's best result, even through a crash. An evening that's under way, a report or a practice doesn't outlast a reload.

## Going back over the evening

- **The causes.** The report's strip also has supply and demand, when the diesel was on and the heaters postponed, and the loads that came unannounced.
- **Looking back** (← →). The report has a moment, at first eight o'clock. Click, tap or drag on the strip to choose the nearest ten seconds. The island, the hall and the figures show the start of that second, before any move made in it. The headline, the stars and the findings are always the whole evening's.
- **Listening** (L) plays on from the moment, or from seven if it's eight. It stops at eight, or on leaving the tab. Breakers and the bell sound only as time runs through them.
- **Taking over,** at any moment before eight, starts a practice from the island as it was then, and drops the later moves. A practice has a report of its own, with the real evening's pitch faintly behind, and can be taken over in turn. Giving one up returns to the report and the moment that it began from. It's never "All by ear", and never changes the logbook or the real evening's report.

## Stray clicks and taps

The page can't know what a finger meant, so it goes by when and where a press falls. A later press counts, meant or not.

- **For two seconds after eight o'clock brings up a report,** real or practice, no click or tap does anything. That includes one that began earlier.
- **For one second after a click or a tap changes the screen,** another within 40 pixels of it does nothing. The screens are the welcome, play, the pause's sheet, a practice's report and the real evening's. A press elsewhere works at once, and a change that's made by a key starts no wait.

Neither wait holds up the keys, scrolling or the island's time, and an ignored press doesn't lengthen it. A press that begins in a wait does nothing, even if it ends afterward. Quick taps on a screen that hasn't changed all count.

## Limits

- One finger works at a time.
- High contrast isn't supported.
- The letter keys need a Latin layout.
- The meter rounds, so it can read 49.50 Hz while "Put back" is still refused.

## The rules that it keeps

These are proved, for every second of every evening, whatever moves the player makes. A move is setting the gate, switching the diesel or the heaters, or putting a street back. The main claims are in [grid.stet](site/src/rules/grid.stet).

- **The frequency rises just when supply exceeds demand, and falls just when it's short,** except that it can't pass 0 or 60 Hz.
- **Protection cuts off streets in the posted order.** A street is cut off just when the frequency drops under its posted figure, and is never dark while one before it is lit. None is cut off while supply meets demand, or put back under 49.5 Hz.
- **The town clock advances by exactly the cycles generated,** to the millionth of a cycle. It shows only finished cycles, and its error is a fiftieth of a second for each of those too many or too few.
- **A dark street draws nothing.** The demand is the powerhouse's, and that of the lamps, heaters and appliances in each lit street. A cut takes at least 5 kW off the load, as rated at 50 Hz.
- **Streets come back, last off, first on.** One comes back after each unbroken minute at 49.5 Hz or more. With the mains that high, it can also be put back by hand at once, which starts the minute again. Nothing else lights a street, and any other attempt changes nothing.
- **Putting a street back never wipes out a cut,** or wins the star for the lights. It ends that street's cut at that second, and leaves the other cuts, the pitch and the clock as they were. No other move touches a street or a cut.
- **No move makes water, fuel or heat.** Each works its own control, and no other.
- **Each second uses what it should.** The pond gains the stream's water and loses the turbine's, and spills only when it's full. The diesel burns fuel just when it's on, is never on without any, and takes up its load only after four minutes of warming. The supply never adds up to more than the pond, the stream and the fuel had in them.
- **Heat that's postponed or cut off is owed in full,** and is paid back only by what the heaters add to the load, as rated at 50 Hz. They're never postponed once the water is cold.
- **The log of cuts agrees with the streets.** A street is dark just when it has a cut that hasn't ended, and each cut began under that street's posted figure. The number of cuts, and just when each began or ended by itself, are only tested.
- **The lowest and highest pitch are the evening's own,** up to and including eight o'clock.
- **No move and no second stops the grid with an error.**

These are proved of going back over an evening. The claims are in [recording.stet](site/src/rules/recording.stet) and [session.stet](site/src/rules/session.stet).

- **Every moment is kept exactly as it was played.** It comes back as the whole grid that stood at the start of that second, and no later move or second alters it.
- **A practice starts from exactly its moment,** and keeps those before it. The same moves end the same way as in the real evening, and all the rules above still hold.
- **No practice alters the real evening,** or whether it was played by ear. One that's given up leaves the practice before it as it was. "Play Monday again" and "On to Wednesday" forget them all.
- **A practice has no result for the logbook.**
- **The supply and demand that are kept for a second account for which way the pitch went in it.**

And these are proved of the sound, the towel and the stars.

- **The synthesizer is told the truth until eight o'clock:** the grid's pitch, whether the hall has light, and every kettle and saw that has power, and no other. A running diesel is given the mains' speed, and no diesel is too slow for the power that it gives.
- **The clock's ten-minute reading is exactly what its error was at the latest mark,** and nothing changes it before the next.
- **Each of the three goals is met just when it's earned,** by the time in tune, by no street having been dark, or by the clock. The clock is judged by what it shows, so one that's less than a cycle beyond five seconds fast still wins.
- **Entering a result in the logbook never loses a star,** and keeps at least those just won, under their own evening. Which of two results with equal stars it keeps is only tested.
- **No move costs "All by ear".** That it's given just when the towel was never lifted is only tested.

These are proved of the two waits, in [waits.stet](site/src/rules/waits.stet).

- **The wait at eight covers every press that begins before two seconds are up,** wherever it is, and no later one.
- **The wait after a change covers the presses that begin near it within a second,** and no others, and cuts no other wait short. That "near" is 40 pixels is only tested, as are starting each wait and stopping the presses that it covers.

**The proofs are about the rules, and not the page around them.** It's only tested that each key and button does its own job and no other, that the page draws and sounds the right figures for the right moment, and that it saves the real evening's result and nothing else. A logbook that's damaged in the browser's storage starts again from empty.

The proofs take the tables as given: the posted figures, each lamp's and appliance's watts, and each evening's loads, pond and fuel. They don't rule out an error that stops the page's other work, such as looking back or making the sound. That the page runs no second after eight o'clock, that it takes over only before then, and that a saved result is in range, are checked as it runs.

The rest is only tested:

- **The synthesizer,** by measuring its samples. The hum, the saws and each section of the choir go flat and sharp with the mains, the diesel fires as fast as it turns, and the piano holds. Each further kettle or saw adds to the sound. The hum and the saws fade on the note that they had.
- **What reaches the loudspeakers.** [test/listen.mjs](test/listen.mjs) plays the built site in Chromium, and listens to both channels. The hum and the choir follow the meter while the piano holds, and a mute or a pause is silent. An evening that's heard again has the hum that it had, and a breaker or the bell for time passing but not for a jump. It also sees that the page warns of having no sound just when it has none.
- **The tea towel.** Under it, nothing on the page tells flat from sharp but the streets' lights, the turning hands and wheel, and the ten-minute reading. [test/towel.mjs](test/towel.mjs) compares the whole page's markup in seven pairs of evenings, one flat and one sharp, none later than 7:14. One pair are practices. The same moves give the same pitch, cuts, clock and stars with the towel up or down.
- **Looking back.** [test/drag.mjs](test/drag.mjs) plays an evening of over 20,000 moves, with streets put back, and drags through its report. At every twenty seconds the pictures' markup is what it was in play, and comes promptly.
- **The pace.** The page runs twenty of the grid's seconds in each real one, at 4 to 144 frames a second, and doesn't charge for a stall.
- **Putting back, on the page.** The buttons and keys reach the right street, and only during play. It strikes no breaker. Nothing shifts as a button appears, and on a phone each is at least 44 pixels each way. On all three evenings, a busy hour with nothing put back ends as it did before there were buttons.
- **Stray presses,** by finger and by mouse, in windows of drawn sizes. In the wait at eight, a press on any of a report's controls changes nothing. Nor does one near any press that has just changed the screen.
- **Scrolling.** A swipe up or down from the gate's slider, a button or the strip changes nothing at any point, even if the finger trembles first. A sideways drag sets the gate within one of where the mouse would.
- **The blackboard** is the same during a pause as just before it, at every minute of a drawn evening and of a practice.
- The figures in the tables, and how far a surplus moves the frequency.
- Counting the stars, that all three can be won on each evening, and saving a result, even from two tabs or [just before a crash](test/crash.mjs).
- The controls, the keys, and the figures and drawings on the page.

It has been tried only in Chromium, with emulated touch. The style that keeps the gate's slider from following a scrolling finger is one that Firefox doesn't have. Its sound has been measured but not yet judged by a listener.

## Where the brief was silent

- The mains are at 50 Hz, so the hum is at 100 Hz. That's a slightly sharp G, and the piano is tuned to it.
- Demand is what the island really draws, which falls with the square of the frequency. So a small shortfall settles at a lower pitch.
- Heat is counted, and shown, at the heaters' 50 Hz rating, whatever they really draw.
- Heat that's owed at eight o'clock costs nothing.
- A diesel burns no fuel as it runs down. One that's started again meanwhile goes on shedding its load, and needs its whole warm-up.
- Saturday is meant to be hard, and its three stars needn't be within reach by ear. The kettles and saws are drawn over their streets, towel or no towel.
- Two tabs that save in the same instant may lose a result, since a browser has no lock on its storage.
- Under the towel, the clock is read every ten minutes from 7:00 to 7:50, as in "At 7:10 the town clock was 7.30 s slow". The reading is the same whether or not the towel was down at the mark, and during a pause. The running figure shows at all other times.
- A street that's cut off on the stroke of eight counts as a cut.
- A gap of over a quarter of a second between frames is a stall, and the island moves on by only that quarter.
- **A street can't be put back out of turn.** The posted order outranks the button, and no street may be dark while one before it is lit. So with four streets dark, only 4 works, and then 3. The other dark streets' buttons are greyed until their turn, and their keys do nothing.
- A button looks the same on either side of 49.5 Hz, or it would be a meter that the towel doesn't cover. A held key tries only once. In a wide window, the button stands where the notice would say "off".
- At 8:00:00 the rehearsal is over, so the singers and the pianist are at ease. The blackboard still follows the mains. During a pause they rest too, and the blackboard shows just what it did before.
- Listening can stop on any second. The arrows move ten seconds from there, and a practice can start there.
- Choosing eight o'clock while listening ends the listening, with no bell. So does going back to the real evening.
- An arrow that's still held from play at eight o'clock doesn't move the moment, until it's pressed again.
- A finger that goes up or down from the strip or the gate's slider scrolls the page, and neither chooses a moment nor moves the gate. So a finger works them only as it lifts, or once it has gone over 15 pixels sideways. The mouse works them as soon as it's pressed.
- The strip's supply, demand and switches are as they were through each second, after its moves. The figures are from before them.
- A practice that reaches eight replaces the practice that it was taken over from.
- Streets that are left come back by themselves, in the reverse order.
- The town clock shares the powerhouse's line, which is never cut, so it counts every cycle.
- The hall goes last. The choir then stops, and the pianist plays on.
- The choir sings three traditional rounds: "Oh, How Lovely Is the Evening", "Dona Nobis Pacem" and Tallis's Canon.

## The code

In site/src, rules/ has the grid, sound/ has the synthesizer, and views/ has what's drawn. The first two have no vars or views. game.stet has the state, and speaker.stet and web_audio.stet carry it to the audio thread. presses.stet stops stray clicks and taps before they reach a view. test/ has the scripts that play the built site.

The page uses Stet's look, icons, dialog and shortcuts. It leaves out data_table, because the posted order and the log of cuts are short lists whose order is their meaning. It leaves out toasts, which would cover the controls during play, and tabs, since the evenings are a choice for the buttons below them. The keys are printed by their controls, so there are no tooltips. The report's strip has one pen and neither pans nor zooms, so it leaves out range_slider, zoomable and gestures. The gate's slider leaves out gestures too, which would take every finger and leave none to scroll. It leaves out undo, which would keep a whole copy of the trace for each second.
