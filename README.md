# The Island Hum

Balance a tiny power grid by ear. The village choir takes its pitch from the refrigerator in the hall, the refrigerator hums with the mains, and the piano stays where it is. The page synthesizes all of its own sound.

It's written in Stet, whose pages are experimental.

    stet run --watch    # serves it at http://127.0.0.1:8080
    stet prove          # proves the claims
    stet test           # needs Node 22.15 or later, and Chromium
    stet release        # writes the site to site/dist

The sound needs https or a local address. Without it, the page says so, and can be played by its meters.

## Playing

Choose one of three evenings. Each runs from seven to eight o'clock, which takes three minutes. The paper strip shows the kettles and saws that are expected, though a few come unannounced.

- **The water gate** (← →) gives up to 100 kW while the pond lasts, and then the stream's 30.
- **The diesel** (D) gives 40 kW, but needs four of the island's minutes to warm up, and over three more to take the load.
- **The heaters** (H) can wait for up to eight minutes, and take half as much again until they've caught up.
- **The tea towel** (T) hides the meters and the trace. An evening counts as played by ear if it's never lifted.
- P pauses, as does leaving the tab, and M mutes.

The evening ends with its pitch trace and the town clock's error. There's a star for keeping within half a hertz of 50 for 80% of the hour, one for cutting off no street, and one for a clock within five seconds. A slow clock can be won back by running a little sharp. The browser keeps each evening's best result, but not an evening that's under way.

## The rules that it keeps

These are proved, for every second of every evening, whatever the player does. The main claims are in [grid.stet](site/src/rules/grid.stet).

- **The frequency rises just when supply exceeds demand, and falls just when it's short,** except that it can't pass 0 or 60 Hz.
- **Protection cuts off streets in the posted order.** A street is cut off just when the frequency drops under its posted figure, and is never dark while one before it is lit. None is cut off while supply meets demand, or put back under 49.5 Hz.
- **The town clock advances by exactly the cycles generated,** to the millionth of a cycle. Its error is a fiftieth of a second for each whole cycle too many or too few.

It's also proved, of each part by itself, that the turbine uses only the water that the pond and the stream have, that the diesel is never on without fuel, that heaters are never postponed once the water is cold, and that entering a result in the logbook never costs a star. The proofs are about calls that return, and don't rule out a panic.

The rest is only tested:

- That the grid runs each of those parts once a second.
- Adding up the supply and the demand, restoring a street after a steady minute, making up postponed heat, and the log of cuts.
- That the pitch you hear follows the frequency. The tests measure the synthesizer's samples, and find that the hum, the saws and the choir sink while the piano holds.
- The stars, and that all three can be won on each evening.
- The controls, the keys, and the figures and drawings on the page.

It has been tried only in Chromium, and its sound has been measured but not yet judged by a listener.

## Where the brief was silent

- The mains are at 50 Hz, so the hum is at 100 Hz. That's a slightly sharp G, and the piano is tuned to it.
- Demand is what the island really draws, which falls with the square of the frequency. So a small shortfall settles at a lower pitch.
- Streets come back by themselves, in the reverse order.
- The town clock shares the powerhouse's line, which is never cut, so it counts every cycle.
- The hall goes last. The choir then stops, and the pianist plays on.
- The choir sings three traditional rounds: "Oh, How Lovely Is the Evening", "Dona Nobis Pacem" and Tallis's Canon.

## The code

In site/src, rules/ has the grid, sound/ has the synthesizer, and views/ has what's drawn. The first two have no vars or views. game.stet has the state, and speaker.stet and web_audio.stet carry it to the audio thread.

The page uses Stet's look, icons, dialog and shortcuts. It leaves out data_table, because the posted order and the log of cuts are short lists whose order is their meaning. It leaves out toasts, which would cover the controls during play, and tabs, since the evenings are a choice for the buttons below them. The keys are printed by their controls, so there are no tooltips.
