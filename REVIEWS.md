# Reviews

## 2027-01-08, at 1b92680

### Bugs

**1. On a phone, a tap that's meant for the gate at eight o'clock throws the evening's report away.**

- **Input.** On a touch screen of 390 by 844, play Monday with the meters. From 7:59, keep tapping the gate's + ("Open the gate a little"), as a keeper would to win back a slow clock. Let one or two taps land after eight.
- **Right answer.** The report stays up, with its pitch trace and the clock's error. SPEC.md says that the evening ends with those, and the player never chose to leave them. README.md already keeps a held arrow from acting on the report.
- **What it did.** The tap pressed "On to Wednesday", and the welcome screen came up. The report had been there for 0.14 s with a tap every 0.8 s, and for 0.4 s with one every 0.4 s. Nothing brings it back, so the trace, the clock's error, looking back and practicing are lost for that evening. The logbook does keep its result.
- **Where.** I saw it in real time at 390 by 844 and 375 by 667. With the frames stepped by hand, it also happened at 320 by 640, 360 by 740 and 430 by 932, and by ear at 320 and 360 wide. At 360 and 375 wide, the gate's − does the same through "Play Monday again". It didn't happen at 412 by 915, or at 768 wide and over.

**2. During a pause, the blackboard shows the choir in tune, whatever the mains are.** This is small, and the last closing note mentions it.

- **Input.** Play Monday with the meters, set the gate to 100 at once, and pause at 7:10. At 1280 by 800, the blackboard and the meter are both in sight beside the sheet.
- **Right answer.** The choir is above the piano, as it was just before the pause. The ticket calls the same thing at 8:00:00 a blemish, and says that the blackboard should follow the mains there "as at any other moment".
- **What it did.** The choir is level with the piano, while the meter says 60.00 Hz and 316 cents sharp.

### For the owner to decide

- **Should a street go back out of turn?** On an idle Monday at 7:46:00, four streets are dark and the mains are at 49.92 Hz. Keys 1, 2 and 3 do nothing, and their buttons are grey. The ticket says that a dark street "is lit at once" at 49.5 Hz or more, and names no order. README.md chose to keep the rule that no street is dark while one before it is lit. So a keeper can't have Quarry Road's 7 kW without first taking Manse Brae's 33.
- **Are the "Put back" buttons big enough on a large tablet?** On a touch screen of 1180 by 820, each is 53 by 20 pixels. The ticket asks only about phones.
- **Should a damaged logbook be mentioned?** With its saved text cut short, the page shows no stars and says nothing. The next result starts a new logbook. The old text is kept aside in the browser's storage, but the page has no way to it. I had to damage it by hand.

### What I tried, and found right

All of it was on the built site, in Chromium alone. The sound was measured, and not listened to.

- Nine evenings and eighteen practices of random keys, clicks and pauses, with 72 streets put back, against a model that I wrote from the rules. About 2,400 comparisons of the meters, cuts, clock, reports and moments all agreed. No practice changed the logbook or the real report.
- The gate shut all evening, 60 Hz, a dry pond and an empty tank. The hum followed the mains from 44 to 60 Hz, in play, heard again and in a practice. A pause, a mute and a report were silent.
- A double click or tap on "Back to the real evening", at twelve sizes. The number pad, Caps Lock, and keys after the focused button had gone.
- The controls' places through an evening, at thirteen sizes. None moved as a "Put back" appeared. On a phone, the diesel's and heaters' buttons do drop by 22 pixels when the pond runs dry.
- Two tabs that finish one after the other, which keep the better result. Storage that's full or blocked, which the page warns of.
- Four slips planted in a copy, which left every claim proved: a street's second cut reusing its first entry in the log, a put-back costing "All by ear" on the page, every result being entered as by ear, and looking back reaching the code that saves. The program has none of them. README.md now says that these things are only tested.

## 2027-01-08, again, at 5028918

The code is the same as in the review above, so its bugs and questions are still open.

### Bugs

**1. On a phone, a double tap on "Carry on" throws the water gate nearly wide open.**

- **Input.** On a touch screen of 375 by 667, play Monday with the meters, and pause at 7:01. Tap the middle of "Carry on" twice, about a fifth of a second apart.
- **Right answer.** The evening goes on as it was left, as it does after one tap: the gate is at 56, and five seconds later the mains are at 50.00 Hz. The player never reached for the gate. Where the same second tap lands on the diesel's or the heaters' button, it's ignored.
- **What it did.** The second tap set the gate to 93. Five seconds later the mains were at 52.14 Hz, far out of tune, with the pond draining. It happens by ear too, where no meter shows the harm.
- **Where.** Also at 360 by 640, 390 by 664 and 393 by 659. Not at 375 by 553, 390 by 844, 412 by 730, 412 by 915 or 430 by 740.

**2. A double click or tap on "Give up this practice" loses the moment that the practice began from.** This is small.

- **Input.** On a touch screen of 390 by 844, take over an idle Monday at 7:30:00. Pause, and tap the middle of "Give up this practice" twice.
- **Right answer.** The report is at 7:30:00. README.md says that giving up "returns to the report and the moment that it began from".
- **What it did.** The second tap reached the strip, and the report was at 7:20:00. With a mouse at 1920 by 950 it was at 7:30:40, which is easy to miss before taking over again.
- **Akin to it.** At 375 by 667, a double tap on the lower edge of "Back to the real evening" gave 7:43:00, and not 8:00:00. At that size, two taps on "Give up this practice" half a second apart pressed "Play Monday again", so the real evening's report was lost, as in the first review's bug 1. Quicker ones didn't.

### For the owner to decide

- **Should a swipe up from the gate's slider scroll the page?** At 390 by 664, the meter and every "Put back" are below the screen, and the slider is near its foot. A swipe straight up from the slider's right end set the gate from 56 to 88, and didn't scroll. The report's strip does let such a swipe through.
- **Should two thumbs work at once?** With one finger on the gate's slider, another's tap on "Start the diesel" did nothing.
- **Should the page work in high contrast?** With forced colors on a dark theme, the gate's slider can't be seen at all, so nothing shows where the gate is set. The pitch trace is dark blue on black, and the key loses its swatches.
- **Should the meter round up to the figure for "Put back"?** On an idle Monday at 7:24:45 it reads 49.50 Hz, and 1 does nothing, since the mains are just under that. It works a second later.
- **Should the letter keys work on a keyboard that isn't Latin?** With a Russian layout, the key in D's place did nothing.

### What I tried, and found right

All of it was on the built site, in Chromium alone, with touch, layouts and colors emulated. The sound was measured, and not listened to. I read the rules and saw no fault, but didn't repeat the first review's comparison with a model.

- What lies under each button that changes the screen, at thirteen sizes. A quick second click or tap that landed on another button was ignored each time I tried it, so one on "Play by ear" doesn't lift the towel. A click outside the pause's sheet works no control.
- Quick repeated clicks and taps on +, on the heaters, and on "Put back" as the mains rose through 49.5 Hz.
- Pausing in the middle of a drag of the gate, letting go of a drag off the strip, keys after the focused button was greyed, and a French keyboard's shifted digits.
- Taking over while listening, also at 25 timings around the last second, and giving up afterward.
- Another tab brought to the front, and leaving the page and coming Back. Both paused the practice, and kept it.
- Killing the browser as soon as the report was up, which kept the result.
- Sound at five sample rates from 8 to 192 kHz, where the hum was within 0.1 Hz of twice the mains. After a pause, the sound takes about two seconds to die away.
- A processor slowed six times, which gave 25 frames a second or more. Sixty practices in a row, which left the page's memory under 7 MB.
