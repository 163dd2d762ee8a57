# Reviews

## 2027-01-09, of be6feb8

I played the built page in Chromium by key, mouse and emulated touch, in windows from 320 by 568 to
1280 by 800. I tried won and lost dances, a streak over 100, pauses in a tuck, showings from the
title and from a pause, ending one by a held key or a double click, and one on a slowed processor.
For the records I tried two tabs, reloads, and storage that was full, blocked or damaged. On the
rules, I compared the dial's green with the spark in every millisecond of 420 second tucks, and
followed the words of "Figures" for a Double at each hat. I found one bug, and none in the judging,
the marks, the showings or the kept dances. I didn't listen to the sound, or try a real phone.

### Bug: a touch on the stage also presses a button that appears under the finger

Use a touch screen, and keep the finger still. Points are in CSS pixels from the top left. At each,
there's only the stage as the finger goes down.

| Window | Input | The right answer | What it did |
|-|-|-|-|
| 740 by 360 | Start a dance, tap Pause at (653, 329), and tap there again to go on. | The dance goes on. | It pauses again as the finger lifts, however often you try. So it does at (29, 182) in 390 by 740. |
| 390 by 740 | On the title of a first visit, tap at (29, 130). | A dance starts, with sound. | A dance starts, and Sound is turned off. It's still off after a reload. A tap there in a pause switches Sound too. |
| 740 by 360 | On the title, tap at (653, 329). | A dance starts. | It starts, and is paused at once. |
| 390 by 740 | On a first visit, win a hat and fall three times. Touch (280, 285) 50 ms before the result comes up, and lift 100 ms later. | The result comes up, and that's all. | "Save the strip" is pressed, and a picture is downloaded. |

Why: README.md says that the button is "Space, a click or a touch", and that a press ends a pause.
The player never touched Pause, Sound or "Save the strip". With a mouse, the first three give the
right answer. Nothing that's been won is lost.

### For the owner to decide

README.md names each of these gaps. I tried them, and each could hurt a player.

- **A Double that's let go too soon is told to let go sooner.** "Figures" says to let go "a little
  past the bottom". At the sixth hat, a tuck from 200 to 900 ms lets go 22 degrees past it, and
  touches nothing. The coach says "That spun too far. Let go of the tuck sooner." Letting go at 850
  falls too, while holding on to 970, and tucking again from 1150 to 1350, wins a Double. From the
  second hat up, 5 and 20 degrees past the bottom always failed, and 40 always won. Should
  "Figures" say how far?
- **A tuck that began at the takeoff can be called late.** At the first hat, tuck from 0 to 1100 ms.
  He kicks and falls, and hears "That tuck came too late. Start it sooner."
- **Letting go on a spark that's drawn green can miss.** At the first hat, tuck at 500 ms. Letting
  go at a frame at 1000 wins, but 12 ms later, with that frame still up, it's "Missed!". The owner
  has already chosen this.
- **A press that's heard late can end the streak.** A tap 80 ms after a rose scores, but not if a
  frame comes 30 ms later and before the page hears it. The owner has already chosen this too.
- **With full storage, new hats are lost without a word.** I won four hats, and the page showed them
  as "Last dance". A reload brought back the three of the dance before. Should the page say that it
  couldn't keep them, while "Save the strip" still can?
- **On a phone that's held sideways, the title's "Last dance" can't be seen.** At 740 by 360 it's
  below the screen, and a swipe toward it starts a dance. The decision in README.md covers only the
  time during a dance.
- **The shortest calls of a showing are too brief to follow.** The Triple's two calls of "Let go"
  after a tuck were each up for less than 140 ms.

## 2027-01-09, of 70d5d30

This is a second look at the same code, so the bug above is still open. In Chromium, I tried the
title, the pause and two results in 150 windows at three of the browser's font sizes. I also tried a
scrolled page, the light theme, forced colors, a resize in a tuck, two mouse buttons at once, Tab,
Space and Escape in "Figures", going away and coming back, and 2,400 random presses, pauses and
clicks. I looked at a saved picture of seven hats. The fiddle's beats were timed within 25 ms of the
roses, after a pause and after muting too. I found three bugs, and none loses a hat that's been won.
I didn't listen to the sound, or try a real phone or a screen reader.

### Bug: with a larger font in the browser, the buttons of the title and the result are cut off

Set Chromium's font size to "Very large", which is 24 px, and leave the zoom at 100%.

| Window | Input | What it did |
|-|-|-|
| 1366 by 650 | Open the page for the first time. | "Start dancing" and "Figures" can't be seen. They begin 70 px below the stage's edge. |
| 1366 by 650 | Win seven Singles, and wait for the result. | "Dance again" and "Save the strip" can't be seen. Neither the wheel nor a click on the stage helps. Only the keyboard or a reload gets you on. |
| 360 by 650, by touch | The same. | At most a pixel or two of those buttons shows. Neither a swipe nor a tap on the stage helps, so it takes a reload to dance again. |
| 1366 by 650, at "Large" (20 px) | The same. | Only the top 15 px of those buttons' 44 show. |

The right answer is that each button is in view, or can be scrolled to. README.md says that "no
button is covered or cut off", and at the result, "Dance again" is the only way to start by mouse or
by touch. At the usual 16 px, no button was cut off in any of the windows.

### Bug: Space starts a dance with the hat and the green above the top of the window

In a window of 1280 by 500, win a hat and fall three times. Scroll down by the wheel to see the
strip, and press Space to dance again.

The right answer is that the stage comes back into view, as it does for "Dance again", "Dance on"
and "Show me". The player has to see the dial to know when to let go.

The page stays scrolled. The coach says "Let go in the green!", while the green, most of the hat and
most of the scoreboard are off the screen. At 740 by 360, so is the leaping dancer. Space on a
scrolled title, or in a scrolled pause, leaves the page scrolled too. The player has to scroll back
by hand, with the dance running.

### Bug: letting go of the mouse isn't heard while its right button is down

At the second hat, with full momentum and a full crouch, press the left button 200 ms after the
takeoff. Press the right one too at 500. Let go of the left at 650, and of the right at 850.

The right answer is a Single for 16 marks, as it is without the right button. README.md says that
"the button comes up when you let go", and a right click by itself does nothing.

He stays tucked until the right button comes up. He falls, loses a try, and is told "That spun too
far. Let go of the tuck sooner." A crouch sticks in the same way.

### For the owner to decide

- **"Dance on" drops a tuck, which can cost a try.** README.md names this. At the second hat, I
  tucked at 200 ms, left the window at 400, and came back by "Dance on". He fell, with the advice
  "Tuck for longer". The coach does call "Hold to tuck!", and a new tuck within 600 ms still won.
  Should the pause say that a press on the stage keeps the tuck?
