# Reviews

## 2027-01-09, at b1e3be3

Three bugs, all in the layout or the keys. I found no wrong verdict, count, star or record.

### What I tried

- **The built site in Chromium,** by keys, mouse and touch: held keys across a pause, Caps Lock, a lost
  focus, nine odd or damaged saves, and storage that's full or blocked. In 20 windows, I checked which
  button comes up under a finger that taps twice. The worst was a strip of Scuff one pixel wide.
- **The proved rules.** 240 shifts of random skating, by day and night, checking the coats, the tin and
  "To go" at every tick. 3,000 random patterns against a finer model of my own, with the hump that each
  failure names. On the page, the first and last panels of every slide, by day and night.
- Not tried: other browsers, a real phone, how it sounds, or two tabs at once, which the tests cover.

### Bugs

1. **On a small phone on its side, the apprentice can't be seen.**
   - Input: in a touch window of 568x320, tap "Start the shift", and skate over the Tiddler's hump.
   - Right: she's in view, as she is at 667x320. The game is steering her and scuffing the panel under
     her slippers, and the last ticket names this window as one to support.
   - Seen: the plan fills the width from 68 to 168 pixels down, and she's behind it, both at the top and
     on the hump. It's the same at 592x336. At 568x260 the panels under her are hidden too. An earlier
     closing note mentions this, but README.md doesn't.
2. **After a save fails, its notice blocks the skating buttons, and its "Dismiss" is all but invisible.**
   - Input: in a touch window of 390x664, with the browser's storage full, pass the Tiddler and tap
     "Play again".
   - Right: she can skate on, or can see how to clear the notice. A phone has no other controls.
   - Seen: "Your changes couldn't be saved on this device." lies over all four buttons. It's still there
     a minute later, and taps on them do nothing. "Dismiss" works, but it's cream (255, 244, 220) on
     off-white (241, 240, 237), a contrast of about 1.04 to 1, in light and dark mode alike.
3. **T and M do nothing on a Russian keyboard.** This one is small, since both have buttons.
   - Input: during a shift, press the T key as that layout sends it (code `KeyT`, key "е"). On the first
     screen, press M (code `KeyM`, key "ь").
   - Right: the whistle blows, and the sound is switched, as README.md and "How to play" say. The layout
     has no other T or M.
   - Seen: nothing happens.

### For the owner to decide

These are gaps that README.md names, and that a player could meet.

- **The Kraken and the Leviathan have no "To go" gauge,** though the ticket asks for one on day shifts.
  The question is still open at the top of README.md.
- **One damaged entry costs every star and record.** With `{"best":[["camel",3],["kraken",9]]}` saved,
  passing the Tiddler leaves only its stars. The old text is kept under "progress.unread", but the game
  has no way to bring it back.
- **A near miss can go either way.** In 4 of the 3,000 patterns, the game passed a slide that the finer
  model failed. For example, on the Tiddler with three coats on panels 3 to 6 and two on 21 and 22, denim
  passes at 17.9 km/h, where the model has 18.1 against a limit of 18. Every ride on which they differed
  was within 3 cm of fall of going the other way.

## 2027-01-09, at 0f60b2b

A second look at the same code, where the review above didn't look. Four more bugs, none in the rules.
I didn't try its three again.

### What I tried

All of it was on the built site in Chromium, with touch emulated.

- **284 whole shifts by the keyboard,** on all six slides by day and night, beside a copy of the rules
  in Python. They had touch-ups, clocks that ran out, 737 pauses and changes of window size. The gauges,
  the foreman's lines about the chalk and the tin, the verdicts, the speeds and the save always agreed
  with the copy. Nothing threw an error, and the page's heap stayed near 5 MB.
- **Leaving and coming back,** by another tab and by the browser's Back and Forward.
- **Saves that go wrong more than once:** storage that stays full, or is freed later, a save that's
  damaged twice, and one that another tab clears.
- **Two fingers at once,** the day's verdicts on small phones, large text, forced colors, a French
  keyboard, and windows from 1x1 to 3840x2160.
- Not tried: other browsers, a real phone, a screen reader, or how it sounds.

### Bugs

1. **Once the notice of a failed save is dismissed, later passes are lost with no warning.**
   - Input: with the browser's storage full, pass the Tiddler, and click "Dismiss" on the notice. Then
     pass the Camel and the Red Herring, and reload.
   - Right: each pass that isn't saved gets a notice. README.md says that "a notice says so if the
     browser's storage is too full for it", and the player can't tell that it's still full.
   - Seen: no notice for either. The cards read "6 of 18 on the pier" and "9 of 18 on the pier", and after
     the reload there are no stars. Waiting a minute before the next pass makes no difference. On a phone
     she has to dismiss the notice to skate at all (bug 2 above).
2. **Going Back and then Forward doesn't pause the shift, and keys that were down stay down.**
   - Input: come to the game from another page, and start the Tiddler. While holding → and Space, go Back
     in the browser, as a mouse's side button does. Let go of both keys, go Forward, and touch nothing.
   - Right: the clock waits and the keys are let go, as they are after a visit to another tab. README.md
     says "Leaving the window pauses too."
   - Seen: the clock is running, and Onward and Scuff are still held. She scuffs the rest of the slide by
     herself, blue chalk and all, and the whistle gives "Too slick". If no key was down, she still slides
     on, and the clock still runs.
3. **Pause and Whistle ignore a tap while a thumb is on a skating button.**
   - Input: in a touch window of 390x664 or 844x340, hold Onward, and tap Pause or Whistle with another
     finger.
   - Right: the game pauses, or the whistle blows. It's played with two thumbs, and Scuff does answer a
     second finger.
   - Seen: nothing happens, then or when the thumb lifts, and the clock runs on. Both buttons work once no
     other finger is down.
4. **By day, the verdict is cut off at the right on a phone 320 pixels wide.** This one is small, since
   the card can be scrolled sideways.
   - Input: at 320x568, give the Sea Serpent two coats on panels 6 to 9 and three on 32 and 33, and blow
     the whistle.
   - Right: the outcomes and buttons show whole, as they do at night with the same coats. The last ticket
     names this window as one to support.
   - Seen: they run 43 pixels past the card's edge. It reads "Stopped short of the e" and "All sl", and no
     tick or cross shows. At 360 wide, 3 pixels are lost. At 320, a pass on the Sea Serpent's or the
     Leviathan's chalk loses 2, which clips its ticks.

### For the owner to decide

- **A dummy can fail while it sits on the finish line.** This comes of the 25 cm steps that README.md
  names. On the Red Herring with two coats on panels 22 to 25, corduroy stops in the last step. It's drawn
  on the line with its legs on the mat, and the card says "Stopped short of the end".
- **On a French keyboard, A doesn't skate,** though "How to play" says that it does. The game goes by a
  key's place, which looks deliberate, but nothing tells that player to press Q.
