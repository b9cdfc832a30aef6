# Reviews

## 2027-01-09, at b1e3be3

Three bugs, all in the layout or the keys. I found no wrong verdict, count, star or record.

### What I tried

- **The built site in Chromium,** by keys, mouse and touch: held keys across a pause, Caps Lock, a lost
  focus, nine odd or damaged saves, and storage that's full or blocked. In 20 windows, I checked which
  button comes up under a finger that taps twice. The worst was a strip of Scuff one pixel wide.
- **The proved rules.** 240 shifts of random skating, by day and night, checking the coats, the tin and
  "To go" at every tick. 3,000 random patterns against a finer model of my own, with the hump that each
  failure names. On the page, the first and last panels of every slide, by day and night.
- Not tried: other browsers, a real phone, how it sounds, or two tabs at once, which the tests cover.

### Bugs

1. **On a small phone on its side, the apprentice can't be seen.**
   - Input: in a touch window of 568x320, tap "Start the shift", and skate over the Tiddler's hump.
   - Right: she's in view, as she is at 667x320. The game is steering her and scuffing the panel under
     her slippers, and the last ticket names this window as one to support.
   - Seen: the plan fills the width from 68 to 168 pixels down, and she's behind it, both at the top and
     on the hump. It's the same at 592x336. At 568x260 the panels under her are hidden too. An earlier
     closing note mentions this, but README.md doesn't.
2. **After a save fails, its notice blocks the skating buttons, and its "Dismiss" is all but invisible.**
   - Input: in a touch window of 390x664, with the browser's storage full, pass the Tiddler and tap
     "Play again".
   - Right: she can skate on, or can see how to clear the notice. A phone has no other controls.
   - Seen: "Your changes couldn't be saved on this device." lies over all four buttons. It's still there
     a minute later, and taps on them do nothing. "Dismiss" works, but it's cream (255, 244, 220) on
     off-white (241, 240, 237), a contrast of about 1.04 to 1, in light and dark mode alike.
3. **T and M do nothing on a Russian keyboard.** This one is small, since both have buttons.
   - Input: during a shift, press the T key as that layout sends it (code `KeyT`, key "е"). On the first
     screen, press M (code `KeyM`, key "ь").
   - Right: the whistle blows, and the sound is switched, as README.md and "How to play" say. The layout
     has no other T or M.
   - Seen: nothing happens.

### For the owner to decide

These are gaps that README.md names, and that a player could meet.

- **The Kraken and the Leviathan have no "To go" gauge,** though the ticket asks for one on day shifts.
  The question is still open at the top of README.md.
- **One damaged entry costs every star and record.** With `{"best":[["camel",3],["kraken",9]]}` saved,
  passing the Tiddler leaves only its stars. The old text is kept under "progress.unread", but the game
  has no way to bring it back.
- **A near miss can go either way.** In 4 of the 3,000 patterns, the game passed a slide that the finer
  model failed. For example, on the Tiddler with three coats on panels 3 to 6 and two on 21 and 22, denim
  passes at 17.9 km/h, where the model has 18.1 against a limit of 18. Every ride on which they differed
  was within 3 cm of fall of going the other way.
