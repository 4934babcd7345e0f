# Reviews

## 2027-01-08, at e019136

Two small bugs were found. Neither is in the physics, the stars or the links.

### Bugs

1. **Undo forgets all but the last 1,000 steps, and each arrow key is a step.**
   - *Input:* In Rehearsal, set the spin to 16 and Ask Olga, which makes it 14. On Vera's slider,
     hold the right arrow for 100 repeats and then the left for 100, five times over. That's about
     35 seconds at a usual repeat rate, and How to play suggests aiming by those keys. Undo until
     it's disabled.
   - *Right answer:* Undo gets back to the opening seats at 16 rpm, and then to 20. README.md says
     that it lasts until a reload or another tab's change. The owner asked for just that, after
     losing this same plan (the ticket in 067ba36).
   - *What it did:* Undo was disabled after 1,000 steps, with Olga's plan at 14 rpm. The player's
     own plan was gone, with no warning.
2. **An allowed place is refused if it's typed with a trailing zero.**
   - *Input:* In a fresh Own Act, choose A, type `-9.80` and `2.4`, and press Enter. `0.30` and
     `1.20` for C go the same way.
   - *Right answer:* A moves to (−9.8, 2.4). That's a whole number of tenths and keeps all three
     limits, and README.md says that only a place which breaks one is refused, with the reason.
   - *What it did:* A stayed at −7.5, and the field said only "This isn't valid." It does take
     `.5`, `01.1` and `1e-1`.

### For the owner to decide

- **A touch-up can still make the stars vanish.** After the ticket's win, move B to (−6.4, 1.4):
  there are no stars and Share is disabled, since Tito now misses. The ticket gives three stars to
  every touch-up, but an earlier one says that whatever is shared can be won from Olga's advice.
  They conflict here, and README.md and How to play say that the earlier one wins. At the time,
  nothing tells the player why this move differed. By a separate model, it's 2 of the 246 allowed
  small moves from that win.
- **A tab whose save has failed can stay unsaved, even once there's room.** Fill the browser's
  storage, and change a plan in one tab. Free the storage, and win in a second tab. The first never
  shows that win, and its next change isn't saved either. It does keep saying "Your changes couldn't
  be saved on this device", and the second tab's work is safe.
- **A plan that's cut cleanly out of a save goes without a message.** Remove Guest Act's entry from
  `plans`, and it opens with the opening plan. README.md allows that, as a change that leaves every
  part valid.
- **Won layouts are kept without limit, and each touch-up adds one.** A change of plan took about
  0.04 s with 300, 0.1 s with 2,000, and 0.6 s with 12,000, which nearly fills the storage.

### What else was tried, and held

All of it was on the built page, in Chromium.

- 600 random layouts and plans, beside a model written for this review. Every refusal, seat,
  bounce and star agreed. The 16 three-star wins were shared, and opened whole in a fresh browser.
- Drags by mouse and finger: off the canvas, and cut short by Undo, the start key or a link. Escape
  in mid-slide, double clicks, and a show left to run into its replays.
- Two tabs, with one frozen or brought back by the Back button, and a full storage.
- Links with extreme numbers, two tubas, five cushions, deep nesting or trailing characters. A link
  over How to play, and Back and Forward while its question was up.
- Saves that were cut short or empty, or had extreme numbers or repeated, missing or unknown parts.

Nobody listened to the sound, and no other browser was tried.

## 2027-01-08, second review, at 2443e5f

This looked where the first didn't, and found four more bugs. The code hasn't changed since, so the
first review's two still stand. *The win* is the one in TICKET.md.

### Bugs

1. **A win can be erased by work on another act in a second window.**
   - *Input:* Open the page in two windows, side by side. In the first, set up the win, and start
     the act. In the second, open Staircase, and hold an arrow key on Vera's slider (30 repeats a
     second) as the first gets its result. Holding Ctrl+Z there, with steps to undo, does it too.
   - *Right answer:* Own Act has three stars, and Staircase has its change. README.md says that stars
     are kept, and that Undo and Redo never erase another tab's work.
   - *What it did:* The verdict showed three stars, but Own Act then had none, Share was disabled,
     and the save had no winning plan. There was no message. That happened in 8 of 60 tries with the
     arrow key and 7 of 60 with Ctrl+Z, using Skip to the result. It also happened once in some two
     dozen Rehearsals that were left to play through, and a reload didn't bring those stars back.
2. **The stage can jump during a cushion's drag, so that a touch-up loses its stars.**
   - *Input:* In a 1366×740 viewport with ordinary scrollbars, get the win and go back to the plan.
     Ask Olga. Press on A, move the mouse 5 pixels straight to the right, a pixel at a time, and let
     go. That's 0.2 m.
   - *Right answer:* A is at (−9.6, 2.4) with three stars, as the ticket says of a touch-up, and as
     happens at 1366×800.
   - *What it did:* The stage slid 17 pixels down under the pointer. A ended at (−9.6, 3.1), with no
     stars and Share disabled. Without Ask Olga, it ended at (−9.3, 2.4), also with none. Undo brings
     them back.
   - *Other sizes:* After Ask Olga, the stars also went at 1280×650 and 1366×641, and at 1366×680 a
     drag to the right moved A left. Without her, they also went at 1366×660. Most sizes were fine.
3. **A slider's change can be shown, but not saved.**
   - *Input:* At 390×800, in a fresh browser, slide the spin to 25 by finger, and have the touch
     canceled, as a phone does when it interrupts one (`touchCancel` in DevTools). Reload.
   - *Right answer:* The spin is the same before and after the reload. Either the slide is dropped,
     as a canceled drag on the stage is, or it's saved.
   - *What it did:* It went on showing 25 rpm, saved nothing, and had 20 after the reload. A release
     angle goes the same way. Random steps by mouse also left the screen and the save apart once,
     after Ctrl+Shift+Z in mid-slide.
4. **A place that's pasted with the page's own minus sign goes to the other side of the ring.**
   - *Input:* In a fresh Own Act, place A at `-9.8` and `0.5`. The reason for the refusal has
     "(−9.8, 0.5)". Paste that `−9.8` (U+2212) over Meters right, with Meters up at 2.4, and press
     Enter.
   - *Right answer:* A moves to (−9.8, 2.4), or the text is refused, as `-9,8` is.
   - *What it did:* The field dropped the sign, and A moved to (9.8, 2.4) with no message.

### For the owner to decide

- **Scrolling by finger can change the plan.** At 390×800, a swipe straight up that began on the
  spin's track scrolled the page, and also changed 20 rpm to 15 and saved it. That's how Chromium's
  sliders work, and Undo is offered, but seven of them lie in the thumb's way.

### What else was tried, and held

All of it was on the built page, in headless Chromium.

- About 1,500 random steps by mouse and keyboard, with keys pressed in mid-drag, comparing the screen
  with the save after each. Nothing panicked, and they differed only that once, in bug 3.
- Shortcuts with nothing focused, in a select, under How to play, and with a seat or a turn lifted.
- Own Act in 29 windows, from 320×256 to 3440×1300. Every control could be reached, except perhaps
  in the two that were under 260 pixels high, where some tabs and seats were off to the side or
  covered.
- Going Back to the page after another tab's change, with and without the browser's page cache.
- Storage that's blocked, storage that's cleared during Guest Act's show, and a link that's opened
  onto a damaged save. A link from /index.html, and one with a tracking query.
- Huge numbers, exponents and signs in a cushion's fields.
- A full band's show started all 114 of its notes, none late, and a muted one started none.

Nobody listened to the sound, and no other browser or real phone was tried.
