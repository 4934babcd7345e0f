# Reviews

## 2027-01-08, at e019136

Two small bugs were found. Neither is in the physics, the stars or the links.

### Bugs

1. **Undo forgets all but the last 1,000 steps, and each arrow key is a step.**
   - *Input:* In Rehearsal, set the spin to 16 and Ask Olga, which makes it 14. On Vera's slider,
     hold the right arrow for 100 repeats and then the left for 100, five times over. That's about
     35 seconds at a usual repeat rate, and How to play suggests aiming by those keys. Undo until
     it's disabled.
   - *Right answer:* Undo gets back to the opening seats at 16 rpm, and then to 20. README.md says
     that it lasts until a reload or another tab's change. The owner asked for just that, after
     losing this same plan (the ticket in 067ba36).
   - *What it did:* Undo was disabled after 1,000 steps, with Olga's plan at 14 rpm. The player's
     own plan was gone, with no warning.
2. **An allowed place is refused if it's typed with a trailing zero.**
   - *Input:* In a fresh Own Act, choose A, type `-9.80` and `2.4`, and press Enter. `0.30` and
     `1.20` for C go the same way.
   - *Right answer:* A moves to (−9.8, 2.4). That's a whole number of tenths and keeps all three
     limits, and README.md says that only a place which breaks one is refused, with the reason.
   - *What it did:* A stayed at −7.5, and the field said only "This isn't valid." It does take
     `.5`, `01.1` and `1e-1`.

### For the owner to decide

- **A touch-up can still make the stars vanish.** After the ticket's win, move B to (−6.4, 1.4):
  there are no stars and Share is disabled, since Tito now misses. The ticket gives three stars to
  every touch-up, but an earlier one says that whatever is shared can be won from Olga's advice.
  They conflict here, and README.md and How to play say that the earlier one wins. At the time,
  nothing tells the player why this move differed. By a separate model, it's 2 of the 246 allowed
  small moves from that win.
- **A tab whose save has failed can stay unsaved, even once there's room.** Fill the browser's
  storage, and change a plan in one tab. Free the storage, and win in a second tab. The first never
  shows that win, and its next change isn't saved either. It does keep saying "Your changes couldn't
  be saved on this device", and the second tab's work is safe.
- **A plan that's cut cleanly out of a save goes without a message.** Remove Guest Act's entry from
  `plans`, and it opens with the opening plan. README.md allows that, as a change that leaves every
  part valid.
- **Won layouts are kept without limit, and each touch-up adds one.** A change of plan took about
  0.04 s with 300, 0.1 s with 2,000, and 0.6 s with 12,000, which nearly fills the storage.

### What else was tried, and held

All of it was on the built page, in Chromium.

- 600 random layouts and plans, beside a model written for this review. Every refusal, seat,
  bounce and star agreed. The 16 three-star wins were shared, and opened whole in a fresh browser.
- Drags by mouse and finger: off the canvas, and cut short by Undo, the start key or a link. Escape
  in mid-slide, double clicks, and a show left to run into its replays.
- Two tabs, with one frozen or brought back by the Back button, and a full storage.
- Links with extreme numbers, two tubas, five cushions, deep nesting or trailing characters. A link
  over How to play, and Back and Forward while its question was up.
- Saves that were cut short or empty, or had extreme numbers or repeated, missing or unknown parts.

Nobody listened to the sound, and no other browser was tried.
