# The Strongwoman's Band

A circus puzzle on a 2D canvas. Olga stands on a slack wire and twirls a pole with six musicians
hanging from it. You plan how they let go, and try to land each on a cushion of their own. Every
departure shifts the center of the spin and speeds the pole up, so it changes every later flight.

It's written in Stet, whose web pages are experimental. It has only been tried in Chromium.

    stet run --watch                    # serves the page, and needs Node 22.15 or later
    stet prove --thorough
    stet test --thorough --scripts      # needs Chromium

## How to play

1. Drag the musicians into their seats, and set the starting spin.
2. Put the releases in order, and keep each one's lean within Olga's limit.
3. Drag each numbered mark round its circle, or use its slider, to set the release angle.
4. Start the act. Whoever reaches a cushion plays their part of the tune, and then each miss is
   replayed slowly.

Four seated earns a star, and all six earns two. For three, the act's soloist must also have the
gold cushion. Each of the five acts sketches less of the flights than the one before. **Ask Olga**
sets seats, an order and a spin that can win. Plans and stars are saved in the browser.

## The rules that it keeps

| Rule | Proved | Only tested |
|-|-|-|
| Each musician is always on the pole, in flight or landed. | Everyone has just one seat, one turn and one trip. As the act's time goes on, nobody goes back to an earlier one of those three places. | That everyone does land, inside the tent, and is drawn where they are. |
| A cushion holds only one. | No two musicians are seated on the same cushion. Nobody is bounced off one in favor of someone who arrived later. | Finding which cushion a flight meets and when, and that nobody bounces off an empty one. |
| A released musician keeps the velocity of that seat. | Each flight starts with the position and velocity that are worked out for that musician's seat at that moment. | That this velocity agrees with how the seat is seen to move, and that the moment is the marked angle. |
| A plan over the balance limit is refused with the reason. | A plan is refused just when its lean is over the limit, at the lift or after any departure, and a refused plan can't be performed. The refusal has the first such moment, its lean and the limit. The lean is the sum of weight times distance for those aboard. In an accepted plan, it never puts the balance point as far out as a seat. | The limit's own figures, and the wording of the reason. |

It's also proved that recording a result never lowers an act's best stars. Saving them is only
tested, and so are the controls, the replays, which notes are played, and that every act can be won.
No test listens to the sound. The proofs say nothing of a call that panics.

## Where the brief was silent

- **The player also sets the order of release.** Each musician waits for the one before, and then
  lets go the next time that their seat reaches their mark. Angles run clockwise from three o'clock.
- **The balance limit holds all through the act,** and not just for the seating. It's 720 kg·m, less
  20 for each rpm of starting spin. Left and right are the ends as they start. A refused plan can
  still be edited.
- **The pole turns about its balance point.** Olga follows that point on her wire, absorbs each
  recoil, and keeps the energy of the spin constant. There's no air resistance.
- **A cushion only catches from above.** Flyers pass in front of the stands and of each other.
  Someone who meets a curtain or an occupied cushion bounces to the floor, and can't take another
  cushion. A dead heat goes to whoever left the pole first.
- **A miss is measured** from the edge of the nearest cushion that stayed empty.

## The code

In site/src, rules/ has the physics and the claims, with no page in it. Start with
rules/performance.stet, which works out a whole act before it's shown. state/ has the vars, views/
the markup, paint/ the canvas, and sound/ the tune. The page tests are beside app.stet.

It uses Stet's look, icons, tabs, dialog, toasts, shortcuts, extra/sortable and extra/undo. It leaves
out extra/data_table, since the releases are a list to drag into order, and the results are six
sentences with no columns. Drags on the canvas use plain pointer events and not
extra/sortable/dragging, which would make a finger rest on a mark before it could aim.
