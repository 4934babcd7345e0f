# The Strongwoman's Band

A circus puzzle on a 2D canvas. Olga stands on a slack wire and twirls a pole with six musicians
hanging from it. You plan how they let go, and try to land each on a cushion of their own. Every
departure shifts the center of the spin and speeds the pole up, so it changes every later flight.

It's written in Stet, whose web pages are experimental. It has only been tried in Chromium.

    stet run --watch                    # serves the page, and needs Node 22.15 or later
    stet prove --thorough
    stet test --thorough --scripts      # needs Chromium, and Python 3 for the scripts

## How to play

1. Drag the musicians into their seats, and set the starting spin.
2. Put the releases in order, and keep each one's lean within Olga's limit.
3. Drag each numbered mark round its circle, or use its slider, to set the release angle.
4. Start the act. Whoever reaches a cushion plays their part of the tune, and then each miss is
   replayed slowly.

Four seated earns a star, and all six earns two. For three, the act's soloist must also have the
gold cushion. Each of the five acts sketches less of the flights than the one before. **Ask Olga**
sets seats, an order and a spin that can win. Plans and stars are saved in the browser.

Each act has its own **Undo** and **Redo**, with no limit on their steps. They last until a reload,
until another browser tab changes that act's plan or layout, or until a link replaces Guest Act.

Arrows round the pole show that it turns clockwise. Where sketches end on the same cushion, all but
the first to arrive are crossed out. A small flag marks each landing of the last try.

## An act of your own

**Own Act** starts with Rehearsal's *layout*: its six cushions, soloist, gold cushion and chalk. You
can change any of it while you plan. Drag a cushion, or choose its letter, type its place and press
Enter. A place is the middle of the cushion's top, in tenths of a meter. It's refused, with the
reason, unless it's:

- at most 11.0 m left or right of the middle, and from 1.0 to 8.5 m up;
- at least 6.5 m from the point 8 m up in the middle;
- at least 2.0 m sideways from every other cushion.

In either field, a minus sign (−) or an en dash (–) means what "-" does, and the up and down arrows
nudge the number by a tenth. A decimal comma is read if the browser's language writes one. Text that
isn't wholly a number in tenths is refused with the reason, and stays in its field to be mended.

Each exact layout keeps its own best stars, and its latest three-star plan. Once it has one, Olga
advises from that plan, and **Share** copies and shows a link that carries the layout and the plan.

A *touch-up* is a change of chalk, or a move of one cushion by at most 0.3 m sideways and 0.3 m up or
down. A drag counts from where it began to where the cushion is left. Touching up a three-star layout
gives the new one those stars and the same winning plan, with no show, unless it has three already.
Fewer stars are never carried over, and no other edit, Undo or Redo gives any.

**The winning plan must still win there.** Even a small move can take a cushion out from under its
musician, and that layout then gets nothing. This departs from the ticket, which carries the stars
over every touch-up. But whatever is shared must be winnable from Olga's advice: a friend's page
would reject that link, and a reload would report those stars as damage.

A link opens as **Guest Act**, with the opening plan and a layout that can't be edited. Olga advises
from the sender's plan. Its stars are kept by layout too, apart from Own Act's. A link to the layout
that it already has just opens it. One to another layout asks first, and resets the plan and Undo. A
link that can't be read, has a forbidden layout, or has a plan that's refused or earns under three
stars changes nothing, and a message above the stage says which.

## The rules that it keeps

The proofs are about the rules, and not about the page. That a control calls the right rule, with the
right act, layout and plan, and that the answer is drawn and saved, is only tested. Other gaps that
several rules share come after the list.

**Each musician is always on the pole, in flight or landed.**
- *Proved:* Everyone has one seat and one turn. Each starts on the pole, flies and lands, and nobody
  goes back. The lean always counts just those who are on the pole.
- *Only tested:* That a miss ends on the floor, inside the tent.

**A cushion holds only one.**
- *Proved:* No two musicians sit on the same cushion. The first thing that a flight meets decides how
  it ends: the floor, a curtain or a cushion. Whoever meets a cushion sits and stays there, unless
  someone else has it who arrived no later.
- *Only tested:* Who wins a dead heat, how wide a cushion is, and that it's drawn where it catches.

**A released musician keeps the velocity of that seat.**
- *Proved:* Each lets go the next time that their seat reaches their mark, with that seat's position
  and velocity, and falls freely until they meet something. The pole carries on from where the last
  departure left it, and turns about the balance point of those still aboard.
- *Only tested:* The formulas for that position and velocity and for the fall, that the spin keeps
  its energy, and the wind-up and the braking.

**A plan over the balance limit is refused with the reason.**
- *Proved:* A plan is refused just when its lean is over the limit, at the lift or after any
  departure. The lean is the sum of weight times distance for those aboard. The refusal has the first
  such moment, its lean and the limit. A refused plan can't be performed. In any other, the balance
  point never gets as far out as a seat.
- *Only tested:* The limit's own figures, and the wording of the reason.

**The show plays through unattended.**
- *Proved:* It goes from the act to the bandstand, replays each miss once and nobody else, and ends,
  if each frame takes from a millisecond to a second. Unless you skip, the result comes just as the
  last one lands. A replay runs from the pole to the landing. Skipping keeps every replay, asking for
  one drops the rest, and neither changes the result.
- *Only tested:* How long the scenes take, and that only a miss has a replay button.

**Stars are earned, and kept.**
- *Proved:* Four seated earns one, all six two, and all six with the soloist on the gold cushion
  three. A show's stars are only recorded once it has its result, and are the ones that it displays.
  Recording them lowers no best, and changes no other act's or layout's stars. Changing a plan or a
  layout, Undo, Redo and links change no stars or winning plans, apart from a touch-up.
- *Only tested:* That a layout's winning plan is the latest to win a show there, and that a show
  leaves other layouts' winning plans alone. No claim stops other code from changing the saved stars.

**A touch-up carries a win over, and costs nothing.**
- *Proved:* A touch-up is just a change of chalk, or a move of one cushion by at most 0.3 m each way.
  It gives the new layout three stars and the old one's winning plan, just when the new one has fewer
  and that plan still wins there. That's checked by flying the plan each time. It lowers no stars,
  replaces no winning plan, and changes nothing else in the save.
- *Only tested:* That a drag counts from where it began. That Undo, Redo, a refused place and a
  canceled or unfinished drag get nothing. That a change of chalk always leaves the plan winning.

**Undo and Redo never change another act's plan, or erase another tab's work.**
- *Proved:* A step changes no other act's plan or layout. It's made just when the act's saved plan
  and layout are still the ones that this tab expects. No history has a limit that could be reached.
- *Only tested:* That the tab expects the right ones, and when it keeps or forgets its steps. For
  plans, two tabs take random steps beside a plain model. Layouts have examples, and so does a run
  of over a thousand steps.

**Work on one act never costs another act anything, in this window or any other.**
- *Proved:* When two windows' saves are merged, each act and layout gets the better of their stars. A
  plan, a layout or a winning plan gives way just to a later change of that same one.
- *Only tested:* Dating each change, and telling which is later. That the windows do merge their
  saves, and then stop. Real windows are made to save at the same instant, and one is then closed.

**Scrolling never changes a plan.**
- *Proved:* Nothing.
- *Only tested:* That a swipe from any kind of control leaves the plan, the save, Undo and Redo as they
  were. So does a finger that joins a scroll or stops a glide, and a slide that's interrupted.

**A cushion only stands where it may.**
- *Proved:* Every layout keeps all three limits, and one from a save or a link is checked as it's
  read. A cushion moves just when its new place is allowed, and nothing else moves with it. The
  reason for a refusal is true. Only Own Act's layout can be edited.
- *Only tested:* Reading the place from a drag or from what's typed, and the wording of the reason.
  That covers generated numbers, numbers with a stray character, and a drag whose place another tab
  takes. The last two are refused with the reason.

**An act that's shared or accepted can be won from Olga's advice.**
- *Proved:* Share and Olga only ever work from a plan that earns three stars in that layout, which is
  checked by flying it each time. Her advice leaves your marks alone, and wins with that plan's
  marks. A link is accepted just when it reads as an allowed layout and such a plan.
- *Only tested:* That a link reads as what was shared, and which reason a bad one is given. That
  Share and Ask Olga are available once there's a win. That Guest Act keeps the sender's plan while
  you edit your own: no claim stops an edit or an Undo from changing it.

**A link never changes another act.**
- *Proved:* Accepting one gives Guest Act the link's layout, the sender's plan to advise from, and
  the opening plan. No other act changes. If Guest Act already has that layout, it stays as it is.
- *Only tested:* That the page asks first, saves nothing for a link that's bad or declined, and
  doesn't open one twice.

**Damage to one part of a readable save never costs a sound part, and no damaged part is loaded.**
- *Proved:* Nothing. Each part is checked as it's read, and each winning plan is flown again.
- *Only tested:* All of it, on saves with a random mix of sound and damaged parts.

**Checked at run time.** The prover can't follow a sine, so it doesn't know where a seat is. Each
release is checked to start in midair, well clear of the floor and the walls and at a sane speed, and
would panic otherwise. The proofs about flying and landing rest on that. A test bounds every seating
and order, at the top spin and for the worst marks, and finds that none comes near failing it.

**Where the proofs stop.**

- The claims use the code's own formulas for a seat's position and velocity, the pole's speed and
  the arc of a fall, so they can't catch a mistake in those. rules/model.tests checks them: it
  compares random plans, in the five fixed acts and in random layouts, with a plain model that has
  its own physics.
- They allow for rounding, of a millionth of a degree or of a meter. A cushion is only proved to
  catch someone who has been at least a centimeter above it. Closer flights are tested.
- Their bounds on time are loose, and only say that things end.
- They say nothing of a call that panics, or of what the page draws.

The words for each landing are only tested, on generated plans and layouts. So are which sketches
are crossed out, how the musicians are posed, and what the camera keeps in sight. The notes are
tested on generated plans. The controls, saving, two tabs at work on one act, how the page fits a
window, that the stage holds still, and that the five fixed acts have their old layouts and can be won are tested by examples.
No test listens to the sound.

## Two windows

A browser has no lock on its storage, so a window can save over a change that it has yet to hear of.
It usually hears within a few milliseconds, or as soon as it's no longer busy, and either window then
puts back what was lost. If both change the same act's plan, or the same layout, one change stays.

**The earlier change is lost if both windows are closed or reloaded in that moment.** A browser
that's killed can also lose its last minute of saves. A save that's damaged or cleared is taken as it
stands, and so is one from a window that's still running a version of the page without this merging.

## A damaged save

Each act's plan, each act's stars and the last act opened are judged separately. A damaged plan
becomes the opening plan, damaged stars become none, and a damaged last act becomes Rehearsal. Text
that isn't a JSON object starts afresh. A missing field counts as damage, and if an act is listed
twice, its first sound entry is kept. A change that leaves a part valid can't be noticed.

Own Act's layout, Guest Act's layout with its sender's plan, and each layout's stars with their
winning plan are parts too. A winning plan that doesn't win is damage. A damaged own layout becomes
Rehearsal's. A damaged guest layout or sender's plan removes Guest Act and its plan, but no stars. A
save with no trace of either act is an old one, and opens whole.

A message above the stage says what was lost, until it's dismissed. The damaged text is kept under
`progress.unread`. The next save writes what was rescued, and until then a reload repeats the
message.

## Where the brief was silent

- **The player also sets the order of release.** Each musician waits for the one before, and then
  lets go the next time that their seat reaches their mark. Angles run clockwise from three o'clock.
- **The balance limit holds all through the act,** and not just for the seating. It's 720 kg·m, less
  20 for each rpm of starting spin. Left and right are the ends as they start. A refused plan can
  still be edited.
- **The pole turns about its balance point.** Olga follows that point on her wire, absorbs each
  recoil, and keeps the energy of the spin constant. There's no air resistance.
- **A cushion only catches from above.** Flyers pass in front of the stands and of each other.
  Someone who meets a curtain or an occupied cushion bounces to the floor, and can't take another
  cushion. A dead heat goes to whoever left the pole first.
- **A miss is measured** from the edge of the empty cushion that the flight passed closest to, as it
  came down through that cushion's height. Someone who then reaches the floor within its width,
  edges included, or on its far side, "came down short of it, and passed under it". Its side bounces
  nobody.
- **Outer seats are faster than inner ones at the same end.** Speed goes by the distance from the
  balance point, which is nearer to the heavy end.
- **The view pulls back for a high flyer,** which is anyone who would reach the valance. It then
  keeps every flyer and cushion wholly in sight, and returns by the bandstand. In any other act it
  stays put, and whoever sails into a curtain sinks partly behind it. A replay always keeps its
  musician wholly in sight, and clear of its caption.
- **Olga's message** stays above her button while the plan has her seats, order and spin, until the
  act is started or changed.
- **A sketch that stops short ends on no cushion,** so it isn't crossed out, and crosses out no
  other. The crosses give away nothing that the chalk hides.
- **The last try's flights** are only drawn on the layout that they were flown in.
- **A drag that Undo cuts short** is canceled, so it's no touch-up. One that's ended in another way,
  such as by starting the act, leaves its cushion where it is, and counts.
- **The stage holds still from a press on a cushion, a mark or a musician until it's let go,** even if
  the page scrolls or a notice comes up. Share and Ask Olga wait for a drag to end, and the stars in
  the act's tab follow it.
- **A slider follows a finger from when it lands,** and goes back once that finger scrolls. The stage
  and the lists' handles are for dragging, so the page doesn't scroll from those.
- **The reason for a refused place** stays over the stage until the next change, or Escape.
- **Next act** leads from Grand Finale to Own Act, and from there to Guest Act if there is one.
- **A link is dealt with** once it's opened, declined or rejected, and then leaves the address. A
  reload while its question is up asks again. Opening one ends a show, as choosing an act does.
- **The stage stays in view while the controls scroll,** except in a window that's under 560 pixels
  wide and lower than it's wide.

## The code

In site/src, rules/ has the physics and the claims, with no page in it. Start with
rules/performance.stet, which works out a whole act before it's shown. rules/proofs/ has the lemmas,
state/ the vars, views/ the markup, paint/ the canvas, and sound/ the tune. The page tests are beside
app.stet. The scripts in test/ drive real windows, and so does the one in slow/, which is run by hand.

It uses Stet's look, icons, tabs, dialog, shortcuts, extra/sortable and extra/undo. It leaves out
extra/data_table, since the releases are a list to drag into order, and the results are six
sentences with no columns. It leaves out toasts, which float over the page and would cover its
controls. Drags on the canvas use plain pointer events and not extra/sortable/dragging, which would
make a finger rest on a mark before it could aim. The layout's choices are plain selects and not
comboboxes, since each has only six. A disabled button's reason is written beside it and not in a
tooltip, which a finger couldn't bring up.
