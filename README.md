# The Strongwoman's Band

This is a circus puzzle that you play in a browser. Olga stands on a slack wire and twirls a pole
with six musicians hanging from it. You plan how they let go, and try to land each on a cushion of
their own. Every departure shifts the center of the spin and speeds the pole up, so it changes every
later flight.

It's written in Stet, whose web pages are experimental, and has only been tried in Chromium.

## Your first three stars

You need Stet, and Node 22.15 or later. From the top of this project, run:

    stet run

1. Open http://127.0.0.1:8080. On a first visit, the page opens at Rehearsal.
2. Leave the seats, the order and the spin of 20 rpm as they are.
3. Under **Releases**, set each musician's slider to the angle below. Drag it near, and then use the
   arrow keys, which move it by one degree.

   | Vera | Pip  | Ada  | Tito | Dot | Bruno |
   |------|------|------|------|-----|-------|
   | 86°  | 103° | 264° | 221° | 67° | 224°  |

4. Press **Start the act**, and watch, or press **Skip to the result**.

The page says "6 of 6 seated" and "A full bandstand, and Pip has the solo. The crowd is on its
feet!", and Rehearsal has three stars. **Next act** takes you on to Staircase.

## How to play

1. Drag the musicians into their seats, and set the starting spin.
2. Put the releases in order, and keep each one's lean within Olga's limit.
3. Drag each numbered mark round its circle, or use its slider, to set the release angle.
4. Start the act, see who misses, and go back to the plan to try again.

The seats, the order, the spin and the marks are an act's *plan*. Its six cushions, its soloist, its
gold cushion and its chalk are its *layout*. Five acts have fixed layouts. You set out **Own Act**
yourself, and **Guest Act** comes from a friend's link. If you're stuck, press **Ask Olga**.

## The rules

Each subject gives its rules, and then says which are proved and which are only tested. The proofs
are about the rules, and not about the page. That a control calls the right rule, with the right
act, layout and plan, and that the answer is drawn and saved, is only tested.
[Where the proofs stop](#where-the-proofs-stop) has the other gaps that they share.

### Balance

The pole's *lean* is the sum of weight times distance for those aboard. Left and right are the ends
as they start. Olga's limit is 720 kg·m, less 20 for each rpm of starting spin, and it holds all
through the act. A plan is refused just when its lean is over the limit, at the lift or after any
departure. The refusal gives the first such moment, its lean and the limit. A refused plan can still
be edited, but it can't be performed.

- **Proved:** Which plans are refused, what the refusal holds, and that they can't be performed are
  all proved. In any other plan, the balance point never gets as far out as a seat.
- **Only tested:** The limit's own figures and the wording of the reason are only tested.

### Letting go

Everyone has one seat and one turn. Each starts on the pole, flies and lands, and nobody goes back.
Each waits for the one before, and then lets go the next time that their seat reaches their mark.
Angles run clockwise from three o'clock. They leave with that seat's position and velocity, and fall
freely until they meet something. There's no air resistance.

The pole carries on from where the last departure left it, and turns about the balance point of
those still aboard. Olga follows that point on her wire, absorbs each recoil, and keeps the energy
of the spin constant. A seat's speed goes by its distance from that point, which is nearer to the
heavy end. So outer seats are faster than inner ones at the same end.

- **Proved:** The seats and turns, the way from pole to landing, when and how each lets go, and how
  the pole carries on are proved. The lean always counts just those who are on the pole.
- **Only tested:** The formulas for a seat's position and velocity and for the fall are only tested.
  So are the spin's energy, the wind-up and the braking.

### Landing

The first thing that a flight meets decides how it ends: the floor, a curtain or a cushion. Flyers
pass in front of the stands and of each other. A cushion only catches from above, and its side
bounces nobody. It holds only one, so whoever meets it sits and stays there, unless someone else has
it who arrived no later. A dead heat goes to whoever left the pole first. Someone who meets a
curtain or an occupied cushion bounces to the floor, inside the tent, and can't take another cushion.

A miss is measured from the edge of the empty cushion that the flight passed closest to, as it came
down through that cushion's height. Someone who then reaches the floor within its width, edges
included, or on its far side, "came down short of it, and passed under it".

- **Proved:** No two musicians share a cushion. That the first thing met decides, and who sits and
  stays, are proved too.
- **Only tested:** Dead heats, a cushion's width, that it's drawn where it catches, and where a miss
  ends are only tested. So are the words for each landing, on generated plans and layouts.

### The show

The show plays through unattended. It goes from the act to the bandstand, where whoever has a
cushion plays their part of the tune. It then replays each miss once, slowly, from the pole to the
landing, and ends. Unless you skip, the result comes just as the last one lands. Skipping keeps
every replay, asking for one drops the rest, and neither changes the result. Choosing another act
ends the show.

The view pulls back for a high flyer, which is anyone who would reach the valance. It then keeps
every flyer and cushion wholly in sight, and returns by the bandstand. In any other act it stays
put, and whoever sails into a curtain sinks partly behind it. A replay always keeps its musician
wholly in sight, and clear of its caption.

- **Proved:** The order of the scenes, who is replayed, when the result comes, and what skipping and
  asking do are proved. So is that the show ends, if each frame takes from a millisecond to a second.
- **Only tested:** How long the scenes take, and that only a miss has a replay button, are only
  tested. So are the poses, the view and the notes, on generated plans. No test listens to the sound.

### Stars

Four seated earns a star, and all six earns two. For three, the soloist must also have the gold
cushion. Each act keeps its best. Own Act and Guest Act keep theirs apart, and by exact layout, and
each layout of Own Act also keeps its latest three-star plan, its *winning plan*. **Next act** leads
from Grand Finale to Own Act, and from there to Guest Act if there is one.

- **Proved:** The count of stars is proved. A show's stars are only recorded once it has its result,
  and are the ones that it displays. Recording them lowers no best, and changes no other act's or
  layout's stars. Changing a plan or a layout, Undo, Redo and links change no stars or winning
  plans, apart from a touch-up.
- **Only tested:** That a winning plan is the latest to win a show there, and that a show leaves
  other layouts' winning plans alone, are only tested. So is that the five fixed acts keep their
  layouts and can be won. No claim stops other code from changing the saved stars.

### Chalk and flags

While you plan, the flights are sketched in chalk, and arrows round the pole show that it turns
clockwise. Each of the five fixed acts sketches less of the flights than the one before. Where
sketches end on the same cushion, all but the first to arrive are crossed out. A sketch that stops
short ends on no cushion, so it isn't crossed out and crosses out no other. That way, the crosses
give away nothing that the chalk hides.

A small flag marks each landing of the last try. That try is only drawn on the layout that it was
flown in.

- **Only tested:** None of this is proved. The crosses are tested on generated plans and layouts.

### Olga's advice

**Ask Olga** sets seats, an order and a spin that can win, and leaves your marks alone. In Own Act
she advises from the layout's winning plan, once it has one, and in Guest Act from the sender's
plan. Her message stays above her button while the plan has her seats, order and spin, until the act
is started or changed.

- **Proved:** She only ever works from a plan that earns three stars in that layout, which is
  checked by flying it each time. Her advice keeps your marks, and wins with that plan's marks.
- **Only tested:** Her message, and that she's available once there's a win, are only tested. So is
  that Guest Act keeps the sender's plan while you edit your own, since no claim stops an edit or an
  Undo from changing it.

### Dragging, sliding and scrolling

A drag or a slide shows at once, and is saved when it ends. Escape or an interrupted touch cancels
it. A drag that's ended by doing something else, such as starting the act, leaves its cushion where
it is, and counts as if you'd let go. Undo is the exception, and is described next.

The stage holds still from a press on a cushion, a mark or a musician until it's let go, even if the
page scrolls or a notice comes up. Share and Ask Olga wait for a drag to end, while the stars in the
act's tab follow it.

Scrolling never changes a plan, the save, Undo or Redo. A slider follows a finger from when it
lands, and goes back once that finger scrolls. The stage and the lists' handles are for dragging, so
the page doesn't scroll from those. The stage stays in view while the controls scroll, except in a
window that's under 560 pixels wide and lower than it's wide.

- **Only tested:** None of this is proved. The tests swipe from every kind of control, add a finger
  to a scroll, stop a glide, interrupt a slide, and try windows of many sizes.

### Undo and Redo

Each act has its own **Undo** and **Redo**, with no limit on their steps. They never change another
act, or erase another window's work. They last until a reload, until another window changes that
act's plan or layout, or until a link replaces Guest Act.

A whole drag is one step. Undo in the middle of one ends it and takes that step back, so Redo brings
it back.

- **Proved:** A step changes no other act's plan or layout. It's made just when the act's saved plan
  and layout are still the ones that this window expects. No history has a limit that could be
  reached.
- **Only tested:** That the window expects the right ones, and when it keeps or forgets its steps,
  are only tested. For plans, two windows take random steps beside a plain model. Layouts and drags
  have examples, and so does a run of over a thousand steps.

### Own Act's layout

Own Act starts with Rehearsal's layout, and you can change any of it while you plan. No other act's
layout can be edited. To move a cushion, drag it, or choose its letter, type its place and press
Enter. A place is the middle of the cushion's top, in tenths of a meter. It's refused unless it's:

- at most 11.0 m left or right of the middle, and from 1.0 to 8.5 m up;
- at least 6.5 m from the point 8 m up in the middle;
- at least 2.0 m sideways from every other cushion.

In either field, a minus sign (−) or an en dash (–) means what "-" does, and the up and down arrows
nudge the number by a tenth. A decimal comma is read if the browser's language writes one. Text that
isn't wholly a number in tenths is refused, and stays in its field to be mended. A drag is refused
if another window takes its place before you let go. The reason for any of these refusals stays over
the stage until the next change, or Escape.

- **Proved:** Every layout keeps all three limits, and one from a save or a link is checked as it's
  read. A cushion moves just when its new place is allowed, and nothing else moves with it. The
  limit that a refusal names is really broken. Only Own Act's layout can be edited.
- **Only tested:** Reading the place from a drag or from what's typed, and the wording of the
  reason, are only tested. That covers generated numbers, numbers with a stray character, and a
  place that another window takes.

### Touch-ups

A *touch-up* is a change of chalk, or a move of one cushion by at most 0.3 m sideways and 0.3 m up or
down. Touching up a three-star layout gives the new one those stars and the same winning plan, with
no show, unless it has three already. Fewer stars are never carried over.

The winning plan must still win there. Even a small move can take a cushion out from under its
musician, and that layout then gets nothing. That's because whatever is shared must be winnable from
Olga's advice. Otherwise a friend's page would reject the link, and a reload would report those
stars as damage.

A drag counts from where it began to where the cushion is left. No other edit gives any stars, and
nor does Undo, Redo, a refused place, or a drag that's unfinished, canceled or cut short by Undo.

- **Proved:** What counts as a touch-up is proved, and so is just when it carries the stars and the
  plan over. Whether the plan still wins is checked by flying it each time. A touch-up lowers no
  stars, replaces no winning plan, and changes nothing else in the save.
- **Only tested:** Where a drag counts from, and that Undo, Redo, refused places and those drags get
  nothing, are only tested. So is that a change of chalk always leaves the plan winning.

### Links and Guest Act

Once Own Act's layout has three stars, **Share** shows a link that carries the layout and its
winning plan, and copies it if the browser allows.

A link opens as Guest Act, with that layout and the opening plan, and never changes another act. A
link to the layout that Guest Act already has just opens it, as it is. One to another layout asks
first. Opening one ends a show, as choosing an act does. A link that can't be read, has a forbidden
layout, or has a plan that's refused or earns under three stars changes nothing, and a message above
the stage says which.

A link leaves the address once it's opened, declined or rejected. A reload while its question is up
asks again.

- **Proved:** Share only ever works from a plan that earns three stars in that layout, which is
  checked by flying it each time. A link is accepted just when it reads as an allowed layout and
  such a plan. What accepting one gives Guest Act, and that no other act changes, are proved too.
- **Only tested:** That a link reads as what was shared, which reason a bad one is given, and that
  Share is available once there's a win are only tested. So is that the page asks first, saves
  nothing for a link that's bad or declined, and doesn't open one twice.

### The save

Plans, layouts and stars are saved in the browser, though one that's killed can lose its last minute
of saves. A save from an earlier version of the page opens whole, even one with no trace of Own Act
or Guest Act.

Damage to one part of a readable save never costs a sound part, and no damaged part is loaded. Each
part is checked as it's read, and each winning plan is flown again.

| The part that's damaged | What happens |
|-|-|
| An act's plan | It becomes the opening plan. |
| An act's stars, or a layout's stars with their winning plan | They become none. |
| The last act that was opened | It becomes Rehearsal. |
| Own Act's layout | It becomes Rehearsal's. |
| Guest Act's layout, or its sender's plan | Guest Act and its plan are removed, but no stars. |
| The dates of the changes | No work is lost, and there's no message. |
| The whole text, which isn't a JSON object | Every act starts afresh. |

A missing field counts as damage, and so does a winning plan that doesn't win. If an act is listed
twice, its first sound entry is kept. A change that leaves a part valid can't be noticed.

A message above the stage says what was lost, until it's dismissed. The damaged text is kept under
`progress.unread`. The next save writes what was rescued, and until then a reload repeats the
message.

- **Only tested:** None of this is proved. It's tested by examples, and on saves with a random mix
  of sound and damaged parts.

### Two windows

A *window* is any open copy of the page, however the browser shows it. Work on one act never costs
another act anything, in this window or any other.

A browser has no lock on its storage, so a window can save over a change that it has yet to hear of.
It usually hears within a few milliseconds, or as soon as it's no longer busy. Either window then
merges the two saves, which puts back what was lost. Each act and layout gets the better of their
stars. A plan, a layout or a winning plan gives way just to a later change of that same one, so if
both windows change it, one change stays.

That has three limits:

- The earlier change is lost if both windows are closed or reloaded in that moment.
- A save that's damaged or cleared is taken as it stands. So is one without dates, such as a save
  from a window that's still running a version of the page from before this merging.
- A window whose save has failed can stay unsaved once there's room, if another has saved meanwhile.
  It goes on saying that its changes couldn't be saved.

As for the checks:

- **Proved:** Which stars, plans, layouts and winning plans a merge keeps is proved.
- **Only tested:** Dating each change, telling which is later, and that the windows do merge their
  saves and then stop are only tested. Real windows are made to save at the same instant, and one is
  then closed. Two windows at work on one act have examples.

## Where the proofs stop

The prover can't follow a sine, so it doesn't know where a seat is. Each release is checked at run
time to start in midair, well clear of the floor and the walls and at a sane speed, and would panic
otherwise. The proofs about flying and landing rest on that check. A test bounds every seating and
order, at the top spin and for the worst marks, and finds that none comes near failing it.

- The claims use the code's own formulas for a seat's position and velocity, the pole's speed and
  the arc of a fall, so they can't catch a mistake in those. rules/model.tests checks them. It
  compares random plans, in the five fixed acts and in random layouts, with a plain model that has
  its own physics.
- They allow for rounding, of a millionth of a degree or of a meter. A cushion is only proved to
  catch someone who has been at least a centimeter above it. Closer flights are tested.
- Their bounds on time are loose, and only say that things end.
- They say nothing of a call that panics, or of what the page draws.

## Working on the code

    stet run --watch                    # serves the page, and rebuilds it as you edit
    stet prove --thorough
    stet test --thorough --scripts      # needs Chromium, and Python 3 for the scripts

The code is in site/src.

- rules/ has the physics and the claims, with no page in it. Start with rules/performance.stet, which
  works out a whole act before it's shown. rules/proofs/ has the lemmas, and rules/rescue.stet lists
  the forms of save.
- state/ has the vars. archive.stet owns the save, and planner.stet has the open act. draft.stet has
  the drag or slide that's under way, edits.stet the other changes, and history.stet their steps to
  undo. theater.stet runs the show, and inbox.stet opens links.
- views/ has the markup, paint/ the canvas, and sound/ the tune.
- The page tests are beside app.stet, in a file for each subject, and helpers/ has what they share.

At the top of the project, the scripts in test/ drive real windows. So does the one in slow/, which
is run by hand.

The page uses Stet's look, icons, tabs, dialog, shortcuts, extra/sortable and extra/undo. It leaves
out extra/data_table, since the releases are a list to drag into order, and the results are six
sentences with no columns. It leaves out toasts, which float over the page and would cover its
controls. Drags on the canvas use plain pointer events and not extra/sortable/dragging, which would
make a finger rest on a mark before it could aim. The layout's choices are plain selects and not
comboboxes, since each has only six. A disabled button's reason is written beside it and not in a
tooltip, which a finger couldn't bring up.
