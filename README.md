# How the Piano Got There

This is a game that you play backward. Morning finds a piano in a palm tree, a goat in the mayor's
car and two enemies engaged. You pick an unexplained fact and choose what happened just before,
which usually leaves more to explain. When it all comes down to one small mishap beside the dry
riverbed, the page plays your tale forward as a film.

There are 66 causes and 4 mishaps. Most tales take about a dozen causes, but a clever cause explains
several facts at once, and the aim is to need only 8. An album in your browser keeps your shortest
tale for each mishap.

## Starting it

The page is written in Stet. Run the first of these commands, and open the address that it gives.

    stet run --watch    # serves the page at http://127.0.0.1:8080
    stet test           # needs Node 22.15 or later, and Chromium
    stet prove          # proves the claims
    stet release        # writes the site to site/dist

## A first game

In each row, click the fact in the list beside the picture, and then click the cause.

| The fact | Its cause |
|-|-|
| Two enemies are engaged | A raft for four hands |
| A goat is in the mayor’s car | Women and children first |
| The river is in flood | The cloudburst |
| The fireworks are going off | Special delivery |
| The piano is afloat | A clean sweep |
| The goat is loose in the square | The gate leaves first |
| The piano is out in the square | The other goat |
| The mayor is actually awake | A one-gun salute |

The page says "One mishap and 8 causes. It can’t be done in fewer!" The film starts with "8:00 pm
Pip lets go of a kite", and ends about a minute later with "6:30 am Morning". The tale is kept in
the address, so "Copy link" gives you this to share:

    http://127.0.0.1:8080/?tale=life_raft-mother-cloudburst-lantern-clean_sweep-floating_gate-reflection-salute

If you're stuck in a game of your own, press Hint under a mishap. To change your mind, press Undo or
Back, or select a cause on the board under the picture and take it out. Once the film is showing,
you can move its scenes earlier or later.

## The rules, and how each is checked

A rule is either **proved**, for every tale, or **only tested**. The rules use these words:

- A *loose end* is a fact that the morning or a chosen cause needs, which isn't true on an ordinary
  evening and has no cause yet. It's *unexplained* unless it's a mishap, which needs no cause.
- A list of events *makes sense* when each cause comes before its effects, no fact is brought about
  twice, and whatever an event needs is either unexplained or still where earlier events left it. So
  the order comes from cause and effect, and not from a clock. A mishap may set off several events,
  and one that uses it up comes last of those.
- A *whole night* is a list that makes sense, and has one mishap as its only loose end.

### Choosing causes

Proved:

- Every tale makes sense and is part of a whole night, so nothing is its own cause. Only the chosen
  causes happen, and each happens once.
- A cause of a loose end is offered exactly when some whole night has it along with your earlier
  choices. The fact's other causes are listed as ruled out.
- There are no dead ends, since every unexplained fact has a cause on offer. A tale is finished
  exactly when no such fact is left, and one mishap is then its only loose end.
- "Best still possible" is exact. It's the fewest causes of any finished tale that has your choices
  and begins with that mishap, or "Out of reach" if there's none.
- A mishap within reach has a hint for every unexplained fact. Following its hints finishes the tale
  with that mishap, in just that many causes.

Only tested:

- Each cause that's ruled out has its reason. If it would leave the night unexplained, the reason
  names the first choice in the address after which no finished tale could have it.
- No tale has fewer than 8 causes, and each mishap has one that short. An 8 gets a star, and the
  offers show no numbers.
- A hint opens the picked fact, or else loose end 1, and marks the first offer that keeps its
  mishap's number. It chooses nothing. The mark goes when the tale or the picked fact changes, or
  another hint replaces it.
- The table of events is sensible. Every cause has a part in some night, every tale has a flood, and
  the palm and the car end where the opening picture has them. An event needs to know where a thing
  is to move it, and moves it only forward through the table of facts.

### Changing your mind

Proved:

- Taking a cause out removes it and adds nothing. Another cause stays exactly when it brings about
  something that's needed by the morning, or by a cause that stays.
- Every tale can be opened again, by choosing its causes in the order that its link lists them.

Only tested:

- Any cause can be taken out, even from a finished tale, once you've seen what else would go and
  what the numbers would become. The address then lists the rest as if chosen afresh: each time, it
  takes the earliest in the old address that explains a loose end.
- Each choice or take-out is one step for Back and for Undo. When Undo has no step left since the
  tale was opened (by link, reload, Back, Forward, Watch or starting over), it removes the address's
  last cause.

### The picture while you choose

Proved:

- No picture has a thing in two places, whether it's the town, a preview, a thumbnail or the film.
- Each unexplained fact is either in the town or in a frame under it, and never in both.

Only tested:

- If several unexplained facts have the same thing, the town shows the earliest. Each of the others
  has a frame labeled "Later" until no earlier one is left, and a screen reader is told which they
  are.
- "A goat is in the mayor’s car" has both the goat and the car, on the riverbank, so it's later if
  either is somewhere earlier. It shares one car with "The car is stuck on the riverbank".
- A thing that the tale needs in its ordinary place is drawn there, unless the town has it
  elsewhere. That never sends a fact to a frame. The dough that holds the enemies is torn off the
  loose dough, so both can show.
- Each unexplained fact has exactly one pin, which picks it, as does a click anywhere in its frame.
  No pin hides the middle of another, and the frames hide nothing.
- A preview of a cause hides the pins and the frames, and nothing shifts.

### The film

Proved:

- A finished tale starts from an ordinary evening and its mishap, and only its events change
  anything. Each event's requirements are met beforehand, and it ends with the three facts of the
  opening picture. At every step each thing is in exactly one place, except that Pip may be nowhere.
- The film has the mishap, then one scene for each event in the tale's order, and then a picture
  with those three facts. An event's scene has its title, passage and noise. It opens on just what's
  true before the event and closes on just what's true after it, apart from Pip, who comes and goes.
- Two events can change places exactly when the night still makes sense that way, so a scene can't
  pass its own cause or effect. The rest stay put, and none is added, dropped or repeated. The
  choices and the mishap are the same, and the two rules above still hold.
- Any order that you can move the scenes into is written as a list that reads back as that order,
  and only the usual order gets no list. Whatever list a link has, the tale keeps each of its events
  once, in an order that makes sense.

Only tested:

- The middle picture of a scene shows its event, and the film's last is the very picture that the
  page opens on. What the mishap sets off is at dusk, but once night has fallen it stays, even if
  such a scene is moved later.
- "Move earlier" and "Move later" move the scene that's showing by one place, and pause the film on
  it. The list, its numbers and the clock follow, and a screen reader is told the new number. The
  mishap stays first, and Morning last. A button that can't move the scene is disabled, and if a
  press disables it, the focus goes to the pair of buttons.
- The list goes at the end of the address, after `&scenes=`. One that doesn't have each of the
  tale's causes once, in an order that makes sense, is ignored.
- A move is no step for Undo or Back, and changes neither the board nor the album. Taking a cause
  out, Undo, Watch and starting over all drop the order. Back returns to an address with its order.

### The album

Proved:

- Entering a tale never loses a mishap's best, or replaces it with a longer one. A finished tale is
  kept unless its mishap has a shorter one, so the newer wins a tie. The other mishaps keep theirs,
  and an unfinished tale changes nothing.
- Only the code that chooses a cause can save the album.
- Reading a saved album keeps the records that pass a check and no others, even if some entries
  can't be read.

Only tested:

- A tale is yours once you choose its last cause, even if the rest came from hints or a link. The
  page then saves it along with your earlier ones. Watching a link, taking a cause out and Undo
  leave the album alone.
- That check passes just the finished tales of the record's mishap, and an entry beside them may be
  any JSON at all. The next save drops what was left out.
- Saved text that isn't an album shows as an empty one. The next finished tale starts a new album,
  and the browser keeps the old text as `album.unread` or `album.replaced`, so look under both.

### What's in view

These are only tested, in windows the size of phones, tablets and laptops.

- The film's picture and Pause come into view when it starts, however the tale was opened, and after
  Play, Replay or picking a scene. Back and Forward bring a film that's still playing into view too,
  without starting it again. If you then scroll away, the page stays where you put it.
- A button that you reach by Tab or Shift+Tab is wholly in view. It's clear of the film, or of the
  town and its frames, which on a phone stay at the top of the window. It's also clear of the
  board's arrows and of a notice. A click or a tap doesn't scroll to its button. Tab reaches every
  tooltip.
- The cards have the board's whole width. A board that's wider than its box has an arrow at each
  side that has more.

## Known limits

- The proofs cover the answers that the rules give. That the searches always end with an answer, and
  don't crash, is only tested.
- The proofs end at the numbers, and at the lists of choices, offers, scenes, records and figures.
  What the page draws from those, what its buttons do, and what goes into the address and comes out
  of it are only tested.
- The proofs share the tables, and the short definitions of "causes" and "loose end", with the code.
  Whether each passage and drawing suits its row in those tables was checked only by eye.
- Stet's pages are experimental, and this one has been tried only in Chromium. No screen reader has
  been tried, and the tests read only names, roles and the focus.
- These were checked only by hand: "Copy link" after dozens of quick moves, its notice in a browser
  that won't copy, windows that have a scroll bar, the film after Back from another site, and the
  page staying put when you return from another tab.
- If two tabs finish a tale within a few milliseconds, the browser may keep only one.
- After some 50 moves in a few seconds, the address bar is about half a second behind. A reload or
  Back in that time loses the last move.
- At the very foot of the page, the "Copied" notice can cover a card.
- Most clicks take under 150 ms, in headless Chromium on a server with four cores. One that opens or
  leaves a finished tale of 14 to 16 causes can take 150 to 300 ms, and about 430 ms at worst, which
  is accepted. That time goes on styling the thumbnails, and not on the searches.

## The code

| In site/src | What's there |
|-|-|
| rules/facts, events | The tables of what can be true and what can happen |
| rules/timeline, whole_night, world | What makes sense, what a whole night is, and how one plays forward |
| rules/pairs, fit, shortest | How two events bear on each other, and the searches that go by that |
| rules/tale, rules/tale/ | A tale as it grows, and its reasons, hints, take-outs, playing and order |
| rules/records | The album's records |
| rules/proofs/, proofs/ | The lemmas behind the claims |
| words/, art/ | How each event is told and drawn |
| film, chain, link | A tale as scenes, as the board's diagram and as an address |
| game, app, views/ | The page's state and its views, whose styles are in site/styles |
| scrolling | What scrolls the page, when and why |

The tests are beside the code. The numbers, hints and dead ends are compared with a list of every
finished tale there is, in rules/census.tests. The offers and moves are compared with nights that
are played out, in rules/model.tests.

To add a cause, give it a row in rules/events, words/passages and art/cues. Removing a cause, or
changing what one needs or makes, can spoil people's links and drop tales from their albums.

The page uses Stet's look, icons, dialog, toasts, tooltips and extra/undo. It leaves out
extra/zoomable, since the story moves the camera and the diagram needs only to scroll. Loose ends
aren't widgets/tabs, since most of the time none is selected. The scenes aren't extra/sortable,
since they move by two buttons and not by dragging, and it would let one be dropped where it can't
go.
