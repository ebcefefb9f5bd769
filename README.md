# How the Piano Got There

Morning finds a piano in a palm tree, a goat in the mayor's car and two enemies engaged. Pick any
unexplained fact and choose what happened just before, which usually leaves more to explain. When
it all comes down to one small mishap beside the dry riverbed, the page plays your tale forward.

There are 66 causes and 4 mishaps. Most tales take about a dozen causes, but clever ones explain
several facts at once, and each mishap has a tale of only 8. The album keeps your shortest for each,
in this browser. The tale itself is in the address, so Back takes a step back and a link shares it.

    stet run --watch    # serves it at http://127.0.0.1:8080
    stet test           # needs Node 22.15 or later, and Chromium
    stet prove
    stet release        # writes the site to site/dist

It's written in Stet, whose pages are experimental. It has been tried only in Chromium.

## The picture while you choose

- **The town never shows a thing in two places.** If several unexplained facts have the same thing,
  the town shows the earliest, and each of the others gets a frame under it, labeled "Later". A fact
  returns to the town once no earlier one is left unexplained.
- "A goat is in the mayor's car" has both the goat and the car, on the riverbank, so it's later if
  either is somewhere earlier. It shares one car with "The car is stuck on the riverbank".
- A thing that the tale needs in its ordinary place is drawn there unless the town has it elsewhere.
  That never sends a fact to a frame. The lump that holds the enemies is torn off the loose dough,
  so both can show.
- **Every unexplained fact has exactly one pin,** in the town or in its frame, and a click anywhere
  in a frame picks its fact. A preview hides the pins and the frames, and nothing shifts.
- The picture's description for a screen reader says which facts are later.

## Working a tale down to eight

- **Best still possible.** While you choose, each mishap shows the fewest causes of any finished tale
  that has all your choices and begins with it, or "Out of reach" if there's none. An 8 has a star.
  The offers show no numbers.
- **A hint** opens the picked fact, or else loose end 1, and marks the first offer that keeps its
  mishap's number. It chooses nothing. The mark goes when the tale or the picked fact changes, or
  another hint replaces it. A hinted tale counts in the album like any other.
- **Any cause on the board can be taken out,** even from a finished tale, once you've seen what else
  would go and what the numbers would become. A cause stays exactly when the morning, or another that
  stays, needs something that it brings about. The address lists those as if chosen afresh: each
  time, the earliest in the old address that explains a loose end. The album doesn't change.
- **Undo** takes back choices and take-outs alike, latest first, and never adds to the album. Once
  none is left since the tale was opened (by link, reload, Back, Forward, Watch or starting over), it
  removes the address's last cause.
- **A cause that would leave the night unexplained** is ruled out in the name of the first choice in
  the address after which no finished tale could have it.
- **A board that's wider than its box** has an arrow at each side that has more.

## Moving a scene

- **"Move earlier" and "Move later"** make the scene that's showing change places with its neighbor,
  and the film pauses on it. The list, the numbers, the clock and the film follow, and a screen
  reader is told the new number. No scene is ever added, dropped or repeated.
- **A scene moves only as far as the tale still makes sense,** since the brief has each event's
  requirements met beforehand. So it can't pass its own cause or effect, and the kite can't be
  tangled in the bell before it has carried the lantern. The mishap stays first, and Morning last.
  A button that can't move the scene is disabled, and if a press disables it, the focus goes to the
  pair of buttons.
- **Once night has fallen, it stays.** What the mishap sets off is at dusk, unless it's been moved
  after a scene at night.
- **A link shows the scenes in the order in which they were left.** The address ends with `&scenes=`
  and the causes from first to last, unless the order is the usual one. A list that doesn't have
  each of the tale's causes once, in an order that makes sense, is ignored.
- **A move is no step for Undo or Back,** and changes neither the board nor the album. Taking a cause
  out, Undo, Watch and starting over all drop the order. Back returns to an address as it was left,
  with its order.

## What's in view

- **When the film starts, its picture and Pause are in view,** however the tale was opened, and after
  Play and Replay too. Back and Forward also bring back a film that's still playing. If you then
  scroll away, the page stays where you put it.
- **A button that you reach by Tab or Shift+Tab is wholly in view.** It's clear of the film, or of
  the town and its frames, which on a phone stay at the top of the window. A card is clear of both of
  the board's arrows. The page also scrolls a button out from under a notice, unless it's already at
  its foot. A click or a tap doesn't scroll to its button.
- **The cards have the board's whole width,** in any window.

## The album

- **A tale is yours once you choose its last cause,** however you came by the rest, and the newer
  wins a tie. Watching a link adds nothing.
- **A good tale is never lost because of another record.** An entry that can't be read or doesn't
  play is left out, and every other is kept. The next save drops what was left out.
- Saved text that isn't an album at all shows as an empty one. The next finished tale starts a new
  album, and the old text is kept in the browser as `album.unread` or `album.replaced`, so look under
  both.

## How the brief was read

- **Order** comes from cause and effect, and not from a clock. An event comes after what it needs,
  and before whatever takes that away. Unrelated events aren't put in order until the film.
- **Locations:** each thing is in one place at a time, and each fact is brought about once.
- **There are no dead ends.** A cause that fits so far is still ruled out if the rest of the night
  couldn't then be traced to one mishap. The page lists what it rules out, and why.
- One mishap may set off several events. If one of them uses it up, as the goat does the sandwich,
  that one comes last.

## The rules, and how they're kept

**Proved.** A *whole night* is a list of events that has one mishap as its only loose end, and makes
sense. A list *makes sense* when every cause comes before its effects, no fact is brought about twice,
and whatever an event needs is either yet to be explained or still where earlier events left it.

- **Every tale makes sense, and is part of a whole night.** No chain of causes leads back to where it
  began.
- **Choosing.** A cause of a loose end is offered exactly when some whole night has it, along with
  all the earlier choices. The fact's other causes are listed as ruled out. Only the chosen causes
  happen, and each happens once.
- **No dead ends.** Every unexplained fact has a cause on offer. A tale counts as finished exactly
  when no such fact is left, and one mishap is then its only loose end.
- **"Best still possible" is exact.** No finished tale that has your choices and begins with that
  mishap has fewer causes, and there's none at all if it's out of reach. A mishap within reach has a
  hint for every unexplained fact. Following its hints finishes the tale with that mishap, in just
  that many causes.
- **Taking out.** The cause goes, and nothing is added. Another cause stays exactly when it brings
  about something that's needed by the morning, or by a cause that stays.
- **Every tale can be opened again,** by choosing its causes in the order that its link lists them.
- **Playing forward.** A finished tale starts from an ordinary evening and its mishap, and only its
  events change anything. Each one's requirements are met beforehand, and it ends with the three
  facts of the opening picture. At every step, each thing is in exactly one place.
- **The film** has the mishap, then one scene for each event in the tale's order, and then a picture
  with those three facts. An event's scene has its title, passage and noise. The scene opens on just
  what's true before the event, and closes on just what's true after it, apart from Pip, who comes
  and goes.
- **Moving a scene.** Two events can change places exactly when the night still makes sense that way,
  and the rest stay put. None is added, dropped or repeated, and the choices and the mishap are the
  same. All that's proved of playing forward and of the film holds in the new order too.
- **The order in a link.** Any order that you can move the scenes into is written as a list that
  reads back as that order. Only the usual order gets no list. Whatever list a link has, the tale
  keeps each of its events once, in an order that makes sense.
- **The pictures.** No picture has a thing in two places, whether it's the town, a preview, a
  thumbnail or the film. Each unexplained fact is shown in the town or in a frame, and never in both.
  Which of the two it gets is only tested.
- **Entering a tale in the album** never loses a mishap's best, or replaces it with a longer one. A
  finished tale is kept unless its mishap has a shorter one, so the newer wins a tie. Other mishaps
  keep theirs, and an unfinished tale changes nothing. Only choosing a cause can save the album.
  That the page then saves the new tale along with your earlier ones is only tested.
- **Reading a saved album** keeps the records that pass a check and no others, even if some entries
  can't be read. The check itself is only tested: it should pass just the finished tales of the
  record's mishap. So is the rule that an entry may be any JSON at all.

**Where the proofs stop.**

- They cover the answers that the rules give. That the searches always end with an answer, and don't
  crash, is only tested.
- They end at the numbers, and the lists of choices, offers, scenes, records and figures in a picture.
  What the page draws from those, what its buttons do, and what goes into the address and comes out
  of it are only tested.
- They share the tables, and the short definitions of "causes" and "loose end", with the code. So
  they can't tell if a passage says that something happens which the table of events leaves out.
- If two tabs finish a tale within a few milliseconds, the browser may keep only one.
- After some 50 moves in a few seconds, the address bar is about half a second behind. A reload or
  Back in that time loses the last move.

**Only tested.**

- That a hint is the first offer to keep its number, and which choice a dead end names. Both are
  compared with a list of every finished tale there is, as the numbers are too.
- The order of the address after a cause is taken out, Undo, when a hint's mark goes, and the
  board's arrows.
- That the two buttons move the scene that's showing by one place, what a screen reader is told,
  that a move leaves the board, the album, Undo and Back alone, and what drops the order. Which moves
  are allowed is also compared with playing the night out.
- That a link whose list can't be used plays in the usual order.
- The table of events is sensible: an event needs to know where a thing is to move it, every cause
  has a part in some night, every tale has a flood, and the palm and the car end where the opening
  picture has them. A thing moves only forward through the table of facts, whose order says what's
  earlier.
- 8 causes is the fewest, and each mishap has such a tale. The test tries every tale up to that length.
- The rest of the film: the middle picture of each scene, the light and the clock, and that the last
  is the very picture that the page opens on.
- The reasons for ruling a cause out.
- The frames: that they hold just the later facts, going by the tale played forward, that each
  unexplained fact has one pin which picks it, that they hide nothing, and that a preview shifts nothing.
- No pin hides the middle of another, Tab reaches every tooltip, and the film comes into view when
  you pick a scene.
- All of "What's in view", in windows the size of phones, tablets and laptops, and where a
  spoiled album is kept.

Whether each passage and drawing suits its event was checked only by eye. That "Copy link" is right
after dozens of quick moves, while the address bar is a moment behind, was checked only by hand. So were
windows that have a scroll bar, the film after Back from another site, and that the page stays put
when you return from another tab. No screen reader has been tried: the tests read only names, roles
and the focus.

## How long a click takes

These were measured by hand, in headless Chromium on a server with four cores, and not on a laptop.
Each is the time from the click to the next frame, at 1280 by 800, over 8 to 24 clicks.

| Median, and slowest | A tale of 9 causes | The longest, of 16 |
|-|-|-|
| Moving a scene | 40 ms, 55 ms | 61 ms, 89 ms |
| Showing a scene | 28 ms, 44 ms | 57 ms, 122 ms |
| Finishing the tale, by a choice or Undo | 82 ms, 114 ms | 149 ms, 170 ms |
| Asking to take a cause out | 87 ms, 114 ms | 133 ms, 155 ms |
| Leaving the tale, by a take-out or Undo | 78 ms, 115 ms | 131 ms, 177 ms |

An earlier and wider run, before scenes could be moved, was slower. Picks, hints and choices in every
tale of up to two causes took at most 140 ms. Clicks that open or leave a finished tale of 14 to 16
causes took about 150 to 300 ms, and about 430 ms at worst. So a few pass a quarter of a second,
which is accepted. That time goes on styling the thumbnails, and not on the searches.

## The code

| In site/src | |
|-|-|
| rules/ | The facts, the events, what makes sense (timeline), the searches (fit, shortest), the tale and playing forward (world) |
| rules/proofs/, proofs/ | The lemmas behind the claims of the tale, its searches and its link |
| words/, art/ | How each event is told and drawn |
| film, chain, link | A tale as scenes, as a diagram and as an address |
| game, app, views/ | The page's state and its views. Their styles are in site/styles |

To add a cause, give it a row in rules/events, words/passages and art/cues. Removing a cause, or
changing what one needs or makes, can spoil people's links and drop tales from their albums.

The page uses Stet's look, icons, dialog, toasts, tooltips and extra/undo. It leaves out
extra/zoomable, since the story moves the camera and the diagram needs only to scroll. Loose ends
aren't widgets/tabs, since most of the time none is selected. The scenes aren't extra/sortable, since
they move by two buttons and not by dragging, and it would let one be dropped where it can't go.
