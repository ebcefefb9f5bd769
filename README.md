# How the Piano Got There

Morning finds a piano in a palm tree, a goat in the mayor's car and two enemies engaged. Pick any
unexplained fact and choose what happened just before, which usually leaves more to explain. When
it all comes down to one small mishap beside the dry riverbed, the page plays your tale forward.

There are 66 causes and 4 mishaps. Most tales take about a dozen causes, but clever ones explain
several facts at once, and each mishap has a tale of only 8. The album keeps your shortest for each,
in this browser. The tale itself is in the address, so Back takes a step back and a link shares it.

    stet run --watch    # serves it at http://127.0.0.1:8080
    stet test           # needs Node 22.15 or later, and Chromium
    stet prove
    stet release        # writes the site to site/dist

It's written in Stet, whose pages are experimental. It has been tried only in Chromium.

## How the brief was read

- **Order** comes from cause and effect, and not from a clock. An event comes after what it needs,
  and before whatever takes that away. Unrelated events aren't put in order until the film.
- **Locations:** each thing is in one place at a time, and each fact is brought about once.
- **There are no dead ends.** A cause that fits so far is still ruled out if the rest of the night
  couldn't then be traced to one mishap. The page lists what it rules out, and why.
- One mishap may set off several events. Watching a tale from a link doesn't add it to the album.
- While you choose, the picture shows all the loose ends together, though they belong to different
  moments. So it can show the same goat twice.

## The rules, and how they're kept

**Checked for every cause that's offered.** An unproved search proposes an order, and the cause is
offered only if that passes a check. It's proved that no tale can exist without passing, so:

- Every cause comes before its effects, and no chain of causes leads back to where it began.
- Whatever an event needs is either a loose end, or still where the earlier events left it.
- The cause explains a loose end, and keeps all the earlier choices.
- The choices are all part of some whole night that has one mishap as its only loose end.

**Proved from that.** Played forward from an ordinary evening and its mishap, a finished tale meets
each event's requirements beforehand, and ends with the three facts of the opening picture.

**Only tested.**

- Every unexplained fact has a cause on offer, no cause that fits is held back, and a tale counts as
  finished when one mishap is left. The proofs would allow a page that offered nothing.
- The table of events is sensible: none puts a thing in two places, every tale has a flood, and the
  palm and the car end where the opening picture has them.
- 8 causes is the fewest, and each mishap has such a tale. The test tries every tale up to that length.
- The short definitions of "causes" and "loose end", which the claims share with the code.
- The reasons for ruling a cause out, the links, the album, and what the page shows.

Whether each passage and drawing suits its event was checked only by eye.

## The code

| In site/src | |
|-|-|
| rules/ | The facts, the events, the check (timeline), the search (fit), the tale and playing forward (world) |
| words/, art/ | How each event is told and drawn |
| film, chain, link | A tale as scenes, as a diagram and as an address |
| game, app, views/ | The page's state and its views. Their styles are in site/styles |

To add a cause, give it a row in rules/events, words/passages and art/cues.

The page uses Stet's look, icons, dialog, toasts and tooltips. It leaves out extra/undo, since the
address holds the history, and extra/zoomable, since the story moves the camera and the diagram
needs only to scroll. Loose ends aren't widgets/tabs, since most of the time none is selected.
