# Reviews

## 2027-01-08, of bf38756

**No bug found.**

### What was tried

All of it was on the built page, in headless Chromium.

- **Random play against a separate model,** which lists all 56,475 finished tales by playing them
  forward. Over 704 unfinished tales, 95 films, 720 moves, 93 take-outs and 47 Undos, at 390 and 1280
  wide, they agreed on every offer, number, hint, Move button, order of scenes, address and album.
  The model also gives 8 causes as the fewest for each mishap, and 16 as the most.
- **Links** with a repeated cause, a stray hyphen or full stop, bad escapes, extra or repeated
  parameters, a fragment, and a list of 5,001 scenes.
- **Doing things twice, and getting them back:** a double click on the last cause, a held Enter on
  "Move later", and a reload, Back, Forward, Watch and Start over after moves.
- **The album** with storage full or blocked (the page says that it couldn't save), cut short, edited
  by hand, and saved by two tabs.
- **Layout** in 101 tales at 320, 390, 900 and 1280 wide, which put 214 pairs of pins in the town
  together. No pin's middle was covered, no cards overlapped, and nothing scrolled sideways.

No other browser was tried, and no screen reader.

### For the owner to decide

NINE is `?tale=life_raft-clean_sweep-reflection-floating_gate-mother-alarm_clock-cloudburst-lantern-tangle`.

1. **Should a scene be able to pass its own cause or effect?** The ticket holds only the mishap and
   Morning in place, but the page also keeps SPEC.md's rule that requirements are met beforehand. At
   NINE, "The gate leaves first" can't move either way. README.md says so, and it seems the right call.
2. **Is it all right that two tabs can lose a tale?** Finish a kite tale in one tab and a sneeze tale
   in another, about 5 ms apart. The saved album had only one of them, 3 times out of 3. At 55 ms or
   more it had both, 8 times out of 8. README.md names this, and a person could hardly do it.
3. **Is it all right that a burst of moves can lose the last one?** At NINE, move "The alarm clock" to
   and fro 48 times in 6 seconds. The address bar falls about 0.4 s behind, and a reload in that time,
   or Back and then Forward, gives the order before the last move. "Copy link" and Undo were right.
   With a fifth of a second between presses, it kept up for all 150.
4. **Does it matter where a spoiled album is kept?** README.md says that text which isn't an album is
   kept as `album.unread`. Some JSON objects, such as `{"best":null}` or one record by itself, go to
   `album.replaced` instead. That takes an edit by hand.

### What's called proved

README.md said too much about the album. In a scratch copy, all 139 claims were still proved with two
slips planted: one dropped every saved tale but the kite's on reading, and the other emptied the album
whenever a tale was finished. The committed code does neither, and has tests for both. README.md now
calls those parts only tested. The other rules matched their claims, and some were reworded.
