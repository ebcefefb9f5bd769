# Reviews

## 2027-01-08, of bf38756

**No bug found.**

### What was tried

All of it was on the built page, in headless Chromium.

- **Random play against a separate model,** which lists all 56,475 finished tales by playing them
  forward. Over 704 unfinished tales, 95 films, 720 moves, 93 take-outs and 47 Undos, at 390 and 1280
  wide, they agreed on every offer, number, hint, Move button, order of scenes, address and album.
  The model also gives 8 causes as the fewest for each mishap, and 16 as the most.
- **Links** with a repeated cause, a stray hyphen or full stop, bad escapes, extra or repeated
  parameters, a fragment, and a list of 5,001 scenes.
- **Doing things twice, and getting them back:** a double click on the last cause, a held Enter on
  "Move later", and a reload, Back, Forward, Watch and Start over after moves.
- **The album** with storage full or blocked (the page says that it couldn't save), cut short, edited
  by hand, and saved by two tabs.
- **Layout** in 101 tales at 320, 390, 900 and 1280 wide, which put 214 pairs of pins in the town
  together. No pin's middle was covered, no cards overlapped, and nothing scrolled sideways.

No other browser was tried, and no screen reader.

### For the owner to decide

NINE is `?tale=life_raft-clean_sweep-reflection-floating_gate-mother-alarm_clock-cloudburst-lantern-tangle`.

1. **Should a scene be able to pass its own cause or effect?** The ticket holds only the mishap and
   Morning in place, but the page also keeps SPEC.md's rule that requirements are met beforehand. At
   NINE, "The gate leaves first" can't move either way. README.md says so, and it seems the right call.
2. **Is it all right that two tabs can lose a tale?** Finish a kite tale in one tab and a sneeze tale
   in another, about 5 ms apart. The saved album had only one of them, 3 times out of 3. At 55 ms or
   more it had both, 8 times out of 8. README.md names this, and a person could hardly do it.
3. **Is it all right that a burst of moves can lose the last one?** At NINE, move "The alarm clock" to
   and fro 48 times in 6 seconds. The address bar falls about 0.4 s behind, and a reload in that time,
   or Back and then Forward, gives the order before the last move. "Copy link" and Undo were right.
   With a fifth of a second between presses, it kept up for all 150.
4. **Does it matter where a spoiled album is kept?** README.md says that text which isn't an album is
   kept as `album.unread`. Some JSON objects, such as `{"best":null}` or one record by itself, go to
   `album.replaced` instead. That takes an edit by hand.

### What's called proved

README.md said too much about the album. In a scratch copy, all 139 claims were still proved with two
slips planted: one dropped every saved tale but the kite's on reading, and the other emptied the album
whenever a tale was finished. The committed code does neither, and has tests for both. README.md now
calls those parts only tested. The other rules matched their claims, and some were reworded.

## 2027-01-08, a second review, of 3f4ae34

**Two small bugs,** both about what's in view. No wrong answer, lost tale or panic was found.

### Bugs

NINE is as above.

1. **After Back or a reload, the film plays out of sight.**
   - **Input:** in a window of 768 by 1024, as on a tablet, open NINE. Scroll down to the board, take
     out "The alarm clock", and press the browser's Back. Or scroll to the foot of NINE, and reload.
   - **Right answer:** the film is in view. README.md says that "the film comes into view when it
     starts", and it does when Undo brings back the same tale.
   - **What it did:** the film started from scene 1, wholly above the window, and stayed there. After
     14 seconds it was on scene 3, and its Pause button was out of sight too. This happened 3 times
     out of 3 each way, and likewise at 844 by 390 and 820 by 1180. At 1366 by 650 the film was partly
     cut off. At 390 by 664 it was in view.
2. **In a narrow window, the keyboard's focus goes behind the film.**
   - **Input:** at 390 by 844, open NINE and press Pause on scene 1. Tab to the board's first card,
     and then press Shift+Tab 14 times.
   - **Right answer:** each button can be seen while it has the focus, as it can when you Tab forward,
     or at 1280 wide. Otherwise there's no telling what Enter will do, and "Explain it another way"
     clears the board.
   - **What it did:** scenes 6 to 1 were behind the film, all but their last 5 to 21 pixels. Then
     "Copy link" and "Explain it another way" were wholly behind it, and no focus showed anywhere. It
     was much the same at 390 by 800 and 390 by 664. The two Move buttons weren't hidden.

### What was tried

All of it was on the built page, in headless Chromium, and it went where the first review hadn't.

- **What the page says while you choose,** against a new model, over 273 whole games and 3,365
  unfinished tales. They agreed on 15,171 reasons for ruling a cause out, of all six kinds, and on the
  "New", "Also explains" and "Begins when" labels of 35,462 offers. They also agreed on every string
  of the board, which facts are in the town or a frame, and which the description calls later.
- **The gap that README.md names between the passages and the table.** All 66 passages were read
  against their rows, and the middle picture of each was looked at in a film. None contradicts its row.
- **The film in real time,** to its end in a moved order, and then Replay, and Pause and Play ten
  times over. It kept its order, clock and pace.
- **2,760 random clicks, taps and keys,** with Back, Forward and Escape among them, even while a dialog
  was open. The board and the film always matched the address, and the album never got worse.
- **Double clicks and double taps** on a hint, a loose end and "Explain it another way". The second
  never chose the cause that had come under the pointer.
- **The album in a tab that had missed a save,** because it was frozen or kept for Back. It kept both
  tales. An album that was cleared in another tab didn't come back.
- **Dark mode, phones held both ways, and tablets,** and Tab and Shift+Tab round the page at four sizes.

No other browser was tried, no real touch screen, and no screen reader. What README.md calls proved
wasn't checked again. There's nothing new for the owner to decide, and the four questions above stand.
