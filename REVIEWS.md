# Reviews

## 2027-01-09, at bd3b323

I found two small bugs, and none in the rules of the game.

### Bugs

**1. The ticket's case 6 gives no message in real windows.** In a new, paused yard, open two Chromium
windows, and in each pick Brack's Pinch and press Move it. Choose Right arm in both, before either has
heard of the other. I pressed both by timers set for the same millisecond, and also kept the second
window busy for 1.5 seconds while the first was pressed.

- The second window should say that the yard has just changed. Case 6 says so, and so does README.md
  under "Moving a limb".
- Neither window said anything, three times out of three. The limbs and the diary were right. If the
  second chooses Left leg instead, only one of the two moves is kept, and again neither says anything.
- The message does come once the other window's save has arrived. The owner has accepted that two
  saves in the same instant may lose a move, but case 6 is newer, so see the first question below.

**2. A scene's words hide the name of a creature that's at home.** In a yard of ten, press Wait a
moment until somebody other than Dumpkin "brings berries to hungry Odo". That took me 17 presses.

- "Dumpkin" should stay readable. README.md says "Every letter of a name can be read while its
  creature is at home."
- For the two seconds that it shows, "munch, munch" covers nearly all of "Dumpkin", at 1366 pixels
  wide. "squash" lies over its second half when somebody treads on Odo. Berries for Wimple cover much
  of "Fen", which I saw at 360 pixels.

### For the owner to decide

README.md names each of these gaps, and I tried them.

- **Is case 6 meant to hold within "the same instant"?** That instant grows with the save. Of two
  presses in two windows, one was lost without a word when they were 0 ms apart in a 150 KB yard, 10
  ms apart at 800 KB, and up to 120 ms apart at 4 MB. None was lost at 250 ms.
- **Should the creatures wait while the player is choosing in another window?** The ticket says that
  they wait. With Move it open in one window and a second in view, they did three things in 35 seconds.
- **Should a player be able to get back a save that was put aside?** The page never mentions it, and
  can neither open it nor remove it. A 2.5 MB one still took half the storage after Start over. This
  matters if the site is ever rolled back. I moved a limb, opened the page from before Move it
  (ba20560), and pressed Feed. That put the good save aside, and today's page, which was still open,
  changed to the new yard with no notice. An older window that's merely left open did no harm: it
  showed both warnings, and left the save alone.
- **Should a window with unsaved play have a way to keep it?** With storage full, I waited six moments
  in one window. I then freed some room, and waited once in a second. The first went on warning, as it
  should, but could no longer save those six.

### What I tried

All of it was on the built page, in Chromium.

- 5,400 random steps in three games, which grew to ten creatures, beside rules written afresh for
  reach, loans, sockets, practice and stories. They agreed on every swap, loan and move that was
  offered or refused, and on what each did to the limbs.
- Move it by mouse, finger and keys, from 360 to 1366 pixels wide and on a phone held sideways. Double
  clicks, double taps and a held Enter. Dragging a moved limb to its own wearer, and to a friend.
- Saves that were cut short or broke a rule, 3 MB of nonsense, both older saves, starting over, and
  storage that was full or blocked.
- A 4 MB yard, which opened in half a second and took at most a third of one for a press. Sorting the
  table of limbs.

I didn't try sound, another browser or a killed one.
