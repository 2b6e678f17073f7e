# Reviews

## 2027-01-09, at bd3b323

I found two small bugs, and none in the rules of the game.

### Bugs

**1. The ticket's case 6 gives no message in real windows.** In a new, paused yard, open two Chromium
windows, and in each pick Brack's Pinch and press Move it. Choose Right arm in both, before either has
heard of the other. I pressed both by timers set for the same millisecond, and also kept the second
window busy for 1.5 seconds while the first was pressed.

- The second window should say that the yard has just changed. Case 6 says so, and so does README.md
  under "Moving a limb".
- Neither window said anything, three times out of three. The limbs and the diary were right. If the
  second chooses Left leg instead, only one of the two moves is kept, and again neither says anything.
- The message does come once the other window's save has arrived. The owner has accepted that two
  saves in the same instant may lose a move, but case 6 is newer, so see the first question below.

**2. A scene's words hide the name of a creature that's at home.** In a yard of ten, press Wait a
moment until somebody other than Dumpkin "brings berries to hungry Odo". That took me 17 presses.

- "Dumpkin" should stay readable. README.md says "Every letter of a name can be read while its
  creature is at home."
- For the two seconds that it shows, "munch, munch" covers nearly all of "Dumpkin", at 1366 pixels
  wide. "squash" lies over its second half when somebody treads on Odo. Berries for Wimple cover much
  of "Fen", which I saw at 360 pixels.

### For the owner to decide

README.md names each of these gaps, and I tried them.

- **Is case 6 meant to hold within "the same instant"?** That instant grows with the save. Of two
  presses in two windows, one was lost without a word when they were 0 ms apart in a 150 KB yard, 10
  ms apart at 800 KB, and up to 120 ms apart at 4 MB. None was lost at 250 ms.
- **Should the creatures wait while the player is choosing in another window?** The ticket says that
  they wait. With Move it open in one window and a second in view, they did three things in 35 seconds.
- **Should a player be able to get back a save that was put aside?** The page never mentions it, and
  can neither open it nor remove it. A 2.5 MB one still took half the storage after Start over. This
  matters if the site is ever rolled back. I moved a limb, opened the page from before Move it
  (ba20560), and pressed Feed. That put the good save aside, and today's page, which was still open,
  changed to the new yard with no notice. An older window that's merely left open did no harm: it
  showed both warnings, and left the save alone.
- **Should a window with unsaved play have a way to keep it?** With storage full, I waited six moments
  in one window. I then freed some room, and waited once in a second. The first went on warning, as it
  should, but could no longer save those six.

### What I tried

All of it was on the built page, in Chromium.

- 5,400 random steps in three games, which grew to ten creatures, beside rules written afresh for
  reach, loans, sockets, practice and stories. They agreed on every swap, loan and move that was
  offered or refused, and on what each did to the limbs.
- Move it by mouse, finger and keys, from 360 to 1366 pixels wide and on a phone held sideways. Double
  clicks, double taps and a held Enter. Dragging a moved limb to its own wearer, and to a friend.
- Saves that were cut short or broke a rule, 3 MB of nonsense, both older saves, starting over, and
  storage that was full or blocked.
- A 4 MB yard, which opened in half a second and took at most a third of one for a press. Sorting the
  table of limbs.

I didn't try sound, another browser or a killed one.

## 2027-01-09, again, at 0ef9f8a

This looked where the review above didn't. I found three small bugs, all in how the page looks or
sounds, and none in the rules of the game. The code hasn't changed, so the two above still stand.

### Bugs

**1. In high contrast, the card shows no belly or hearts, and can hide what's picked.** Turn on forced
colors, as a Windows contrast theme does, and pick Mossop in a new yard. I used Chromium's emulation.

- The card should show a belly of 4 and one heart, and the names "Mossop" and "Old Stick". The pips
  are the only thing on show that counts belly or hearts, and budding takes three hearts.
- In both the dark and the light theme, full and empty pips are all the color of the card, so there
  are two blank spaces. In the light theme, the picked creature's tab also loses its name, which is
  white on white, and the picked limb's name is white on cream.

**2. With large text on a phone, the card's right side is cut off.** Set the browser's font size to
20 pixels, and open a new yard in a window that's 360 wide.

- All of the card should be readable, or else it should scroll. The page is meant to fit that width.
- It loses 21 pixels, and a swipe doesn't bring them back. The button says "Bu", the fourth limb is a
  "Right le", and Tansy "Has a knack / climbi". It loses 42 with 24-pixel text at 390 wide, and 10
  with ordinary text at 320. The buttons can still be seen in part.

**3. Mute lets the tune play on.** Press Play sounds, dig three times with Mossop's Mitten, lend it to
Brack for Pinch, and press Live the dream. Press Mute as the tune begins.

- The page should fall silent, since that's what Mute is for.
- The button changed to Play sounds, but the rest of the tune played at full volume, for about two and
  a half seconds. I measured the page's audio output. Other tunes are shorter.

### For the owner to decide

- **Is it all right that a killed browser loses play without a word?** README.md names this gap. I
  killed Chromium four times while pressing every two seconds, and lost the last 2, 10, 11 and 19
  happenings, or up to 39 seconds. The older save opened each time, with no notice.
- **Should a copy count the lessons that its original was given?** Climb three times with Tansy's Flit,
  let Tansy bud, and trade Pip's Flit II to Tansy. Climb says "Needs a new wearer to learn more",
  though Tansy has never taught or worn Flit II before. README.md says that a copy starts with the
  original's practice and memories, and also that a wearer can give a limb three lessons.
- **Should a trade at nightfall promise a mood that the night takes away?** As the sixteenth happening,
  trade Mossop's Mitten for Flit, while Tansy has a belly of 1. The dialog says "Tansy will catch
  Mitten's calm mood", and the caption says that it did, but Tansy is grumpy, and nothing says why. A
  dream at nightfall does leave its dreamer cheery.

### What I tried

All of it was on the built page, in Chromium.

- Three games to the end, with ten creatures, all twelve keepsakes and all thirty dreams. Their 5,000
  or so happenings agreed with a model written afresh for moods, bellies, hearts, debts and words. So
  did the count of keepsakes, the wishes for food and comfort, the limbs that the card names for a
  dream, and biographies' totals.
- Double clicks and double taps on Swap, Lend, Live the dream, Give it back, Start a new yard and the
  wishes, and a held Enter on four buttons. None acted twice. A trade and a biography by keys alone.
- Five minutes left alone, in real time. The creatures did 24 things, dozed off, and woke at a click.
  In a new yard the first comes after thirty seconds, which is deliberate, though README.md says ten.
- Coming back by the Back button, and thawing a frozen window, after another window had played.
  Clearing storage under an open page.
- Searching, filtering and paging the table of limbs, also across a happening and Start over.
- Windows from 320 to 2560 pixels wide, short ones, large text, dark mode and high contrast. Which
  notes are played for chores, a loan and a dream.

I didn't try another browser, a screen reader or a real phone, and I measured the sound without
hearing it.
