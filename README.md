# Lend Me Your Arm

This page is a game for anyone who likes gentle oddities. Five odd creatures live in a yard, and
their only way of saying anything is to swap a limb. You feed them, teach them to dig, climb and drum,
and help them comfort, thank and apologize to each other. Practice stays in the limb that did the
work, so finding all twelve keepsakes and living every dream means passing limbs around.

## Running it

    stet run --watch

That serves the page at http://127.0.0.1:8080. It's written in Stet, whose pages are experimental,
and it has only been tried in Chromium.

### A first game

Press **Pause** as soon as the page opens, so that the creatures wait for you. If anything has
happened already, press **How it works**, **Start a new yard** and **Start over**.

1. Press **Feed Tansy**. Tansy's belly fills to four pips.
2. Press **Help Tansy comfort Odo**, choose **Flit** and **Flop**, and press **Swap**. The caption ends
   "Odo catches Flit’s good cheer."
3. On the card, pick **Mossop** and then **Mitten**, and press **Dig** three times. Mitten's digging
   reads "6 · handy", and you've found two keepsakes.
4. Press **Trade it**, choose **Brack** and then **Pinch**, and press **Lend**. Brack now wears Mitten.
5. Press **Live the dream**. The caption begins "A dream comes true!", and a pennant goes up.
6. Press **Give it back**. Brack says "Thank you", and has its first heart.

You can also begin a trade by dragging a limb onto a friend, and read any limb's **Biography**.

## The rules

**What's in bold below is proved** for every yard. The rest is only tested.

### Actions and time

An *action* is anything that the player can ask for in the yard, such as a meal, a trade or a
moment's wait. Starting over isn't one, since it replaces the whole yard and its save.

- **An action is done to the limbs and wearers that it names, whenever the rules allow it. It's refused
  if one of those limbs has a new wearer by then, or for Move it, a new socket.**
- **An action takes one moment, and one that's refused changes nothing.** Time passes in no other way,
  and sixteen moments make a day. **The diary keeps the last sixty happenings.**
- **Night takes a pip from every belly, and makes anyone whom it leaves empty grumpy, unless they're
  glum. But a creature that has just been said to take on a mood keeps it,** as after a trade, a dream
  or a limb's memory. Nobody starves.
- **Waiting is never refused, and leads to one trade or one chore at most. By themselves, the creatures
  never lend, live a dream or move a limb about on its own wearer.**
- The creatures act by themselves after ten quiet seconds, or thirty if nothing has happened yet, and
  doze off after 24 such whims. They wait while the yard is paused, while the save can't be read, and
  while their own window is hidden, has a dialog open or has a limb held.
- **No action crashes the rules, unless a save was edited so that its clock overflows.**

### Limbs

- **Each limb has exactly one wearer, one socket and a name of its own. Its story ends with that
  wearer.**
- **No action removes a limb, or anything from its story. Its biography has all of that story, in
  order, with a chapter for each stay on a wearer.** A stay in which it has picked up nothing says
  "Still settling in." while it lasts, and "Nothing rubbed off on it here." afterward.
- **Practice always travels with the limb that earned it. A chore adds 1, or 2 in the wearer's knack,
  to the limb that did it and to no other. A wearer can give any limb three lessons in each chore, and
  no more.** Any limb can find a keepsake, and **none is found twice.**
- **A limb takes a drop of its wearer's mood when it works or is traded. Its own mood is the one that
  it has most of, or the sunnier in a tie.**

### Food

- **Every creature can always reach the berries, which need a reach of 4. Its reach is its longest leg
  that stands plus its longest arm that grips,** even if it's a baby. Any limb fits any socket, but a
  hoof is no use as an arm.
- **A swap or a move is turned down if one of its two limbs is part of a loan, or if somebody then
  couldn't reach food, now or once their loan is given back. Any other is agreed to, and any two
  creatures always have some swap that they'd make.**

### Trades

A *trade* is a swap, a loan or a giving back.

- **A trade never creates or loses a limb. The two limbs change places, and the rest are untouched.**
- **Whoever is spoken to catches the mood that the gift had before that trade's drop.**
- A swap says sorry if that's owed, or else comforts a glum friend, or else says any thanks that are
  owed. Otherwise it's a hello. **No thanks or apology is owed twice, or to oneself.**

### Loans

A loan has two limbs, which are the borrowed one and the *stand-in* that the lender wears meanwhile.

- **Two creatures will lend whatever they'd swap, unless either is in a loan already. Neither lending
  nor giving back settles any thanks or apology.** Lending says "Borrow mine", and earns no heart.
- The borrowed limb wears a ribbon in the lender's color, and both limbs still take lessons. Trying to
  trade either opens the dialog, which says why it can't be done.
- **A loan can always be given back, and each limb returns to the socket that it left. The borrower is
  the one who speaks.** After a dream on that loan it says "Thank you", and both gain a heart, whatever
  the moods. Otherwise it says "All yours again", and earns none.
- **A loan falls due after sixteen more happenings. The next thing that the creatures do by themselves
  is then to give back the oldest due loan, even if its dream is still to be lived. They never give one
  back earlier.**

### Dreams

- **Every creature has three dreams, and each comes true only once, in its turn. They need 5 practice
  in its knack, 10 in the next chore, going round dig, climb, drum, and 15 in the remaining one.**
- **That practice has to be in a borrowed limb that's made for the chore. A claw, paw or flipper digs.
  A tentacle, twig, wing or spring climbs. A hand, hoof, boot or stilt drums.**
- **A borrower with such a limb can live its dream, unless its belly is empty,** in which case the
  button and the wish are shown but can't be pressed. It costs a pip of belly. **The dreamer ends up
  cheery, the limb gains one cheery drop and no practice, and a pennant goes up for good.**
- The card names the friends' limbs that would do for a dream, whether or not they can be spared. It
  leaves out any that would go back to the dreamer at the end of a loan.

### Move it

- Move it offers a limb's three other sockets, each with the limb that's there. One that can't be
  chosen has the reason under it. Escape or Never mind changes nothing.
- **The two chosen limbs change sockets, even on a baby, and no others do. No story, heart, debt or
  loan changes, and only the night changes a mood or a belly.** The moved limb stays picked, and its
  biography gives the new socket.

### Babies

- **Budding takes one parent with three hearts. A baby grows up in two days, and the yard holds ten.**
- **Budding is the only way that limbs are made. A baby's are copies of what its parent is wearing, with
  the same kinds, practice, moods, memories and lessons used up. No other limb or loan changes,** so a
  copy is on no loan, and from then on it learns apart from its original.

### The picture and the sound

- **A click or a drag in the picture never changes the saved yard. Only Swap asks for a swap, and only
  Lend asks for a loan.**
- A limb is held only while its finger or button is down, wherever the press ends. It's offered to
  the nearest body, as the halo shows, so the tip of a long arm can count as a neighbor's. Letting go
  away from every friend, Escape or an interrupted touch opens nothing.
- A finger can do whatever a mouse can. A touch that begins on a limb carries it, while the page stays
  still and ignores other fingers. A tap picks, and a swipe that begins anywhere else scrolls.
- A creature at home is wholly inside the frame, whatever it wears. So are the pennants, which hide no
  name, limb or keepsake.
- The name of a creature at home is inside the frame, clear of the others, and at least 11 pixels tall
  in a window from 360 wide. It's drawn above everything else, with a pale edge, and no thought bubble
  or scene's words meet it. So "munch, munch" and "squash" are at the feet of Odo and Wimple, and over
  anyone else's head. On a phone those words grow with the names.
- A press on a name goes to any limb under it, and otherwise picks the creature.
- The card, the dialogs and the album grow taller to fit a window from 360 pixels wide with text of up
  to 24 pixels, and from 320 with text of 16. Only the row of wishes, the row of friends in a trade and
  the table of limbs may scroll sideways.
- With forced colors on, in a light theme or a dark one, every word can be read, even on a button that
  can't be pressed. What's picked has the theme's highlight, a full pip is solid, and an empty one is
  an outline. The drawings keep their own colors, and in ordinary dark mode the whole page does.
- Mute silences the page within a fifth of a second, until Play sounds is pressed. That plays one note
  of its own, and no part of a tune that had already begun.

### Saving

- The yard is saved in the browser. **The page changes it only by an action, or by starting over once
  the player has said yes.** A browser that's killed may lose its last minute of saves, without a word.
- From a failed save until one works, the page shows "This yard isn’t being saved, so a reload will
  lose what happens now." A Pause or Resume that can't be saved counts too. The warning can't be
  dismissed, and stays at the foot of the window, clear of the buttons and dialogs. Play goes on, and
  the first save that works keeps all of it.
- A save grows by about 220 bytes a happening, and fills a browser's 5 MB after some 20,000.
- A save from before there were loans opens with none, and with every dream to come. But the page from
  before loans can't read a save that has had one, nor the page from before Move it a save whose diary
  tells of a moved limb.

### A save that can't be read

- A save is checked as it loads, against the rules on wearers, reach, names, lessons, debts,
  keepsakes, the diary, loans and the order of dreams. Nothing checks that the rest of a limb's story
  really happened, or that a pennant was earned.
- If it fails, the page says that it couldn't be read. The notice calls the yard on show "a new one" if
  the page opened on that save, and "the one that was already open" if the page kept its yard, even an
  untouched one.
- The player's next action, or starting over, puts that save aside as `yard.unread`, `yard.unread.2`
  and so on, which the page can neither open nor remove. If there's no room for that copy, an action
  leaves the save where it is, and goes unsaved.
- **Starting over tries to put the save aside before it removes it. If there's no room, it removes it
  only if the question warned of that.** The question does so while the save is unreadable, by adding
  "The save that couldn’t be read may be erased too."

### Several windows

- An action is judged against the newest save that its window can see. If that refuses it, the page
  says that the yard has just changed. But if two windows act in the same instant, one action may be
  lost without a word.
- A window that hears of a change during Move it closes the dialog if the picked limb has moved, with
  the same message, and otherwise offers the limbs that are there now.
- If a window has unsaved play when the save is changed from outside, it stays unsaved, with its
  warning, until it's reloaded or starts over.

## How it's checked

    stet prove --thorough
    stet test --thorough --scripts

The proofs are about the yard, and about which parts of the page may change it, including any that
are added later. They rely on these things, which are only tested:

- The page shows and tells the yard as it is.
- The card and the dialogs ask for the limbs that the player picked, the creatures' timer asks only for
  a wait, and each request reaches the rules unchanged.
- The five small functions at the end of saving.stet, which alone may write to storage, write what they
  should.
- Night falls after all else that an action does. That's proved only of a trade, a move and a limb's
  memory.
- A creature in a loan turns down no more swaps than it has to (`Yard.build_later`), and a borrower is
  always offered its next dream (`Yard.dream_of`).
- The tables of limb kinds, of the cast and of a trade's terms are right, as are `Troupe.has`,
  `Limb.kind`, `Loan.binds`, `Yard.creature`, `Yard.day`, `Yard.word_for` and `Yard.parting_word`. So
  is the way that a story marks a loan, and that a name such as "Flop II" is spelled.

[model.tests](site/src/rules/model.tests) plays thousands of random games beside a plain version of
the rules. The page tests play the first game above, and read back the card, the picture, the dialogs
and the album. They try dragging, reloads, several windows, older and damaged saves, full storage and
a phone's screen, and measure the picture with its fidgeting held still and in one font.

The scripts in [test/](test) drive the built page, to check forced colors, large text, scenes in
motion, a dialog's shade and Mute. They need node, and `chromium` or CHROME_PATH. The contrast themes
and the fingers are Chromium's simulated ones. A mouse whose release never arrives was tried by hand,
the animation was checked by eye, and nobody has listened to the sound.

## The code

| In site/src | What's there |
|-|-|
| [rules/actions.stet](site/src/rules/actions.stet) | Begin here, with `play`, which does every action and has the main claims. |
| [rules/yard.stet](site/src/rules/yard.stet) | This has the yard, and the claims that always hold of it. |
| rules/yard/ | Each subject has a file, such as trades, loans, shifts for Move it, and clock for the night. |
| the rest of rules/ | These are what a yard is made of, such as limb, troupe and loan. Every reason for a no is in refusal. |
| [app.stet](site/src/app.stet) | This lays out the page, and has the claims about what may change the save. |
| game, saving, picking | These play an action, keep the save, and remember what's picked. |
| the other files | Each keeps one more thing that's going on, such as a drag, a trade or a scene. |
| views/ | These are the card, the picture, the dialogs and the album. |
| words/ | These are the sentences that the page says. |
| art/ | These are the drawings, and where everyone stands in a scene. |

Tests share their steps through helpers.tests, and through rules/helpers.tests for the rules.

The page uses Stet's look, icons, dialogs, tabs, toasts, tooltips and data table. It leaves out
extra/sortable, which reorders lists, and extra/gestures, which pans and zooms, since dragging a limb
does neither. The warning of unsaved play isn't a toast, since any toast can be dismissed. A biography
is a flat list, so it doesn't need extra/tree_view, and the album's dreams are cards like its
keepsakes, and not a table. Move it opens a dialog and not a menu, since it needs room for its reasons
and for Never mind.
