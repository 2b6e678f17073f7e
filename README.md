# Lend Me Your Arm

Five odd creatures live in a yard, and their only way of saying anything is to swap a limb. Feed
them, teach them to dig, climb and drum, and help them comfort, thank and apologize to each other.

    stet run --watch    # serves it at http://127.0.0.1:8080

Pick a creature and one of its limbs, and use the card beside the yard. To trade, drag a limb onto a
friend, with a mouse or a finger, or press **Trade it**. Practice stays in the limb, and each wearer
has only so much to teach it, so finding all twelve keepsakes means passing limbs around. Every limb
has a **Biography**. Every creature has three dreams, and each needs a friend to **Lend** it a
practiced limb of the right kind. **Move it** puts a limb in another of its wearer's sockets. Left
alone, the creatures trade by themselves. The yard is saved in your browser.

It's written in Stet, whose pages are experimental. It has only been tried in Chromium.

## Limits

- **A browser that's killed may lose its last minute** of saves, without a word.
- **Biographies are never trimmed to make room.** A save grows by about 220 bytes a happening, and
  fills a browser's 5 MB after some 20,000. Play then goes on unsaved, and the page says so.
- **Several windows may play at once,** but if two act in the same instant, one action may be lost
  without a word. One window's creatures don't wait for a dialog or a held limb in another. And if a
  window has unsaved play when the save is changed from outside, it stays unsaved, with its warning,
  until it's reloaded or starts over.
- **An unreadable save that's put aside** stays in storage, and the page can neither open nor remove it.
- **A window that still has the page from before loans** can't read a save that has had one. One
  from before Move it can't read a save whose diary tells of a moved limb.
- **The card, the dialogs and the album fit** a window from 360 pixels wide with text of up to 24
  pixels, and from 320 with ordinary text of 16. They grow taller to do so. The row of wishes, the row
  of friends in a trade and the table of limbs may scroll sideways, and nothing else does.
- **A dropped limb goes to the nearest body,** as the halo shows, so the tip of a long arm can count
  as a neighbor's.

## The rules, and what's proved

`stet prove` proves these for every yard. What the page shows of a yard is only tested. An *action* is
anything that the player can ask for in the yard, such as a meal, a chore, a trade or a moment's wait.
Starting over isn't one, since it replaces the whole yard.

### Trades

- **A swap never creates or loses a limb.** The two limbs change places, and the rest are untouched.
- **Each limb has exactly one wearer,** and is in exactly one socket. Its story ends with that wearer.
- **A creature agrees to a trade only if it can still reach food,** now and once any loan that it's in
  is given back. Every creature can always reach the berries.
- **A swap is turned down only for the sake of food,** or because one of its limbs is part of a loan.
  Any two creatures always have some swap that they'd agree to.
- **Whoever is spoken to ends up in the gift's mood,** which is the one that the diary records, even if
  night then empties its belly. That goes for a swap, a loan and giving back, whoever began it. Night
  still takes a pip from every belly, and makes anyone else whom it leaves empty grumpy, unless glum.

### Limbs

- **Practice always travels with the limb that earned it.** A chore adds 1, or 2 in the wearer's
  knack, to the limb that did it and to no other. A swap changes no limb's practice. No wearer gives a
  limb over three lessons in a chore.
- **A limb keeps its wearers' moods.** It takes a drop of its wearer's mood when it works or is
  traded, and its own mood is the one that it has most of.
- **When a limb remembers something, its wearer ends up in the mood that the diary records,** even at
  nightfall, which is as usual for everyone else.
- **A limb forgets nothing.** No action removes a limb, or anything from its story. Its biography has
  all of that story, in order, with one chapter for each stay on a wearer.
- **A baby's limbs are copies of what its parent is wearing,** with the same kinds, practice, moods
  and memories. Budding changes no other limb, and no loan.
- **No two limbs have one name.** How a name is spelled out, as in "Flop II", is only tested.

### Move it

- **Moving a limb changes the sockets of the two chosen limbs, and of no others.** Every limb keeps
  its wearer, its practice, its moods and the lessons that it has left.
- **It upsets nobody.** No heart, debt or loan changes. Nor does any creature's mood or belly, unless
  night falls.
- **A creature can move any limb to any other of its sockets,** unless one of the two limbs is part
  of a loan, or the creature then couldn't reach food, now or once its loan is given back.
- **The creatures never do it by themselves.**

### Loans and dreams

A loan is a swap that's later undone. Its two limbs are the borrowed one, and the *stand-in* that the
lender wears meanwhile.

- **A loan can always be given back, and both creatures can then reach food.** Each of its limbs goes
  back to the socket that it left.
- **Two creatures will lend whatever they'd swap,** unless either is in a loan already. Nobody is
  ever in two. Neither lending nor giving back settles any thanks or apology that's owed.
- **A dream comes true only once, in its turn, and only by a borrowed limb that's fit for it,** in
  kind and in practice.
- **A borrower with such a limb can live its dream,** unless its belly is empty. It ends up cheery,
  the limb gains one cheery drop and no practice, and a pennant goes up for good.
- **By themselves, the creatures never lend or live a dream.** They give a loan back only once sixteen
  more things have happened since it was made. That's then the next thing that they do by themselves,
  beginning with the oldest loan.

### Every action

- **An action is done to the limbs and wearers that it names,** whenever the rules allow it. It's
  refused if one of those limbs has a new wearer by then, or for Move it, a new socket. An action
  that's refused changes nothing.
- **Waiting is never refused,** and leads to one trade or one chore at most.
- **No action crashes the rules,** unless a save was edited so that its clock overflows.
- **No thanks or apology is owed twice, or to oneself.** No keepsake is found twice, and the diary has
  all of the last sixty happenings.

### The page and its save

These cover all of the page's code, including any that's added later.

- **The saved yard changes only by an action, or by starting over** once the player has said yes.
- **Starting over removes an unreadable save only after a yes,** and after trying to put a copy aside.
  If there's no room for one, it's removed only if the question warned that it might be erased.
- **A click or a drag in the picture never changes the saved yard.**
- **Only Swap asks for a swap, and only Lend asks for a loan.**

To read the claims, begin with `play` in [moves.stet](site/src/rules/moves.stet), which is what the
page calls. Go on to those below the types in [yard.stet](site/src/rules/yard.stet),
[troupe.stet](site/src/rules/troupe.stet) and [limb.stet](site/src/rules/limb.stet). The page's own
are in [app.stet](site/src/app.stet).

### Where the proofs stop

- **Other windows.** An action is judged against the newest save that its window can see. If two
  windows act in the same instant, neither is refused, and one action may be lost without a word. A
  browser can also lose a save in the other ways that the limits above give.
- **From a press to its action.** It's only tested that the card and the dialogs ask for the limbs
  that the player picked, and that the request reaches the rules unchanged.
- **Saving.** Five small functions may write to storage, and what they write is only tested. They're
  `save_move`, `save_new_yard`, `remove_save` and `put_aside` in game.stet, and `set_paused` in
  pottering.stet. It's also only tested that the page notices an unreadable save, and that an action
  never saves over one without a copy.
- **Left alone.** It's only tested that the creatures' timer asks for nothing but a moment's wait, and
  that it stops while a limb is held, a dialog is open or the save can't be read.
- **Two ways of refusing too much.** It's only tested that a creature in a loan turns down no more
  swaps than it has to (`Yard.build_later`), and that a borrower is always offered its next dream
  (`Yard.dream_of`).
- **What the claims take on trust.** They rely on the tables of limb kinds, of the cast and of a
  trade's terms, and on `Troupe.has`, `Limb.kind`, `Loan.binds`, `Yard.creature`, `Yard.day`,
  `Yard.word_for` and `Yard.parting_word`. Those are only tested, as is how a story marks a loan or a
  stand-in's stay.

### What's checked as the page runs

A saved yard is checked as it loads, against the rules above on wearers, reach, names, the limit on
lessons, debts, keepsakes, the diary, loans and the order of dreams. Nothing checks that the rest of a
limb's story really happened, or that a pennant was earned.

If a save breaks a rule, the page says that it couldn't be read, and shows a new yard, or else the one
that it already had open. The creatures then wait for the player to act or start over. Either puts the
save aside in storage as `yard.unread`, `yard.unread.2` and so on, and the page has no way to bring it
back. If there's no room for that copy, an action leaves the save where it is, and goes unsaved.

## What's only tested

Everything else: which word a trade says, how else moods, hunger and hearts change, which keepsake
turns up, the wording of the diary, the caption and a trade's verdict, what else creatures choose to
do by themselves, and all that the page shows, such as ribbons, pennants and the card's advice on
dreams. [model.tests](site/src/rules/model.tests) plays thousands of random games beside a plain
version of the rules. Page tests read back the card, the picture's limbs, the dialogs and the album,
and try dragging by mouse and by finger, reloads, tabs that act at once or are out of date, and a
phone's screen. [saving.tests](site/src/saving.tests) tries damaged saves and full storage, and
checks that the warning shows just when a reload would lose something. It also opens a yard of ten
that was saved before there were loans, and one with a loan that was saved before limbs could be
moved. Others measure the names, the creatures and the pennants against the frame, the names against
all that could cover them, and the pennants against all that they could hide, with the fidgeting held
still and in one font.

The scripts in [test/](test) drive the built page in Chromium, for what a page test can't set or ask.
They read every kind of screen from its pixels with forced colors on, measure each in twelve windows
with text of 16 to 24 pixels, and measure every kind of scene against the names all through its motion.
One records what reaches the speakers around Mute. They need node, and `chromium` or CHROME_PATH.

The contrast themes are Chromium's emulated ones, and the fingers are its simulated ones. A mouse whose
release never arrives was tried by hand, the animation was checked by eye, and nobody has listened to
the sound.

    stet prove --thorough
    stet test --thorough --scripts

## What the page has to do

- **Whenever the page has failed to save what the player sees, it says so.** From a failed save until
  one works, it shows "This yard isn't being saved, so a reload will lose what happens now." That
  can't be dismissed, and stays at the foot of the window, clear of the buttons and dialogs. Play goes
  on, and the first save that works keeps all of it. A Pause or Resume that can't be saved counts too.
- **An unreadable save is never erased unless the player has agreed to start over,** and then only if
  there's no room to put it aside. While the save is unreadable, the question adds "The save that
  couldn't be read may be erased too." After a yes, the new yard is saved as usual.
- **The notice of an unreadable save says which yard is on show.** It's "a new one" if the page opened
  on that save, and "the one that was already open" if the page kept its yard, even an untouched one.
- **Whatever a mouse can do in the picture, a finger can.** A touch that begins on a limb carries it,
  and the page stays still. A tap picks, and a swipe that begins anywhere else scrolls. Other fingers
  are ignored while one holds a limb.
- **A drag only proposes a trade.** However it ends, every limb stays on its wearer until **Swap** or
  **Lend** is pressed. Letting go away from every friend, Escape or an interrupted touch opens nothing.
- **A limb is held only while its finger or button is down,** wherever the press ends.
- **Only a limb's present stay says "Still settling in."** An earlier one in which it picked up
  nothing says "Nothing rubbed off on it here."
- **With forced colors on,** in a light theme or a dark one, every word can be read, even on a button
  that can't be pressed. What's picked has the theme's highlight. A full pip is solid, and an empty
  one is an outline. The drawings keep their own colors.
- **While the page is muted, it makes no sound.** Mute silences it within a fifth of a second. Play
  sounds plays one note of its own, and no part of a tune that had already begun.
- **A creature at home is wholly inside the picture,** whatever it wears.
- **The names are at least 11 pixels tall** in a window that's 360 wide or more. While everyone is at
  home, they're inside the frame and clear of each other.
- **Every letter of a name can be read while its creature is at home,** during any scene too. Names
  are drawn above everything else, with a pale edge, and no thought bubble meets one. Nor do a scene's
  words, so "munch, munch" and "squash" are at the feet of Odo and Wimple, and over anyone else's head.
  On a phone those grow with the names.
- **A name never gets in the way of a limb.** A press there goes to the limb. Elsewhere on the name,
  it picks the creature.

## Dreams and loans

- **Every creature has three dreams,** which come true in turn. They need 5 practice in its knack, 10
  in the next chore, going round dig, climb, drum, and 15 in the remaining one.
- **A dream needs a borrowed limb that's made for its chore.** A claw, paw or flipper digs. A
  tentacle, twig, wing or spring climbs. A hand, hoof, boot or stilt drums. A creature's own limb or a
  stand-in never counts. Lessons and keepsakes suit any limb.
- **Lending** is a trade that says "Borrow mine", settles no debt and earns no heart. The lender wears
  the friend's limb as a stand-in. A creature is in one loan at most, on either side.
- **While a loan is out,** the borrowed limb wears a ribbon in the lender's color. Its two limbs take
  lessons, but can't be traded, lent or moved. **Trade it** or a drag still opens the dialog, which
  says why. The two creatures trade their other limbs only if they'd also reach food once it's given
  back. A baby's copies are on no loan.
- **Living a dream** takes a moment and a pip of belly. With an empty belly, its button and its wish
  are shown but can't be pressed. The limb gains a cheery drop, and a pennant goes up for good. The
  dreamer ends up cheery, even if the dream, or the night that it ends, leaves its belly empty.
- **Giving back** is a trade in which the borrower speaks, so the lender catches the limb's mood. It
  settles no debt. After a dream on that loan it says "Thank you", and both gain a heart, whatever the
  moods. Otherwise it says "All yours again", and earns none.
- **A loan falls due** after sixteen more happenings. The next thing that the creatures do by
  themselves is then to give back the oldest due loan, even if its dream is still to be lived. They
  never give back earlier, lend or live a dream by themselves.
- **The card names the friends' limbs that would do for a dream,** whether or not they can be spared.
  It leaves out any that would go back to the dreamer at the end of a loan.
- **Pennants** are inside the frame, and hide no name, limb or keepsake.
- **A save from before there were loans** opens with none, and with every dream to come.

## Moving a limb

- **Move it** offers the wearer's three other sockets, each with the limb that's there. Choose one,
  and the two limbs change places. The moved limb stays picked. Escape or Never mind changes nothing.
- **It takes a moment, and nothing else.** It costs no belly, a baby can do it, and it changes no
  mood, heart or debt. Night falls as usual, and the moment counts toward a loan's sixteen.
- **Neither limb's story changes.** A biography gives the new socket, and begins no new stay.
- **Dinner still comes first.** A creature won't move a limb if it then couldn't reach the berries,
  now or once its loan is given back.
- **A borrowed limb or a stand-in stays in its socket** until the loan is given back, so it can't be
  moved, or make way for another. The wearer's other three limbs can.
- **A socket that can't be chosen is still shown,** with the reason under it.
- **If another window has just moved either limb,** the page says that the yard has just changed, and
  moves nothing. A window that hears of it in time closes its dialog if the picked limb has moved, and
  otherwise offers the limbs that are there now. If both act in the same instant, neither says
  anything, and one move may be lost.
- **The creatures never do it by themselves,** and wait while the player is choosing in their window.

## Where the brief was silent

- **Reach** is the longest leg that stands plus the longest arm that grips, and the berries need 4.
  Any limb fits any socket, but a hoof is no use as an arm. A baby's size doesn't count.
- **Lessons.** A wearer can give a limb three in each chore. Each is worth 1, or 2 in its knack.
- **Moods.** A limb soaks up a drop of its wearer's mood when it works or is traded, and shows the
  one that it has most of, or the sunnier in a tie. Whoever is spoken to catches the mood of the gift,
  as it was before that trade's drop.
- **Words.** A swap says sorry if that's owed, or else comforts a glum friend, or else says any
  thanks that are owed. Otherwise it's a hello.
- **A copy starts with the original's practice and memories,** and the original keeps its own. It
  remembers the lessons too, so a wearer who gave the original three in a chore has none left for the
  copy. From then on they learn apart. Budding is the only way that limbs are made.
- **Budding** takes three hearts and one parent. A baby grows up in two days, and the yard holds ten.
- **Time** passes only when something happens, and sixteen happenings make a day. After ten quiet
  seconds the creatures act by themselves, unless a limb is being held, or the yard is paused, hidden
  or behind a dialog. In a new yard, where nothing has happened yet, they first act after thirty. They
  doze off after 24 such whims. Nobody starves.
- **The diary** keeps the last 60 happenings.

## The code

| In site/src | |
|-|-|
| rules/ | The game, with no vars or views. Begin with anatomy, limb, troupe, loan, dreams and yard |
| words/ | The sentences that the page says |
| art/ | The drawings, and where everyone stands in a scene |
| views/ | The card, the picture, the dialogs and the album |
| the rest | The page's state, such as the saved game, the scene that's playing and the trade that's being arranged |

The code calls any action a *move*, so it calls moving a limb a *shift*.

It uses Stet's look, icons, dialogs, tabs, toasts, tooltips and data table. It leaves out
extra/sortable, which reorders lists, and extra/gestures, which pans and zooms, since dragging a limb
does neither. The warning of unsaved play isn't a toast, since any toast can be dismissed. A biography
is a flat list, so it doesn't need extra/tree_view, and the album's dreams are cards like its
keepsakes, and not a table. Move it opens a dialog and not a menu, since it needs room for its reasons
and for Never mind. The page keeps its paper colors in dark mode, as a picture book would.
