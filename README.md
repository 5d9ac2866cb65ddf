# The Juggler’s Piano

This is a web page for making tunes out of juggling. A juggler bounces balls off a floor keyboard,
and the pattern plays a looping tune. You change the pattern until you like what you hear, and it’s
always one that could really be juggled. The page makes its own sound, and needs no server.

Each number in a pattern says how many beats pass before that ball is thrown again, which jugglers
call a siteswap. A *piece* is a pattern with its keys, its locks, a mood and a tempo. Below, “you”
are the user, and “the juggler” is the figure on the stage.

## Running it

The page is written in Stet, whose pages are experimental, and has been tried only in Chromium.

    stet run --watch    # serves it at http://127.0.0.1:8080
    stet prove          # proves the claims
    stet test --scripts # runs the tests, which need Chromium and Python
    stet release        # writes site/dist, to be served at the top of a site

## Making a first piece

1. Open the page and press **Hear the tune**. A new browser opens on 753163353453, with four balls,
   and the score under the stage reads C E G A F C A D G B D.
2. Press **Smoky**. The throws are the same, and the tune is now C E♭ G A F C A D G B♭ D.
3. Press the padlock on beat 2, to lock that 5 and its A. The count beside **Mutate** falls from “31
   possible” to “26 possible”, since no mutation may touch a locked throw.
4. Take the mutation “Beats 1 and 3 trade landings”. The juggler works into 555163353453 with the
   balls in the air, and the tune becomes C E♭ F A G C A D G B♭ D.
5. Press **Keep this piece**. It goes on your shelf, in this browser, as “Smoky no. 1”. **Link**
   copies an address that ends in `?piece=smoky.lively.7.555163353453.kMeibhfgeijh`.

For another pattern, choose the balls, the highest throw and the loop’s length, and press
**Regrow**, or type one that you know, such as 531. Pick a throw to see its path, aim it at another
key or start the loop on it. Chain kept pieces into a *routine*, and the page works out the throws
that join them. Take away what’s on the stage as a video, a WAV file, its numbers or a link.

## What’s proved, and what’s only tested

The main rules are proved, for every piece and routine. No two balls reach a hand on the same beat,
and the throws average exactly to the ball count. The page asks for a note only when a ball is due
on its key. No mutation that’s offered disturbs a locked throw.

The picture, the layout, the sound that comes out, the recordings, saving, links and Undo are only
tested. So is the rule that you never lose a piece without warning. The tunes have been measured,
but nobody has listened to them yet. The full table comes after the rules.

## The rules

### Patterns and tunes

- There are 1 to 7 balls, and throws go up to 9. A piece’s loop has an even number of beats from 4
  to 16, so that a throw always comes from the same hand.
- A 0, a 1 and a 2 don’t reach the floor, and are the tune’s rests.
- New balls, height or length regrow the pattern, but a new mood or tempo doesn’t. Regrowing looks
  first for a pattern that has a tune, and then for one that’s new. A typed or mutated pattern may
  have no tune.
- Each digit that you type is a throw, and a short or odd pattern is repeated. Spaces and commas are
  ignored, unless they part the digits into groups of which one is a number from 10 to 19. So “11 1”
  is refused, while “11” and “51 51” are juggled. Only the complaint about characters that aren’t
  digits comes before that one.
- A mutation isn’t offered or counted if its tune has the same keys in the same order round the
  loop, with the same gaps between them, however loud they are.
- A lock holds a throw’s beat, its height and its step in the scale. A new mood retunes the whole
  keyboard, so it may move a locked note by a semitone. Opening another piece replaces the locks
  too, and Undo brings them back.

### Starting elsewhere

- **Start here** turns the loop so that the picked throw, even a rest, is on beat 1. The others
  follow in order, with their keys. It’s one step for Undo, unless the loop is the same from there.
- A bounce that changes hands, and can’t reach its key any more, takes the nearest one that it can.
  A notice names those beats.
- Locks stay on their beats. The button is dimmed, with the reason, unless each locked beat would
  get the number and the key that it has now, even if it’s a rest.
- The throw stays picked, and gets the focus in the score. The button is dimmed on beat 1.

### The performance

- The juggler works into a changed pattern with the balls in the air. That may take a few throws
  that are in neither pattern, whose bounces sound too, but never costs a locked throw.
- A new number of balls, or a change while paused, cuts straight to the new pattern. So does a new
  length or lock, even from Undo, Redo or another piece, if the balls in the air leave no way to
  make a locked throw.
- The show and its sound wait while the tab is hidden. Performing a kept piece or the routine leaves
  Pause and the sound as they were.

### Saving and Undo

- Each tab keeps its own piece through a reload, Back and Forward. A new tab opens on the last piece
  that you changed.
- Undo doesn’t cover the shelf or the routine, and doesn’t outlast a reload. It also starts afresh
  after Back or Forward, if you’ve changed your piece since you left that page.
- A removed piece or act can be put back for ten seconds, and is then gone for good.
- A browser has no lock on its storage, so a tab may miss what another has saved in the last few
  milliseconds.

### When the page shelves a piece for you

Just before a change would lose a piece of yours, the page puts that piece on the shelf, and a
notice names it. There are three such changes.

1. You perform a kept piece in place of your own. In this case alone, yours stays off the shelf if
   you removed it while it was on the stage, and haven’t changed it since, even by Undo.
2. You change a piece from a link, perform a kept piece in its place, or go back to it by Redo.
   Until then, a link replaces nothing. The piece that’s shelved is the one that Undo would bring
   back, unless that’s the linked one.
3. You make a change that would save over a piece from another tab, open or closed, which this tab
   isn’t working from. So going between two tabs can add a card each time.

The opening piece isn’t shelved, and nor is one that’s there already. If the shelf can’t be saved,
the change goes ahead, and a warning stays up. It says that Undo still has your piece, or gives the
link to another tab’s, which Undo doesn’t have.

### Routines

- There’s one routine, of up to six acts with the same number of balls. An act is a copy of a kept
  piece and its name, and plays 1 to 4 whole loops, 2 at first. The last leads back to the first.
- After each act comes a bridge, which leaves the balls due just when they would be if the next act
  had always been looping. It has the smallest even number of beats that can, which may be none. Of
  those, it has the lowest first throw, then the lowest second, and so on, from 0 to 9, so it may go
  higher than either act.
- A bridge’s bounce borrows the key of the next act’s bounce that would have landed on the same
  beat, or the nearest key in reach. If there’s no such bounce, it strikes C5.
- An act’s mood and tempo last from its first beat to the end of its bridge. A note sounds in the
  mood that’s in force when its ball strikes.
- **Perform the routine** cuts to its top, and so does any change to it while it’s on the stage.
  **Back to my piece** cuts back, and so does changing or opening a piece, emptying the routine or
  reloading. A choice that changes nothing leaves the routine going.
- While the routine is on the stage, the settings, the mutations and Keep are still about your
  piece, and no throw is picked. The flags over the stage show one loop of the present act, or the
  bridge. A routine’s length is shown to a tenth of a second.
- A removed act is put back in the place that it had, or refused with the reason if it no longer
  fits.
- The routine is saved as the shelf is. If that fails, the change goes ahead, and its panel says so
  until a save works. A saved act that’s damaged is left out, and is gone after the next change.
- A routine’s link has the acts’ names, and performs it for a friend without changing anything that
  they’ve saved. They can’t edit it, and while it’s open their own routine is out of sight and can’t
  be added to. A link that breaks any of these rules is damaged, and one that has a piece too opens
  the piece.

### Recordings

- A recording has whole loops, or whole rounds of the routine, and lasts at least eight seconds. A
  routine’s files are named jugglers-piano-routine.
- A video is filmed as the show plays, as an MP4 or a WebM, whichever the browser allows. It has
  half a beat to lead in, and is silent until its first bounce, whatever was playing before. It ends
  with its last loop, even if a note is still ringing.
- Changing what’s being filmed, restarting or leaving the routine, pausing, muting or leaving the
  tab cancels the video. **Sound**, which downloads the WAV file, is dimmed during the filming.
- If the show falls behind the clock by more than a quarter of a second in all, the video is saved,
  and a warning stays up to say that it stumbled.
- The page can’t tell when the browser’s recorder drops frames. So on a slow machine, a video’s
  picture may be jerky, or stop short of its sound, with no warning.

## How each rule is checked

| Rule | Proved | Only tested |
|-|-|-|
| No two balls reach a hand on the same beat. | Of every pattern, and of the balls in play as it changes. | That they’re drawn in the right place. |
| The throws average to the ball count. | Of every pattern. A performance has just that many balls, and drops none. | That they’re all drawn. |
| No throw is above the highest throw. | Of every pattern, and of each new throw on the way into one. Typing or a bridge may raise the highest throw. | |
| A piece’s loop has at most 16 beats. | Of every piece. | That a longer typed one gets the reason. |
| A bounce is aimed within reach. | Of every pattern, and of every ball in play. | That a 5 reaches five keys either side of its hand, and so on. |
| A note sounds only when a ball hits its key. | Each strike asks the speaker once for its key’s note, in the mood in force, unless it’s muted. Nothing else asks. | That the ball is drawn on the key, and the note is in tune and in time. |
| The score and the WAV file have the tune that’s played. | A pattern’s list of notes has each bounce, with its time and key. | That they use that list. |
| A mutation swaps two landing times, and changes the tune. | It changes just those two throws. An allowed swap is offered if, and only if, its tune is new. | That every swap is allowed unless it’s too high or touches a lock, that the page lists the offers, and that the tunes compared are those played. |
| No mutation disturbs a locked throw. | Of every offer, and of regrowing, aiming, starting elsewhere, typing, the mood and the tempo. | That each button does what it says, and is dimmed only if no pattern could fit the locks. |
| A locked throw is really made. | On its beat, at its height and key, even during a change. | |
| The juggler works into a change. | There’s a way in, with each flying ball keeping its landing and key, if the balls and length are the same and no lock is added. Mutating, regrowing, aiming and starting elsewhere add none. | That the page takes it, keeps the balls on the stage, settles within 18 beats, and cuts only when the rules say. |
| Starting elsewhere keeps the order and the rhythm. | The balls, highest throw, length, order and note times are kept, and each key is the same or the nearest in reach. With no locks, every start is allowed. | The button, its notice and Undo, and that a start which keeps the locks is allowed. |
| A routine has up to six acts, with the same balls. | Of every routine. An act is refused only for those reasons, or if that very act is in already. A piece may recur. | Moving an act, and the reasons that are shown. |
| A routine is one valid pattern. | Once their bridges are found, any acts make one pattern, so the rules above hold of it. | That a bridge is always found. |
| Every act is performed as written. | That pattern has just the acts and bridges, in order, with their loops, keys, moods and tempos. After a cut, no other throw is made. | That the page always cuts to a routine, and shows and records that pattern. |
| A bridge is the shortest and lowest. | It has an even number of beats, leaves the balls due as the next act needs, and borrows the right keys. | That none is shorter or lower, against a search of every case. |

Some rules are checked on every call. A pattern that’s typed, saved, linked or regrown starts with a
check that’s proved to let in every good pattern, and no bad one. Typing and regrowing check the
locks too.

### Where the proofs stop

- What’s proved of the speaker and the controls relies on Stet’s experimental model of a page.
- What’s proved of the juggling is about the pattern that the juggler was last given. That it’s the
  one in the score or the written routine is only checked, after each event in every page test.
- The proofs about regrowing, typing and the controls say what’s kept, and would allow a change that
  did nothing. It’s only tested that a regrown pattern is new and has a tune, and that a typed one
  is juggled as it’s written or refused for a throw of ten.
- Locking, unlocking, Undo, Redo and opening another piece may change the locks. So could new code
  in state/studio.stet that set the piece without calling `revise`.
- A proof says nothing about an action that stops with an internal error, which Stet calls a panic.

### What the tests do

Page tests work the controls, in random sessions too, with a stand-in for the recorder. The scripts
in test/ drive the built page in Chromium, for its real sound, videos, Back and Forward. No test
makes an MP4. A video’s picture is checked only in slow motion on a smaller canvas. Of full speed,
the only check is that the recorder is offered at least 30 frames a second. slow/longest_video.py
films five minutes in real time, and is run by hand.

## The code

The program is in site/src, with a .tests file for each feature.

| Folder | What’s there |
|-|-|
| rules/ | The juggling and its claims. Start at pattern.stet, and for routines at show.stet. The longer proofs are in average.stet and proofs/. |
| stage/ | Where things are at any moment, and painting and filming them. |
| sound/ | The synthesizer, the speaker and the WAV file. |
| state/ | The vars, and each thing that can be done to them. studio.stet edits the piece, and rescue.stet decides what to shelve. |
| views/ | The markup and its styles. |
| safekeeping/ | The tests that you never lose a piece. |

The page uses Stet’s look, icons, toasts, tooltips, shortcuts, extra/sortable and extra/undo. It
leaves extra/data_table, since there’s nothing to sort or filter, and extra/themed, since the moods’
colors are fixed. It leaves widgets/menus and widgets/dialog too, since every choice fits beside the
stage, and a toast can undo a removal.
