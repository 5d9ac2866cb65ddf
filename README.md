# The Juggler’s Piano

A juggler bounces balls off a floor keyboard, and her pattern plays a looping tune. Each number in
the pattern says how many beats pass before that ball is thrown again, which jugglers call a
siteswap. The page makes its own sound, and needs no server.

- Press **Hear the tune**. Choose the balls, the highest throw, the loop’s length, a mood and a
  tempo, and **Regrow** until you like it. Or type a pattern that you know, such as 531.
- Take a **mutation**, in which two throws trade landing times. She works her way into the new
  pattern while the balls are in the air.
- **Pick** a throw to see its path, aim it at another key or start the loop on it. **Lock** the ones
  that you like.
- **Keep** the piece on a shelf in your browser, or take it away as a video with sound, a WAV file,
  its numbers or a link.
- Chain kept pieces into a **routine**. The page works out the throws that join them, and she
  performs it round and round. It can be taken away in the same four ways.

It’s written in Stet, whose pages are experimental, and has been tried only in Chromium.

    stet run --watch    # serves it at http://127.0.0.1:8080
    stet prove          # proves the claims
    stet test --scripts # runs the tests, some of them in Chromium
    stet release        # writes site/dist, to be served at the top of a site

## Starting elsewhere

- **Start here** turns the loop so that the picked throw, even a 0, a 1 or a 2, is on beat 1. The
  rest follow in order round the loop, each with its number and its key, so the rhythm is the same.
  So are the balls, the highest throw, the length, the mood and the tempo.
- A bounce that changes hands, and can’t reach its key any more, takes the nearest one that it can.
  A notice names those beats.
- Locks stay on their beats. The button is dimmed, with the reason, unless each locked beat would
  get a throw with the number and the key that it has now, even if it’s a rest.
- The throw stays picked, as beat 1, where the button is dimmed. The focus goes to it in the score.
- It’s a change like any other: she works her way into it, it’s saved, and it’s one step for Undo,
  unless the loop is the same from there. The shelf and the routine are left alone.

## Routines

- There’s one routine, of up to six acts with the same number of balls. An act is a copy of a kept
  piece and its name, and plays 1 to 4 whole loops, 2 at first. The last leads back to the first.
- After each act comes a bridge, which leaves the balls due just when they would be if the next act
  had always been looping. It has the smallest even number of beats that can, which may be none. Of
  those, it has the lowest first throw, then the lowest second, and so on, from 0 to 9.
- A bridge’s bounce borrows the key of the next act’s bounce that would have landed on the same
  beat, or the nearest key in reach. If there’s no such bounce, it strikes C5.
- An act’s mood and tempo last from its first beat to the end of its bridge. A note sounds in the
  mood that’s in force when its ball strikes.
- **Perform the routine** cuts to its top, and so does any change to it while it’s on stage. **Back
  to my piece** cuts back, and so does changing or opening a piece, or emptying the routine.
- While it’s on stage, Video, Sound, Pattern and Link give the routine. A recording has whole rounds,
  and lasts at least eight seconds. Changing or leaving the routine cancels its video.
- It’s saved as the shelf is. Undo doesn’t cover it, but a removed act can be put back for ten
  seconds, if it still fits.
- A routine’s link performs it for a friend, who can’t edit it, and changes nothing that they’ve
  saved. A link that breaks any of these rules is damaged.

## The rules, and how they’re checked

| Rule | Proved | Only tested |
|-|-|-|
| No two balls reach a hand on the same beat. | Of every pattern, however it was made and over any number of loops. Also of the balls in play, even while the pattern changes under them. | That they’re drawn where the rules put them. |
| The throws average exactly to the ball count. | Of every pattern. A performance always has exactly that many balls in play, and drops none. | That they’re all drawn. |
| No throw is above the highest throw. | Of every pattern, and of each throw that she makes on the way into one. A ball that’s already in the air finishes its flight. Typing a higher pattern raises the highest throw. A routine has one for all its acts and bridges, so a bridge may go higher than the act before it. | |
| A piece’s loop has at most 16 beats. | Of every piece, whether it was grown, changed, typed, saved or linked. | That typing a longer pattern gets the reason. |
| A bounce is aimed at a key within reach. | Of every pattern, and of every ball in play. | That a 5 reaches five keys either side of its hand, and so on. |
| A note sounds only when a ball hits its key. | Each time a ball is due on its key, the page asks the speaker for that key’s note, once, in the mood that’s in force. It asks for no other note, and for none while it’s muted. | That the ball is drawn on the key at that moment. That the speaker starts the sound that it’s asked for, in tune and in time. |
| The score and the WAV file have the tune that she plays. | A pattern’s list of notes has one for each bounce, at the time and on the key that the ball strikes. | That the score shows that list, and that the WAV file plays it. |
| A mutation swaps two landing times, and changes the tune. | It changes just those two throws. An allowed swap is offered if, and only if, its tune is new. The same tune begun at another point isn’t new. | That every swap is allowed unless it’s too high or touches a lock, and that the page lists the offers. That the tunes which are compared are those that a performance plays. |
| No mutation that’s offered disturbs a locked throw. | Of every offer. Regrowing, aiming, starting elsewhere, typing a pattern and setting the mood or the tempo keep the locked throws too. What’s kept is the beat, the height and the step in the scale, so a new mood may still retune the note. | That each button makes the change that it names, and that a choice is dimmed only if no pattern could fit around the locks. |
| A locked throw is really made. | On its beat, at its height and its key, even while she works her way into a changed pattern. | |
| She works her way into a change, with the balls in the air. | There’s always a way in, if the balls and the length are the same and no lock is added. Mutating, regrowing, aiming and starting elsewhere add none. On the way, each ball in the air keeps its landing and its key. | That the page takes that way while she’s playing, and doesn’t cut straight to the new pattern. That the balls stay on the stage, and that she’s in the new pattern within 18 beats. That a new length or lock makes her cut only if she’d otherwise miss a locked throw. |
| Starting elsewhere keeps the throws in order round the loop, and their rhythm. | The turned pattern has the same balls, highest throw and length, and the same numbers in order from the new start. Each throw has its own key, or else the nearest in reach, so the tune may change. The same throws have notes, at the same times round the loop. With no locks, every start is allowed. | That the button turns the loop to the throw that’s picked, and keeps the mood and the tempo. That one Undo brings the piece back exactly. That a start is allowed if it leaves the locked beats as they were, and that the notice names the right beats. |
| A routine has up to six acts, with the same balls. | Of every routine, whether it was built, saved or linked. An act is refused only if the routine is full, has another number of balls, or has that very act already. The same piece may be added again. | That an act is moved to where it’s dropped, and that the page gives the reason for a refusal. |
| A routine is one valid pattern all the way round. | Once their bridges are found, any acts make one pattern, with the acts’ number of balls. So the rules above about collisions, the average, reach and notes hold of it too. | That a bridge is always found. |
| Every throw of every act is made as written. | That pattern has each act in order, with its number of whole loops, its keys, its mood and its tempo, and nothing else but bridges. A performance that’s cut to a pattern makes no other throw. | That the page always cuts to a routine, and that the written routine, the flags and the recordings show and time that pattern. |
| A bridge is the shortest and lowest that leads into the next act. | It has an even number of beats, and leaves the balls due as the next act needs them. Each bounce has the key that it should borrow. | That none is shorter or lower. That’s tested against a search, between every two ways for the balls to be due. |

The proofs stop at these places:

- What’s proved of the speaker, and of what the controls do, relies on Stet’s experimental model of
  a page.
- What’s proved of her juggling is about the pattern that she was last given. That it’s the one in
  the score or the written routine is checked after each event in every page test, but isn’t proved.
- The proofs about regrowing, typing and the controls say what’s kept, and would allow a change that
  did nothing. That a regrown pattern is new and has a tune, and that a typed one is juggled as it’s
  written or refused for a throw of ten, are only tested.
- Locking, unlocking, Undo, Redo and opening another piece may change the locks. So could new code
  in state/studio.stet that set the piece without calling `revise`.
- A proof says nothing about an action that stops with an internal error, which Stet calls a panic.

Some rules hold because they’re checked on every call. A pattern that’s typed, saved or linked goes
through a check that’s proved to let every good pattern in, and no bad one. So does the plain pattern
that regrowing begins with. That one and a typed one are also refused if they disturb a lock. Swapping
landings and starting elsewhere need no such check, since they’re proved to keep a pattern valid.

Random sessions of clicks test that the locks hold, and that the stage, the score and the sound
agree from frame to frame. test/speaker.py listens to the built page in Chromium, for each sound’s
pitch, voice, loudness, side and time as the mood changes. It needs Python.

Saving, links, two tabs at once, Undo and the layout are only tested, for pieces and for routines.
So are the rules that no link, kept piece, other tab, Back or Forward loses her piece without
warning, and that working on one piece in one tab shelves nothing unasked. Random sessions in up to
three tabs keep a ledger of her pieces, and test/history.py takes random walks through Chromium’s
Back and Forward. A browser has no lock on its storage, so a tab may miss what another has saved in
the last few milliseconds.

Filming is tested with a stand-in for the browser’s recorder, at steady and uneven frame rates.
test/video.py records real videos and checks that each note is in them on time. test/leftovers.py
records them while earlier notes are ringing, and checks that they open in silence. test/stumble.py
stalls one, and looks for the warning. test/picture.py films the opening piece, and checks that
every ball moves from start to end, and that each note’s key lights as it’s heard. So that a busy
machine doesn’t fail it, it films in slow motion and on a smaller canvas. Of full speed, it checks
only that the recorder is offered at least 30 frames a second. All those videos are WebM, and no
test makes an MP4. The tunes have been measured, but nobody has listened to them yet.

test/longest.py checks each note’s time in the WAV file of a five-minute routine.
slow/longest_video.py films that routine in real time, so it’s run only by hand.

## Choices that the brief left open

- There are 1 to 7 balls, throws go up to 9, and a piece’s loop has an even number of beats from 4
  to 16, so that a throw always comes from the same hand. A short or odd pattern that’s typed is
  repeated.
- Each digit that’s typed is a throw, and spaces and commas are ignored. But if they part the digits
  into two or more groups, and any group is a two-digit number from 10 to 19, the text is refused.
  So “11 1” is refused, while “11” and “51 51” are juggled. Only the complaint about characters that
  aren’t digits comes before that one.
- A 0, a 1 and a 2 don’t reach the floor, and are the tune’s rests.
- Regrowing looks for a pattern that has a tune, and then for one that’s new. A typed or a mutated
  pattern may have no tune.
- A mutation isn’t offered or counted if its tune has the same keys in the same order round the
  loop, with the same gaps between them. How loud the notes are makes no difference.
- A lock holds a throw’s beat, its height and its step in the scale. A new mood retunes the whole
  keyboard, so it may move a locked note by a semitone. Opening another piece replaces the
  locks along with everything else, and Undo brings them back.
- New balls, height or length regrow the pattern. A new mood or tempo doesn’t.
- For a few beats after a change, she may make throws that are in neither pattern, and their bounces
  sound too. She never gives up a locked throw for one of those.
- A new number of balls, or a change while paused, cuts straight to the new pattern. So does a new
  length or a new lock, if the balls in the air leave no way to make a locked throw. That includes
  one that comes with Undo, Redo or another piece. A cut to the pattern is better than a missed lock.
- A video is filmed as the piece plays. It has half a beat to lead in, and then at least eight
  seconds of whole loops. It’s silent until its first bounce, whatever was playing before. It ends
  with its last loop, even if a note is still ringing. Changing the piece, pausing, muting or
  leaving the tab cancels it. It’s an MP4 or a WebM, as the browser allows.
- Sound is dimmed while a video is being filmed. If the show falls behind the clock by more than a
  quarter of a second in all, the video is saved, and a warning stays up to say that it stumbled.
  The page can’t tell when the browser’s recorder drops frames. So on a slow machine, a video’s
  picture may be jerky, or stop short of its sound, with no warning.
- Each tab keeps its own piece through a reload, and a new tab opens on the last one that she
  changed.
- If a change would save over a piece that another tab saved, and that this tab isn’t working from,
  that piece goes on the shelf first, and a notice names it. It does whether or not the other tab is
  still open, so going between two tabs can add a card each time. It doesn’t if it’s there already,
  or is the opening piece. If the shelf can’t be saved, the change goes ahead, and a warning stays
  up with that piece’s link, since Undo doesn’t have it.
- After the browser’s Back or Forward, hers is the tab’s latest piece, as it is after a reload. If
  she has changed it since that page was left, Undo there starts afresh.
- Undo doesn’t outlast a reload, and doesn’t cover the shelf. Removing a piece is final after ten
  seconds, which is how long “Put it back” lasts.
- A piece from a link takes the place of hers only once she changes it, opens another from the
  shelf, or goes back to it by Redo. Hers, which is the one that Undo would bring back, then goes on
  the shelf first, and a notice names it. It doesn’t if it’s there already, or is the opening piece
  or the linked one. If the shelf can’t be saved, the change goes ahead, and a warning stays up to
  say that only Undo has hers.
- Performing a kept piece puts hers on the shelf first, in the same way. It doesn’t if she removed
  hers from the shelf while it was on the stage, and hasn’t changed it since, even by Undo. A link
  or another tab does shelve such a piece again.
- The show, and its sound, wait while the tab is hidden.
- Performing the routine leaves Pause and the sound as they were, as performing a kept piece does.
  Asking for it again restarts it, and so cancels its video. A reload comes back to her piece.
- While the routine is on stage, the settings, the mutations and Keep are still about her piece, and
  no throw is picked. A choice that changes nothing leaves the routine going.
- The flags show one loop of the present act, or the bridge. A routine’s files are named
  jugglers-piano-routine, and its seconds are shown to the nearest tenth.
- An act is put back in the place that it had when it was removed. One that no longer fits is
  refused with the reason.
- If the routine can’t be saved, the change goes ahead, and its panel says so until a save works. A
  saved act that’s damaged is left out, and is gone after the next change.
- A routine’s link has its acts’ names. While it’s open, the friend’s own routine is out of sight,
  and nothing can be added to it. A link that has both a piece and a routine opens the piece.

## The code

It’s all in site/src, apart from the scripts in test/ and slow/.

| Folder | What’s there |
|-|-|
| rules/ | Patterns, growing, mutations, tunes, routines and the performance, with their claims. Start at pattern.stet, and for routines at show.stet. The longer proofs are in average.stet and proofs/. |
| stage/ | Where things are at any moment, and painting and filming them. |
| sound/ | The synthesizer, the speaker and the WAV file. |
| state/ | The vars, and each thing that can be done to them. |
| views/ | The markup and its styles. |

The page uses Stet’s look, icons, toasts, tooltips, shortcuts, extra/sortable and extra/undo. It
leaves extra/data_table, since the score and the shelf have nothing to sort or filter, and
extra/themed, since the six moods’ colors are known in advance. It leaves widgets/menus and
widgets/dialog too, since every choice fits in sight of the stage, and a removed piece or act can be
put back from its toast.
