# Reviews

## 2027-01-09, of 1720d98

I drove the built page in Chromium, and found one bug.

### Bug: after the browser's Back or Forward, her piece is lost with no warning

**Input.** In one tab of a new browser:

1. Open a friend's link, `/?piece=fiery.easy.5.5313.hfgi`, and leave its sound off.
2. Go to `/` by the address bar. Press **Hear the tune** and **Smoky**, and lock beat 2. Her piece is
   now `smoky.lively.7.753163353453.kMeibhfgeijh`.
3. Press the browser's Back, which shows the friend's piece. Press **Wild**.

**Right answer.** Hers goes on the shelf as “Smoky no. 1”, a notice names it, and Undo leads back to
it. README.md says that hers is shelved before a link's piece takes its place, and that a friend's
link never costs her own piece without warning.

**What it did.** There's no notice, and the shelf is empty. Undo goes no further back than the
friend's piece. Both saved drafts are `fiery.wild.5.5313.hfgi`, and so is what Forward or a reload
shows. Hers is gone for good. It's the same under `stet run` and from a plain file server.

These went wrong too, each in one tab with the sound off:

- Open `/`, and then the link. Press Back, make her piece as above, and press Forward and **Wild**.
  Nothing is shelved, and Undo leads to the opening piece. If she reloads just before **Wild**, hers
  is shelved as it should be.
- Open `/`, press **Dreamy**, and open the link. Go to `/`, press **Smoky** and lock beat 2. Press
  Back and **Wild**. The notice says “Your own piece is on your shelf, as ‘Dreamy no. 1’”, but that's
  her old piece, and the Smoky one isn't kept.
- Open `/`, press **Dreamy**, and open the link. Press **Undo** and **Smoky**, and lock beat 2. Back
  shows the old Dreamy piece as hers, and **Wild** then saves that over the Smoky one. A tab should
  keep her latest piece.

To see it, use a real browser with its back/forward cache on, as Chromium's is by default. In the
one order in which I tried it with the link's sound on, the page loaded afresh and nothing was lost.

### For the owner to decide

README.md allows each of these, but each could cost her something.

- **A link can cost her the piece from another tab.** Open `/` in two tabs. Make a piece in the
  second, and close it. In the first, open the link and press **Wild**. Her piece is gone, and
  nothing is shelved, since “hers” is the first tab's untouched opening piece. Likewise, if the link
  waits in its own tab while she works on in another and closes that, it's the older piece that's
  shelved. Should a link shelve whichever saved piece it replaces?
- **“Start here” can change the tune,** though its ticket says that it's the same. The opening piece
  from beat 2 moves four notes, and starting again from its old first throw doesn't bring them back:
  its keys are then `klfichfgfijh`, and were `kmeibhfgeijh`. Only Undo does. A note moved in 62 of
  148 random starts on beat 2, 4, 6 and so on. This is README.md's second question.
- **A locked rest can dim “Start here” over a key that she can't see, hear or aim.** In
  `sunny.lively.5.4242.hAhb`, beat 3 is refused, though the locked beat would hold a silent 2 either
  way. This goes with README.md's first question.
- **Putting two acts back can swap them.** With acts A, B and C, remove A and then B. Put back A and
  then B, and the routine is B, A, C, since each goes to the place that it had as it was removed.

Two small things at 360 pixels wide: Redo wraps onto a row by itself, and in
`spooky.study.9.5959595959595959.hefghijkjihgfefg` one of the score's notes hides another.

### What else I tried, and found right

- 3,300 random steps of settings, regrowing, mutating, locking, aiming, typing, starting elsewhere,
  Undo and Redo, against a model of my own. Every pattern was valid, the locks held, and the count of
  offers, each mutation that was taken and each start matched.
- 70 random linked routines, with 1 to 7 balls, against a search for the shortest and lowest bridge.
- The keys and the rhythm that the speaker plays after “Start here”, in 15 pieces.
- The ticket's cases 1 and 6, by mouse and at a phone's size, and starting elsewhere by the keyboard.
- WAV files of high, fast throws on one or two keys, none of which clipped, and of the 297-second
  routine, which took about a second. A video that's canceled, made again and interrupted.
- Odd typed patterns, shortcut letters typed into a name, and a name with Hebrew, markup and an emoji
  sent through a routine's link.

I didn't listen to the sound, watch the video or try another browser.

## 2027-01-09, a second look, of 469ef96

I drove the released page in Chromium, where the review above didn't look, and found one more bug.
It's a small one. The code hasn't changed, so the bug above still stands, and is the worse.

### Bug: a video that's made with the sound on opens on a note that no ball in it strikes

**Input.** Open `/?piece=sunny.study.5.111500001111.hhhdhhhhhhhh`, whose tune is one F4, nearly five
seconds into the loop. Press **Hear the tune**, and just after the note sounds, press **Video**.

**Right answer.** The video is silent until the ball hits F4, at 4.9 seconds. That's what she gets
if she presses **Video** with the sound off. SPEC.md says that a note sounds only when a ball hits
its key.

**What it did.** The file has two notes. It opens on the F4 from before the filming, at over half
the real one's level (peaks of 0.17 and 0.29). Meanwhile its picture has the only ball in her hand,
and no key lit.

It takes no special timing in an ordinary piece. On the opening piece, I pressed **Hear the tune**
and then **Video** at six different moments. All six videos began with leftover notes ahead of the
tune's first, at 40 to 90 percent of a real note's level. The loudest was C5, A4, G4, B4 or E5,
depending on the moment. The leftovers can be another piece's too, if she performs one from the
shelf and presses **Video** at once.

### For the owner to decide

README.md allows each of these, but each could cost her something.

- **Playing a piece from the shelf can cost her the one that she's working on.** Keep the opening
  piece, press **Smoky** and lock beat 2. Press the kept piece's play button, and reload. The Smoky
  piece is gone, and there was no notice. Only Undo had it. Should it be shelved, as it is for a link?
- **So can one click in an older tab, with no link involved.** Open `/` in two tabs. Make a piece in
  the second, and close it. Press **Wild** in the first, and the piece is gone without a word.
- **Pressing Sound during a video leaves a stumble in the video,** which is saved with no warning. In
  a 288-second routine with a note every 0.75 seconds, the one long gap was there, and lasted 1.27.
  In a piece, a note came 0.03 to 0.25 seconds late. Should Sound wait for the filming?
- **A video's last note can be cut to a blip.** In `smoky.wild.7.00170000.hhhhhhhh` it lasts about
  0.06 seconds, and the file ends at full volume. The WAV file lets it ring for two seconds.

Three small things: the focus drops to the page's body when Keep or Undo dims or “Unlock all” goes,
though the shortcuts still work. Holding L down locks and unlocks by turns. Removing a piece whose
name was rubbed out says `Removed “”.`, where an act is called “Untitled”.

### What else I tried, and found right

- 14 random routines of mixed moods and tempos, with 1 to 7 balls. Each live note's key, pitch,
  loudness and time matched a model of my own, and each WAV file matched those notes sample by sample.
- 18 real videos whose notes I counted, some on the first or last tick, at Wild or on a slowed
  processor. None lost a note. I looked at frames from two other videos. Memory grew by only 0.3 MB in
  four minutes of filming.
- 20 drags of acts by mouse, one by touch, and drags during which another window removed an act.
- Two windows keeping 30 pieces by turns, 60 milliseconds apart. The shelf and the routine after
  the browser's Back. A shelf of 2,000 pieces. Storage that's really full, and then has room again.
- Double clicks on Remove, putting back by the keyboard, and a name typed by an input method.
- 16 odd or damaged links, the page over plain HTTP, and a script that's slow to load.
- Eleven window sizes from 320 to 2,560 pixels wide, forced colors, and where the stage's rings aim.

I measured the sound, but didn't listen to it. This Chromium records only WebM, so I made no MP4, and
I tried no other browser.
