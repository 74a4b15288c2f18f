# Reviews

## 2027-01-08, at 807c6fb
**No bug found.**

### What I tried
I read the code, and ran the built program on a terminal.
- 229 whole weeks of careful, reckless and line-blocking play with closures, about 275,000 actions,
  checked from the screen alone. None of 14,500 walks marked safe brought a fine, even after the
  spare time. 6,600 calls agreed with the timetable and the lamps, and each fitted 80 by 24. No tram
  passed sooner than listed, no action went unanswered, and the header and payslips always added up.
- Rests from a platform, from an alcove, under a closure, behind a long call and up to 10:00. They
  ended when and as the ticket says, at five minutes a second.
- During a rest: 26 kinds of key, a paste, a held r, windows from 0 by 0 to 500 by 200, stopping and
  continuing the process, and closing the terminal.
- Clocking off at once all week, so that all 34 stones pile up. A seed out of range. No terminal.

### For the owner to decide
The examples start on Monday of `--seed 3`.
1. **A key that comes just too late to stop a rest can cost a fine.** Press b, →, r. The rest ends
   by itself at 6:32, as the closure runs out. A → that's meant to stop it, but lands just after,
   walks her in front of No. 1: 6:33, Stopped 1, Pay 18. That follows the ticket, which also wanted
   an arrow not to walk her onto the track. Should keys be ignored for a moment after a rest ends?
2. **The briefing overstates fines.** It says "Each tram that has to stop for you costs 12", but the
   rule is one fine for each direction, and the game never says so. Press →, and w 32 times. She has
   kept No. 1 and No. 3, and pays 12. The error is in her favor. Should the briefing give the rule?
3. **One minute of a rest can pass as the window shrinks,** if it falls due before the program has
   handled the new size. Rule 8 in NOTES.md has no such exception, though a test expects it. I only
   saw it by stopping the process at 6:03, shrinking the window and continuing, which gave 6:04.
   She's in shelter, so it costs no pay.
4. **Keypad 5 with Num Lock off (`ESC [ E`) doesn't stop a rest.** The other 25 keys did.

## 2027-01-08, at 1315f1e: a second look
**No bug found.** Point 1 below comes closest.

### What I tried
The first review went by the screen alone, and mostly looked at ticks, calls and rests. I had an
uncommitted copy print each seed's trips, delays and loose stones, and ran my own model of them
beside the built program.
- 800 shifts on seeds 0 to 159, about 187,000 actions, with closures and fines. 30,500 taps, 16,800
  reports from the rails, the deck, the lamps, the fines and the printed timetables all agreed with
  the model. Each tram out on the line had a mark at its place, and no nose was drawn without a
  tram. Missed stones carried into the right payslips, briefings, speeds and wages.
- 60 runs of 250 random keys, among them questions, leaflets and pastes. Each ended on the same
  screen whether it was typed a key at a time, or all at once with the other encoding of the arrows.
- Replaying a random week by the seed that it printed, and seeds 0 and 4294967295. Clocking off and
  answering twice, work keys on the payslip, and 120 calls in one shift.
- Terminals with 256, 16 and no colors, and a window of 300 by 1,000. Invalid UTF-8, and escape
  sequences that were split or cut short. Ctrl-Z and `fg` under tmux, with a question open.

### For the owner to decide
1. **She can walk through the body of a tram that's standing at a stop.** On Monday of `--seed 2`,
   press → 18 times and w 4 times, so that No. 1 is at Mill. Three presses of ← then show `■@►`,
   `@1►` and `@■1►`, on the open track, with no refusal or fine, and a clear lamp over the tram.
   NOTES.md says "She can't walk through a tram", but only the nose counts. I don't call it a bug,
   since the tram is at the stop, and the way to the platform may be marked safe. Should the body be
   drawn off the track there, or should the rule say that a tram is where its nose is?
2. **Trams that finished long ago can crowd the real ones out of TO PASS HERE.** With `--seed 18`,
   clock off at once on Monday. On Tuesday press w 154 times and ← 36 times. At the Junction at 9:10
   the four rows are Nos. 2, 4, 6 and 8, all "in 5 min", though No. 2 was due at 6:16. All four have
   passed. Nos. 9 and 10 really are five minutes off, and aren't listed. The times and ticks are
   still safe, and a call mends the list. Should it say when there are more trams than rows?
3. **The rails call a tram on the other branch "West", even when it's drawn to her east.** On Monday
   of `--seed 274`, press → 38 times, and l. No. 1 is drawn seven columns to her right, 11 steps off,
   and the report says "East: still." The way to it does start westward, by the Junction, but neither
   the help, README.md nor NOTES.md says that this is what's meant. Should one of them?
4. **The timetable fades a late tram that's still running.** On Monday of `--seed 3`, press b, →,
   w 43 times, t and Tab. It's 6:47, and the depot has just said that No. 2 is heading for her
   platform, but its row is faint, as if it were done, since its printed times are past. Nothing
   explains the fading. Should a row only fade once she knows that its tram has finished?
5. **A loose stone can lose its question mark.** On Monday of `--seed 91`, press → 5 times, Space,
   → twice and Space. Both `?` stones were loose, and chalking one turns the other back to `░`.
   NOTES.md gives this rule, and the stone isn't shown as sound. But a player who takes the echo as
   explained loses 5 crowns on Tuesday. Should the help say that one echo can be two stones?
