# Reviews

## 2027-01-08, at 807c6fb
**No bug found.**

### What I tried
I read the code, and ran the built program on a terminal.
- 229 whole weeks of careful, reckless and line-blocking play with closures, about 275,000 actions,
  checked from the screen alone. None of 14,500 walks marked safe brought a fine, even after the
  spare time. 6,600 calls agreed with the timetable and the lamps, and each fitted 80 by 24. No tram
  passed sooner than listed, no action went unanswered, and the header and payslips always added up.
- Rests from a platform, from an alcove, under a closure, behind a long call and up to 10:00. They
  ended when and as the ticket says, at five minutes a second.
- During a rest: 26 kinds of key, a paste, a held r, windows from 0 by 0 to 500 by 200, stopping and
  continuing the process, and closing the terminal.
- Clocking off at once all week, so that all 34 stones pile up. A seed out of range. No terminal.

### For the owner to decide
The examples start on Monday of `--seed 3`.
1. **A key that comes just too late to stop a rest can cost a fine.** Press b, →, r. The rest ends
   by itself at 6:32, as the closure runs out. A → that's meant to stop it, but lands just after,
   walks her in front of No. 1: 6:33, Stopped 1, Pay 18. That follows the ticket, which also wanted
   an arrow not to walk her onto the track. Should keys be ignored for a moment after a rest ends?
2. **The briefing overstates fines.** It says "Each tram that has to stop for you costs 12", but the
   rule is one fine for each direction, and the game never says so. Press →, and w 32 times. She has
   kept No. 1 and No. 3, and pays 12. The error is in her favor. Should the briefing give the rule?
3. **One minute of a rest can pass as the window shrinks,** if it falls due before the program has
   handled the new size. Rule 8 in NOTES.md has no such exception, though a test expects it. I only
   saw it by stopping the process at 6:03, shrinking the window and continuing, which gave 6:04.
   She's in shelter, so it costs no pay.
4. **Keypad 5 with Num Lock off (`ESC [ E`) doesn't stop a rest.** The other 25 keys did.
