# Notes

## Rules that must always hold
1. No tram leaves a stop before the time in the timetable.
2. No tram enters a section that another is in.
3. A signal or the depot never tells me anything false about the trams.
4. An alcove is marked safe only if my steps beat the earliest that a tram could come. If I go
   straight there, I never stop a tram.
5. A tram never runs me down. It stops. Between one shelter and the next, I pay exactly one fine for
   each direction in which I've stopped or kept a tram, and no other.
6. A stone that rang true is never loose, and a loose one that I miss slows tomorrow's trams.
7. What the rails tell me is true, and never gives away whether a shed has a tram in it.
8. No time passes and no pay changes while the game knows that the window is too small, or when I
   put a call away or bring it back.
9. No tram enters a section while it's closed, and a closure never holds a tram after it has ended.
10. I never have two sections closed at once, or more than three closures in a day.
11. A rest leaves the game exactly as that many presses of w would, and never costs me a fine.
12. A number that's drawn on a tram is that tram's whole number.
13. TO PASS HERE names or counts every tram that it reckons could pass me within 15 minutes.
14. The timetable never fades a tram that hasn't finished, or gives away what I don't know.

## Other rules
These are the ones that neither SPEC.md nor README.md gives.

**Time**
- A week is played in one sitting, and nothing is saved. A seed gives the same timetables, delays
  and loose stones however she plays. If a stone that's to come loose is loose already, another
  does.
- In each minute she acts first, and then the trams move. A key that's refused takes no time.
- A shift ends at 10:00 wherever she is, even partway through a call or a walk to shelter.

**Trams and fines**
- Trams are only delayed at stops. A stop has room for any number of them, and of two that want a
  section, the one with the lower number gets it.
- A tram is in a shed before and after its trip, where it can't be seen or heard.
- She can't walk through a tram that's on the track. One at a stop is off it.
- A tram that meets her stops a step short, and follows her until she's in shelter. Stepping out in
  front of it again is another fine. She only keeps a tram at a stop if it was free to leave.
- The journal names the first tram that she stops or keeps in each direction, or the lowest-numbered
  if several brake at once. The others get no line, don't count as stopped, and tell her nothing. So
  the payslip says "1 tram forced to stop" for one fine, however many trams it covered.
- Fines can take her pay below nothing.

**Stones**
- A missed stone stays loose until she finds it, and its slow order lasts for the rest of that day.
  The order is the same however many stones are loose there, and the printed times don't allow for
  it.
- An echo marks each untested stone at its distance with `?`, until she chalks one that could have
  made it. One echo can be two stones, so when she chalks one, the other goes back to untested.

**What she knows**
- The marks on shelters come only from what she knows. They allow for the timetable, slow orders,
  her closure and delays that the depot has told her of, but not for one tram having to wait for
  another.
- She must beat a tram to every step of the way as well as to the alcove, and a tie isn't safe. So a
  tram that's moving away from her along that way also withholds the tick until it's clear.
- She can tap and listen from shelter. A signal's lamp shows three steps further than she can see.
- The rails give a tram that's level with her as West. They give one on the other branch as West
  too, since the way to it is by the Junction.
- Within 18 steps of the Depot, the Summit or the Quarry, every report from the rails ends by saying
  that she can't hear into that shed.
- The depot mentions a tram from 16 minutes before its start until it finishes.

**The screen**
- Where trams overlap, a nose covers a body, and either covers the mark for a tram that might be
  there. Of two noses or two bodies, the higher-numbered tram's is on top. She covers them all.
  While she's on the open track where the body of a tram at a stop would be, just its nose is drawn.
- If one of a number's digits is covered, isn't drawn, or is on another line than its other digit,
  what still shows of the number is `■`. A number may be on another line than its nose. Two whole
  numbers that touch, as in `◄109►`, both stay.
- A line of the journal that's too wide for the screen goes on below.
- A long call starts in full. It covers the panels, and then as much of the picture as it needs,
  until her next action, and a refused key isn't one. The bottom line says what Enter will do, after
  any refusal's reason, unless a question takes the whole line. Once the shift is over, Enter goes
  to the payslip instead.
- While the window is too small, only q and Ctrl-C work, on any page, and a question that's on show
  can be answered, though not by an arrow. There q ends any rest, and puts its own question in the
  place of any other. Every other key is dropped, even Ctrl-Z, and counts for nothing then or later.
  A rest waits and then goes on, but a minute of it that's already due can pass before the game
  learns that the window has shrunk.

**Closures**
- b is refused for the first of these that applies: the shift is over, she isn't on a platform, she
  has a section closed, or she has none left. After 10:00 its reason takes the place of the hooter's
  words, before "Press Enter." No other refusal does.
- "Close which way?" takes an arrow, or Esc or n to cancel, and ignores other keys. An arrow with no
  track ends it. Neither that, a refusal nor cancelling costs any time or a closure.
- A closure may run past 10:00, but a call that ends at 10:00 closes nothing and uses none up.
- The journal names a closed section by its western stop first, and any tram that's still in it, and
  then gives the depot's report. The "closed" board hangs in place of any "slow" one.
- A tram that waits for a closure is no fine, even a step from her. Once its own time has come, the
  depot gives the closure as its reason, even if another tram is in the section.
- A section that's closed until 6:32 is open at 6:32, and a waiting tram has moved by 6:33. If she
  ends the closure by stepping onto a platform, trams may enter in that same minute. Either way the
  journal says so once, before that minute's other lines.

**Resting**
- A rest compares each minute's SHELTER panel with the one before, even if a call covered it. So a
  row that stops being safe and then is safe again ends it. A further shelter, with no row, doesn't.
- A key with Ctrl, Alt or Shift stops a rest too, but pasted text and keypad 5 with Num Lock off
  don't. The half second after a rest follows even one that ends in its first minute, and includes
  exactly half a second. It covers all four plain arrows, with track that way or not, and the bottom
  line then says "Your rest had just ended. Press again to walk."
