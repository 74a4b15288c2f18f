# Notes

## Rules that must always hold
1. No tram leaves a stop before the time in the timetable.
2. No tram enters a section that another is in.
3. A signal or the depot never tells me anything false about the trams.
4. An alcove is marked safe only if my steps beat the earliest that a tram could come. If I go
   straight there, I never stop a tram.
5. A tram never runs me down. It stops. Between one shelter and the next, I pay exactly one fine for
   each direction in which I've stopped or kept a tram, and no other.
6. A stone that rang true is never loose, and a loose one that I miss slows tomorrow's trams.
7. What the rails tell me is true, and never gives away whether a shed has a tram in it.
8. No time passes and no pay changes while the window is too small, or when I put a call away or
   bring it back.
9. No tram enters a section while it's closed, and a closure never holds a tram after it has ended.
10. I never have two sections closed at once, or more than three closures in a day.
11. A rest leaves the game exactly as that many presses of w would.
12. Resting never costs me a fine.
13. A number that's drawn on a tram is that tram's whole number.
14. TO PASS HERE names or counts every tram that it reckons could pass me within 15 minutes.
15. The timetable never fades a tram that hasn't finished, or gives away what she doesn't know.

## Other rules
- A game is five days, in one sitting, and nothing is saved.
- The marks come only from what she knows, and never from where the trams really are. They allow for
  the timetable, slow orders, her closure and delays that the depot has told her of, but not for one
  tram having to wait for another. So an alcove without a tick may still be in reach, and she's free
  to chance it.
- She must beat a tram to every step of the way as well as to the alcove, and a tie isn't safe. So a
  tram that's moving away from her along that way also withholds the tick until it's clear.
- Standing at an alcove or a stop is being in shelter. She can tap and listen from there.
- In each minute she acts first, and then the trams move. A key that's refused takes no time.
- Trams are only delayed at stops. A stop has room for any number of them, and of two that want a
  section, the one with the lower number gets it.
- A tram is in a shed before and after its trip, where it can't be seen or heard.
- A tram that meets her stops a step short, and follows her until she's in shelter. Stepping out in
  front of it again is another fine. She only keeps a tram at a stop if it was free to leave.
- The journal names the first tram that she stops or keeps in each direction, or the lowest-numbered
  if several brake at once. The others get no line, don't count as stopped, and tell her nothing.
- She can't walk through a tram that's on the track. One at a stop is off it, and while she's on the
  open track where its body would be, just its nose is drawn.
- Fines can take her pay below nothing. The payslip says "1 tram forced to stop" for one fine,
  however many trams it covered.
- Under a slow order trams cover two steps a minute, however many stones are loose there. The
  printed times don't change. A missed stone stays loose until she finds it, and its slow order lasts
  for the rest of that day.
- A seed gives the same timetables, delays and loose stones however she plays. If a stone that's to
  come loose is loose already, another does instead.
- An echo marks each untested stone at its distance with `?`, until she chalks one that could have
  made it. One echo can be two stones, so when she chalks one, the other goes back to untested.
- Within 18 steps of the Depot, the Summit or the Quarry, every report from the rails ends by saying
  that she can't hear into that shed, whether or not a tram is in it.
- The rails give a tram that's level with her as being to the west. So is one on the other branch,
  since the way to it is by the Junction.
- Where trams overlap in the picture, a nose covers a body, and either covers a ghost. Of two noses
  or two bodies, the higher-numbered tram's is on top. She covers them all.
- If one of a number's digits is covered, isn't drawn, or is on another line than its other digit,
  what still shows of the number is `■`. A number may be on another line than its nose. Two whole
  numbers that touch, as in `◄109►`, both stay.
- A signal's lamp shows three steps further than she can see.
- The depot mentions a tram from 16 minutes before its start until it finishes. A long call covers the
  panels, and then as much of the picture as it needs, until her next action.
- The bottom line then says that Enter puts the call away, and after that, that Enter brings it back.
  Each new call starts in full. A refused key isn't an action, and its reason goes before the hint.
  A question takes the whole bottom line, and once the shift is over Enter goes to the payslip.
- A line of the journal that's too wide for the screen goes on below.
- While the window is too small, only q and Ctrl-C work, on any page, and a question that's on show
  can be answered, though not by an arrow. There q puts its own question in the place of any other.
  Every other key is dropped, even Ctrl-Z, and none is kept for later.
- A shift ends at 10:00 wherever she is, even partway through a call or a walk to shelter.
- b is refused for the first of these that applies: the shift is over, she isn't on a platform, she
  has a section closed, or she has none left. After 10:00 its reason takes the place of the hooter's
  words, before "Press Enter."
- "Close which way?" takes an arrow, or Esc or n to cancel, and ignores other keys. An arrow with no
  track ends it. Neither that, a refusal nor cancelling costs any time or a closure.
- Trams run as usual during the call. The closure's 30 minutes start when she hangs up, and may run
  past 10:00. A call that ends at 10:00 closes nothing, and doesn't use up a closure.
- The journal names a closed section by its western stop first, and any tram that's still in it. The
  depot's usual report follows.
- A tram that waits for a closure is no fine, even a step from her. Once its own time has come, the
  depot gives the closure as its reason, even if another tram is in the section. Signals don't show
  closures, and printed times don't change.
- A section that's closed until 6:32 is open at 6:32, and a waiting tram has moved by 6:33. If she
  ends the closure by stepping onto a platform, trams may enter in that same minute. Either way the
  journal says so once, before that minute's other lines.
- A "closed" board hangs in place of a "slow" one, but the slow order still applies.
- A rest compares each minute's SHELTER panel with the one before, even if a call covered it. So a
  row that stops being safe and then is safe again ends it. A further shelter, with no row, doesn't.
- A key that's held with Ctrl, Alt or Shift ends a rest too. Ctrl-C, Ctrl-Z and Ctrl-L then quit,
  suspend and redraw as usual. Pasted text isn't a key, and keypad 5 with Num Lock off doesn't stop
  a rest.
- A rest waits while the window is too small, and then goes on. A key that's dropped there doesn't
  end it. q does, and asks its question, since the screen says "Press q to quit." A minute that's
  already due can pass before the game learns that the window has shrunk.
- When a rest ends by itself, even in its first minute, and her next key is an arrow within half a
  second, she doesn't walk. That's any of the four, with track that way or not, and exactly half a
  second counts. The bottom line says "Your rest had just ended. Press again to walk.", except at
  10:00. An arrow with Ctrl, Alt or Shift is another key, and one that a small window drops is none.
