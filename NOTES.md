# Notes

## Open questions
- **What does "the earliest possible arrival" allow for?** It's worked out from what the inspector
  knows, and never from where the trams really are. It allows for the timetable, slow orders and
  delays that the depot has told her of, but not for one tram having to wait for another. So an
  alcove without a mark may still be in reach, and the player is free to chance it.
- **Is beating the tram to the alcove enough?** No: a tram that's already past the alcove could meet
  her on the way. She has to beat it to every step of the way as well, and a tie isn't safe.

## Rules that must always hold
1. No tram leaves a stop before the time in the timetable.
2. No tram enters a section that another is in.
3. A signal or the depot never tells me anything false about the trams.
4. An alcove is marked safe only if my steps beat the earliest that a tram could come. If I go
   straight there, I never stop a tram.
5. A tram never runs me down. It stops, and that costs me pay.
6. A stone that rang true is never loose, and a loose one that I miss slows tomorrow's trams.
