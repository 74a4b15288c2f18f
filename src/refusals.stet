// Why a key did nothing, in the words that the bottom line gives.

pub table Refusal   | message: Str {
  shift_over        | "The hooter sounds, and the shift is over."
  no_track          | "There's only fog that way."
  tram_in_the_way   | "There's a tram in the way."
  already_sheltered | "You're already in shelter."
  no_safe_shelter   | "You can't be sure of any shelter. Choose a way, and hope."
  no_telephone      | "The telephones are on the platforms."
  too_late_to_close | "The shift is over."
  already_closed    | "You already have a section closed."
  no_closures_left  | "The depot won't close any more today."
  not_in_shelter    | "You can only rest in shelter."
  rest_just_ended   | "Your rest had just ended. Press again to walk."
  not_on_platform   | "You can only clock off from a platform."
}
