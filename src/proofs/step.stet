// A step's conclusions hold in every answer that agrees with its page and its premises.
part of step

pub proof fn conclusions_follow(step: Step, returned: Book, guess: Answer) {
  require layout.is_sound(returned), step.is_shown_by(returned), step.allows(guess, returned)
  claim every mark in step.conclusions(returned.bookmarks) {
    if mark.square.takes_mark() { mark.agrees_with(guess) }
  }

  if step is :only_owner_left(owner, place) {
    true_owner = guess.stops.reader_at(place)
    prove if true_owner != owner { step.premises().has(owns(true_owner, place, false)) }
  }
}
