// The letter that the keyboard changes, or swings the word around. While the yardstick is out, it's
// the square at that place.
pub var picked: Int? = none

pub fn pick_or_let_go(at: Int) {
  @picked = if @picked == at { none } else { at }
}

pub fn let_go() { @picked = none }
