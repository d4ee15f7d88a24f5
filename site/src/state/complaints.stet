// What a mover last objected to, and the square that flashes for it.
import ../rules/grid { Square }
import ./remarks { Remark }

// Its number lets the same bump be shown twice in a row.
pub data Bump { number: Int, square: Square }

pub var latest: Remark? = none
pub var bump: Bump? = none

pub fn say(remark: Remark, bump_at: Square? = none) {
  @latest = remark
  if bump_at is some(square) { @bump = Bump { number: (@bump?.number else 0) + 1, square } }
}

pub fn forget() {
  @latest = none
  @bump = none
}
