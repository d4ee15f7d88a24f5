// Which job the page is on. That's kept in the address, so Back works and a job can be shared.
import router
import ./saved
import ../rules/assignment { Assignment, Serial, last_serial }
import ../rules/floors
import ../rules/odd_jobs { Bulk }

// An address that names no job goes back to the one that was open last time.
var last_visit: Assignment = saved.book.latest_job() else :floor(1)

live named = Assignment.read(router.query("floor"), router.query("bulk"), router.query("job"))

pub live current = @named else @last_visit

// A job has to be in the address even when it was resumed, or Back, a reload or a friend could get
// another.
task show_address {
  restart on @named

  if @named is none { router.replace(@current.address()) }
}

pub live next_floor: floors.Number? = if @current is :floor(number) {
  floors.Number.of(number + 1)
} else {
  none
}

pub fn take_odd_job(bulk: Bulk) {
  router.push(Assignment.odd_job(bulk, Serial(1 + Random.below(last_serial))).address())
}
