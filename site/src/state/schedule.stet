// Which job the page is on. That's kept in the address, so Back works and a job can be shared.
import router
import ../rules/assignment { Assignment, Serial, last_serial }
import ../rules/floors
import ../rules/odd_jobs { Bulk }

pub live current =
  Assignment.read(router.query("floor"), router.query("bulk"), router.query("job")) else :floor(1)

pub live next_floor: floors.Number? = if @current is :floor(number) {
  floors.Number.of(number + 1)
} else {
  none
}

pub fn take_odd_job(bulk: Bulk) {
  router.push(Assignment.odd_job(bulk, Serial(1 + Random.below(last_serial))).address())
}
