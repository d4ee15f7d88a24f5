// Names a job, in a way that fits in an address or a saved game.
import json { Json }
import ./floors
import ./job { Job }
import ./odd_jobs { Bulk }

pub type Serial = Int where 1 <= it <= last_serial

pub const last_serial = 999_999

pub type Assignment = floor(floors.Number) | odd_job(Bulk, Serial)

pub Assignment is Json

// Reads the parts of an address such as "?floor=3" or "?bulk=heavy&job=120".
pub fn Assignment.read(floor: Str?, bulk: Str?, serial: Str?) -> Assignment? {
  if floor is some(number) { return :floor(try floors.Number.of(try number.to_int())) }
  :odd_job(try Bulk.from_name(try bulk), try Serial.of(try (try serial).to_int()))
}

pub fn Assignment.address(self) -> Href {
  match self {
    :floor(number) => "/?floor={number}"
    :odd_job(bulk, serial) => "/?bulk={bulk.name}&job={serial}"
  }
}

pub fn Assignment.title(self) -> Text {
  match self {
    :floor(number) => "Floor {number}"
    :odd_job(bulk, serial) => "{bulk.title} job {serial}"
  }
}

// This solves the hallway, which can take a second or two.
pub fn Assignment.job(self) -> Job? {
  match self {
    :floor(number) => floors.get(number).job()
    :odd_job(bulk, serial) => odd_jobs.make(bulk, serial)
  }
}
