// Where the plays that links bring are saved. A browser has no lock on its storage, so each has a
// key to itself, which no other tab's save can replace.
import json
import ./repertoire { Arrival }

pub const key_prefix = "tonights-ending-link/"

// Every tab puts them in the same order.
pub fn arrivals() -> List<Arrival> {
  keys = Storage.keys(:local).filter(key => key.starts_with(key_prefix))
  saved = keys.map(key => Storage.get(:local, key))
  saved.filter_map(text => json.try_decode<Arrival>(try text)).sorted_by(it => it.turn)
}

// Returns false if the browser wouldn't save it.
pub fn keep(arrival: Arrival) -> Bool {
  Storage.set(:local, "{key_prefix}{arrival.id}", json.encode(arrival))
}

pub fn forget(arrival: Arrival) { _ = Storage.set(:local, "{key_prefix}{arrival.id}", none) }
