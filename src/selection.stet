// Which rides a command works on, and which seeds take them.
import ./ride_log { Log, RecordedRide, RideCount, is_turn_of, turn_of }
import ./seeds { Seed, Seeds, max_seed }

pub type Selection =
  | drawn                          // There's no log, so each seed draws a ride of its own.
  | whole_log(Log)                 // Seeds take the log's rides in turn.
  | one_ride(Log, position: Size)  // They still do, but only those that take this ride are tried.

pub data UnknownRide { name: Text }

// Fails if `only` isn't the name of one of the log's rides.
pub fn Selection.of(take log: Log, only: Text?) -> Selection {
  claim fails == (only is some(name) and every ride in (old log).rides { ride.name != name })
  claim if succeeds { result.is_for(only) }

  some(name) = only else return :whole_log(log)
  position = log.rides.find_where(ride => ride.name == name) else fail UnknownRide { name }
  :one_ride(log, position)
}

// It keeps to the ride of this name. If there's no name, it leaves no ride out.
pub spec fn Selection.is_for(self, only: Text?) -> Bool {
  if self is :one_ride(log, position) {
    log.rides.get(position) is some(ride) and only == ride.name
  } else {
    only is none
  }
}

pub fn Selection.log(self) -> read Log? {
  // The claims about a trial's ride use this too, so it mustn't lose a log.
  claim (result is none) == (self is :drawn)

  match self {
    :drawn => none
    :whole_log(log) | :one_ride(log, _) => log
  }
}

// Returns how many rides the log has, selected or not.
pub fn Selection.log_size(self) -> RideCount? {
  log = try @log()
  log.rides.size
}

// Returns those of the log's rides that are selected, or none if there's no log.
pub fn Selection.recorded_rides(self) -> [RecordedRide]? {
  match self {
    :drawn => none
    :whole_log(log) => log.rides[..]
    :one_ride(log, position) => log.rides[position..position + 1]
  }
}

pub fn Selection.leaves_out(self, position: Size) -> Bool {
  self is :one_ride(_, chosen) and position != chosen
}

// Whether this seed's ride is selected.
pub spec fn Selection.has_seed(self, seed: Int) -> Bool {
  if self is :one_ride(log, position) { is_turn_of(seed, position, log.rides.size) } else { true }
}

// Whether all of these seeds' rides are.
pub fn Selection.has_seeds(self, seeds: Seeds) -> Bool {
  :one_ride(log, position) = self else return true
  turn_of(seeds.first, log.rides.size) == position and seeds.step == log.rides.size
}

// Returns the first seed from `start` on whose ride is selected, or the last such seed if there's
// none. A message that names this seed can then be replayed without `--only`.
pub fn Selection.seed_to_run(self, start: Seed) -> Seed {
  claim @has_seed(result) and (self is :one_ride(_, _) or result == start)

  :one_ride(log, position) = self else return start
  next = next_seed_on(log, position, start)
  if next <= max_seed { next } else { next - log.rides.size }
}

// Fewer seeds than were asked for are left for the ride of this name.
pub data TooFewSeeds { ride: Text }

// Returns the first `count` seeds from `start` on whose rides are selected. Each keeps the ride
// that it has without `--only`, so it replays as it was counted.
pub fn Selection.seeds_to_try(self, start: Seed, count: Size) -> Seeds {
  claim if succeeds {
    result.count == count and @has_seeds(result) and @has_seed(result.first)
  }

  // No seed on the way is passed over, unless it takes another ride.
  claim if succeeds {
    result.step == (if self is :one_ride(log, _) { log.rides.size } else { 1 })
      and start <= result.first < start + result.step
  }

  :one_ride(log, position) = self else return Seeds { first: start, count }
  (first, step) = (next_seed_on(log, position, start), log.rides.size)
  if first > max_seed or count - 1 > (max_seed - first) / step {
    fail TooFewSeeds { ride: log.rides[position].name }
  }

  Seeds { first, count, step }
}

// The result may be past `max_seed`.
fn next_seed_on(log: Log, position: Size, start: Seed) -> Int {
  require position < log.rides.size
  claim start <= result < start + log.rides.size and is_turn_of(result, position, log.rides.size)

  start + (position - turn_of(start, log.rides.size)).floor_mod(log.rides.size)
}
