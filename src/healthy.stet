// The healthy rides that a batch's faulty ones start from and are judged against, one in each lane.
//
// Frame n is the state after n cycles, so a cycle's readings and outputs are in the frame after it.
import ./lane_interpreter { DrawnRides }
import ./lanes { Lane, Row }
import ./trace { Trace }
import ./trial { Build }

pub type Healthy = drawn(read DrawnRides) | recorded([read Trace])

// How long a lane's ride lasts.
pub inline fn Healthy.cycles(self, lane: Lane) -> Int {
  match self {
    :drawn(rides) => rides.cycles
    :recorded(traces) => traces[lane].cycles
  }
}

pub inline fn Healthy.value(self, frame: Int, variable: Size, lane: Lane) -> i32 {
  match self {
    :drawn(rides) => rides.values(frame, variable)[lane]
    :recorded(traces) => traces[lane].value(frame, variable)
  }
}

pub inline fn Healthy.steps(self, frame: Int, build: Build, lane: Lane) -> i32 {
  match self {
    :drawn(rides) => rides.steps(frame, build)[lane]
    :recorded(traces) => traces[lane].steps(frame, build)
  }
}

// Returns the steps of each lane's whole ride.
pub fn Healthy.all_steps(self, build: Build) -> Row {
  match self {
    :drawn(rides) => rides.steps(rides.cycles, build)
    :recorded(traces) => row_of(lane => traces[lane].steps(traces[lane].cycles, build))
  }
}

// Returns a variable's value in each lane's own frame.
pub fn Healthy.values_in(self, frames: Row, variable: Size) -> Row {
  match self {
    :drawn(rides) => rides.values_in(frames, variable)
    :recorded(traces) => row_of(lane => traces[lane].value(frames[lane], variable))
  }
}

pub fn Healthy.steps_in(self, frames: Row, build: Build) -> Row {
  match self {
    :drawn(rides) => rides.steps_in(frames, build)
    :recorded(traces) => row_of(lane => traces[lane].steps(frames[lane], build))
  }
}

// Returns the cycle in which each lane's build takes the given step.
pub fn Healthy.cycles_at(self, build: Build, steps: Row) -> Row {
  match self {
    :drawn(rides) => rides.cycles_at(build, steps)
    :recorded(traces) => row_of(lane => i32(traces[lane].cycle_at(build, steps[lane])))
  }
}

fn row_of(value: fn(Lane) -> i32) -> Row {
  var row = [i32(0); lanes.count]
  for lane in 0..lanes.count { row[lane] = value(lane) }
  row
}
