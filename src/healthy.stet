// The healthy rides that a batch's faulty ones start from and are judged against, one in each lane.
//
// Frame n is the state after n cycles, so a cycle's readings and outputs are in the frame after it.
import ./lane_interpreter { Rides }
import ./lanes { Lane, Row }
import ./trial { Build }

pub type Healthy = drawn(read Rides)

// How long a lane's ride lasts.
pub inline fn Healthy.cycles(self, _lane: Lane) -> Int {
  match self {
    :drawn(rides) => rides.cycles
  }
}

pub inline fn Healthy.value(self, frame: Int, variable: Size, lane: Lane) -> i32 {
  match self {
    :drawn(rides) => rides.values(frame, variable)[lane]
  }
}

pub inline fn Healthy.steps(self, frame: Int, build: Build, lane: Lane) -> i32 {
  match self {
    :drawn(rides) => rides.steps(frame, build)[lane]
  }
}

// Returns the steps of each lane's whole ride.
pub fn Healthy.all_steps(self, build: Build) -> Row {
  match self {
    :drawn(rides) => rides.steps(rides.cycles, build)
  }
}

// Returns a variable's value in each lane's own frame.
pub fn Healthy.values_in(self, frames: Row, variable: Size) -> Row {
  match self {
    :drawn(rides) => rides.values_in(frames, variable)
  }
}

pub fn Healthy.steps_in(self, frames: Row, build: Build) -> Row {
  match self {
    :drawn(rides) => rides.steps_in(frames, build)
  }
}

// Returns the cycle in which each lane's build takes the given step.
pub fn Healthy.cycles_at(self, build: Build, steps: Row) -> Row {
  match self {
    :drawn(rides) => rides.cycles_at(build, steps)
  }
}
