// The course, as the places where a runner should cross a mat.

pub module

import ./pace { Meters }

// A mat that's passed more than once, on a lap or an out-and-back, has a checkpoint for each time.
pub data Checkpoint { name: Text, mat: Text, meters: Meters }

// The first checkpoint is the start and the last is the finish. Other types refer to a checkpoint
// by its position here.
pub type Course = List<Checkpoint>
  where it.size >= 2, "must have a start and a finish",
    it[0].meters == 0, "must start at 0 meters",
    every i in 1..it.size { it[i - 1].meters < it[i].meters }, "must be in order of distance"

pub fn meters_between(course: Course, from: Size, to: Size) -> Meters {
  require from < to < course.size
  claim result > 0

  course[to].meters - course[from].meters
}

// Whether the course passes the finish mat on the way, between the start and the finish.
pub fn has_laps(course: Course) -> Bool {
  finish = course.size - 1
  course[1..finish].any(checkpoint => checkpoint.mat == course[finish].mat)
}

// Whether this checkpoint begins a lap that has no mat but the finish's. Without a reading here,
// only pace says how many laps were run.
pub fn counts_lap(course: Course, checkpoint: Size) -> Bool {
  finish = course.size - 1
  checkpoint < finish
    and course[checkpoint].mat == course[finish].mat
    and course[checkpoint + 1].mat == course[finish].mat
}
