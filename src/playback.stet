// Plays a journey back slowly. Its runs and waits differ in length by a factor of a thousand, so
// each is given the same time on the screen.
import ./tracing { Journey }

pub const tick = 50ms
const ticks_per_stage = 30

// What the reading is doing: a routine of the route is working on it, or that routine has written
// it and it's waiting for the next.
pub data Stage { step: Size, is_waiting: Bool, start: Int, end: Int }

fn stages(journey: Journey) -> List<Stage> {
  var found = List<Stage>()
  for step, run in journey.runs {
    found.push(Stage { step, is_waiting: false, start: run.start, end: run.end })
    if journey.runs.get(step + 1) is some(next) and next.start > run.end {
      found.push(Stage { step, is_waiting: true, start: run.end, end: next.start })
    }
  }

  found
}

pub data Playhead { stage: Stage, moment: Int }

// Where the playback is after that many ticks, or none once the output has been written.
pub fn playhead(journey: Journey, ticks: Size) -> Playhead? {
  stage = try stages(journey).get(ticks / ticks_per_stage)
  moment = stage.start + (stage.end - stage.start) * (ticks % ticks_per_stage) / ticks_per_stage
  Playhead { stage, moment }
}

test "each run and wait takes the same time, and a wait of no length is skipped" {
  journey = Journey {
    runs: [
      tracing.Run { start: 0, end: 60 },
      tracing.Run { start: 60, end: 90 },
      tracing.Run { start: 9_090, end: 9_120 },
    ],
  }

  moments = [0, 15, 30, 60, 75, 90, 119, 120].map(ticks => playhead(journey, ticks)?.moment)
  expect moments
    == [some(0), some(30), some(60), some(90), some(4_590), some(9_090), some(9_119), none]
}
