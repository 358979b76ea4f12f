// A replay as it's sent to players.
import json { Json }
import ./night { Fate, Replay }
import ./plan { spot_of }
import ./snails { Kind }

data StepView { tick: Int, x: Int, y: Int }
data TrackView { kind: Kind, fate: Fate, ended: Int, steps: List<StepView> }

pub data ReplayView is Json { arrivals: Int, snails: List<TrackView> }

pub fn replay_view(replay: Replay) -> ReplayView {
  snails = replay.tracks.map(track => {
    steps = track.steps.map(step => {
      spot = spot_of(step.cell)
      StepView { tick: step.tick, x: spot.x, y: spot.y }
    })

    TrackView { kind: track.kind, fate: track.fate, ended: track.ended, steps }
  })

  ReplayView { arrivals: replay.arrivals(), snails }
}
