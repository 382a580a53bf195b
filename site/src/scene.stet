// All that the canvas shows.
import ./aim { Aim }
import ./grip { Grip }
import ./mending { Mending }
import ./pose { Pose, Tie }

// The gap in a held pair is never narrower than this, so that it doesn't give the answer away.
const least_room = 2

pub data Scene { mending: Mending, held: Aim?, draft: Text, grip: Grip? }

pub fn Scene.pose(self) -> Pose { Pose.at_rest(@mending, @tie()) }

fn Scene.tie(self) -> Tie? {
  pair = try @held
  tie = Tie { left: F64(pair.left), right: F64(pair.right), letters: max(@draft.size, least_room) }
  hand = @grip else return tie
  row = hand.facing(@mending) else return tie
  if hand.half.side == :left { Tie { ..tie, right: row } } else { Tie { ..tie, left: row } }
}
