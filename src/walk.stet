// A team's whole walk: its sentences followed in order, as far as they're possible.
import ./city { City }
import ./meaning
import ./walker { Leg, Move, Pose, Refusal, follow }

// There's a leg for each sentence that was followed. `refusal` says why the next one couldn't be.
// Only claims read that directly. Other code asks `Team.stop`, which has the sentence too.
pub data Walk { legs: List<Leg>, refusal: Refusal? }

// Returns where the trace ended, whether or not every sentence was followed.
pub fn Walk.end(self) -> Pose { pose_after(@legs) }

// Returns the walker's pose after these legs, which are the beginning of a walk.
pub fn pose_after(legs: [Leg]) -> Pose {
  if legs.is_empty() { :nowhere } else { legs[legs.size - 1].pose }
}

spec fn has_no_jump(town: City, legs: [Leg]) -> Bool {
  every index, leg in legs {
    meaning.is_on_map(town, leg.pose)
      and meaning.has_no_jump(
        town,
        if index == 0 { :nowhere } else { legs[index - 1].pose },
        leg.steps,
      )
  }
}

pub fn Walk.of(town: City, moves: [Move]) -> Walk {
  // Each leg is what its sentence does from where the one before it ended.
  claim result.legs.size <= moves.size
  claim every index, leg in result.legs {
    follow(town, pose_after(result.legs[..index]), moves[index]) returns followed
      and followed == leg
  }

  // The walk ends early only at a sentence that can't be followed, and then it says why.
  claim (result.refusal is none) == (result.legs.size == moves.size)
  claim if result.legs.size < moves.size {
    follow(town, result.end(), moves[result.legs.size]) fails _
  }

  // Every leg goes along the map's blocks from where the one before it ended.
  claim has_no_jump(town, result.legs)

  var legs = List<Leg>()
  for move in moves {
    leg = follow(town, pose_after(legs), move) catch refusal { return Walk { legs, refusal } }

    legs.push(leg)
  }

  Walk { legs, refusal: none }
}
