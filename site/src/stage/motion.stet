// Eases the words toward where they belong, and the membrane after them.
import ../game
import ../hand
import ../rules/ledger
import ./camera { Camera, Pose }
import ./layout
import ./skin { Skin }

pub live lens =
  hand.drag?.lens else Camera(game.current.coil.cells, layout.area_for(game.current.ending))

live goals = layout.poses(game.current, @lens)

pub var poses: List<Pose> = @goals
pub var skins: List<Skin> = skins_around(@goals)
pub var seconds = 0.0

fn skins_around(words: [Pose]) -> List<Skin> {
  if game.current.coil.cells.is_empty() { return [Skin.around([layout.newborn_amoeba])] }
  if game.current.ending == :let_go { return [Skin.around([layout.emptied_amoeba])] }
  ledger.bodies(game.current).map(body => Skin.around(words[body.first..body.end()]))
}

task animate {
  var last_frame = await Window.next_frame()
  loop {
    now = await Window.next_frame()
    elapsed = (now - last_frame) / 1000.0
    last_frame = now
    if Window.matches_media("(prefers-reduced-motion: reduce)") {
      ease(1.0)
    } else {
      @seconds += elapsed
      ease(1.0 - (-5.5 * elapsed).exp())
    }
  }
}

// Moves each word this share of its remaining way. The skin is quicker, so it reaches up to meet a
// word that's coming down from the sign.
fn ease(share: F64) {
  if @poses != @goals {
    @poses = List.filled_by(@goals.size, word => approach(@poses[word], @goals[word], share))
  }

  var wanted = skins_around(@poses)
  for i in 0..min(wanted.size, @skins.size) {
    wanted[i] = @skins[i].toward(wanted[i], min(share * 3.0, 1.0))
  }

  @skins = wanted
}

// A word stops dead once it's close, so that a coil at rest isn't redrawn.
fn approach(pose: Pose, goal: Pose, share: F64) -> Pose {
  is_close = pose.distance(goal) < 0.2 and (pose.size - goal.size).abs() < 0.002
  if is_close { goal } else { pose + (goal - pose) * share }
}
