// The player's pointer on the stage. A drag only changes the answer when it's let go.
import browser
import ./camera { Camera }
import ./game
import ./grip { Grip, joint_at }
import ./rules/geometry { Point }
import ./rules/pose { Joint, Pose }
import ./rules/sight { as_seen }
import ./scene { Scene }

const degrees_per_pixel = 0.5

// Only one pointer is followed at a time. If it has no grip on a limb, it's turning the figures.
var pointer_id: Int? = none
var held: Grip? = none
var hovered: Joint? = none

live phase = game.round.phase
pub live active_joint: Joint? = if @held is some(held) { held.joint } else { @hovered }

// The answer as it would be if the player let go now.
pub live shown_pose: Pose = match @held {
  some(Grip { joint, bend: some(bend), .. }) if @phase == :building =>
    game.round.answer.bent(joint, bend)
  else => game.round.answer
}

task drop_when_the_round_moves_on {
  restart on @phase

  let_go()
}

fn let_go() {
  (@pointer_id, @held, @hovered) = (none, none, none)
  game.stop_turning()
}

// Returns the spot that's pointed at, and the joint that it would take hold of.
fn locate(event: PointerEvent) -> (Point, Joint?) {
  Scene { mannequin, focus, .. } = Scene(game.round, game.movement)
  on_stage = Camera(event.width, event.height, focus).spot_at(event.x, event.y)
  spot = on_stage - as_seen(mannequin.at).xy()
  (spot, joint_at(mannequin.body, spot))
}

// Of the fingers that land before they've all lifted, the browser calls only the first primary.
fn is_extra_finger(event: PointerEvent) -> Bool {
  event.touch and browser.event_of(event.handle)?.as<browser.PointerEvent>()?.is_primary == false
}

// The whole page listens for this, since one finger of a pinch may miss the stage.
pub fn notice_pinch(event: PointerEvent) {
  if is_extra_finger(event) { let_go() }
}

pub fn press(event: PointerEvent) {
  if event.button != 0 or @pointer_id is not none or is_extra_finger(event) { return }
  (spot, found) = locate(event)

  // While she's in view, a press does nothing unless it's on the mannequin.
  if @phase == :studying and found is none { return }
  @pointer_id = event.id
  if @phase == :building and found is some(joint) { @held = Grip { joint, taken_at: spot } }
}

pub fn move(event: PointerEvent) {
  (spot, found) = locate(event)
  if @pointer_id is none {
    @hovered = found
  } else if @pointer_id == event.id {
    if edit @held is some(held) {
      facing = game.round.puzzle.mannequin_facing.turned(game.movement.turn)
      held.pull(game.round.answer, facing, spot)
    } else {
      game.turn(event.dx * degrees_per_pixel)
    }
  }
}

pub fn lift(event: PointerEvent) {
  if @pointer_id != event.id { return }
  if @phase == :studying and locate(event) is (_, some(_)) { game.start_building() }
  if @held is some(held) {
    if held.bend is some(bend) { game.bend(held.joint, bend) } else { game.click(held.joint) }
  }

  let_go()
}

pub fn cancel(event: PointerEvent) {
  if @pointer_id == event.id { let_go() }
}

pub fn leave() { @hovered = none }
