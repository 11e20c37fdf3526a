// Paints a whole scene, from the back of the stage to the front.
import browser
import ../camera { Camera }
import ../scene { Scene }
import ./brush { Pen }
import ./confetti
import ./curtain
import ./figure
import ./handles
import ./marks
import ./theater
import ./trunk

pub fn paint(pen: Pen, scene: Scene, width: F64, height: F64) {
  Camera { origin, scale } = Camera(width, height, scene.focus)
  pen.transform(scale, 0, 0, scale, origin.x, origin.y)
  pen.line_join = :round
  pen.line_cap = :round

  theater.paint(pen, [scene.trunk.spot, scene.stand.spot])
  if scene.has_mirror { theater.paint_mirror(pen) }
  theater.paint_stand(pen, scene.stand)
  trunk.paint_inside(pen, scene.trunk)
  figure.paint(pen, scene.mannequin, :mannequin)
  figure.paint(pen, scene.her, :contortionist)
  trunk.paint_outside(pen, scene.trunk)
  if not scene.has_mirror { marks.paint_ghosts(pen, scene.mannequin, scene.corrections) }
  marks.paint_rings(pen, scene.her, scene.corrections)
  marks.paint_rings(pen, scene.mannequin, scene.corrections)
  marks.paint_tags(pen, scene.tags)
  if scene.hint is some(:wrong_joint(joint, kind, _)) {
    for ringed in [scene.her, scene.mannequin] { marks.paint_ring(pen, ringed, joint, kind) }
  }

  curtain.paint(pen, scene.curtain)
  theater.paint_bulbs(pen)
  if scene.handles is some(shown) { handles.paint(pen, scene.mannequin, shown) }
  confetti.paint(pen, scene.confetti_seconds)
}
