import browser
import vectors { vec3 }
import ./camera { Camera, stand_offset }
import ./paint/figure
import ./rules/pose { Pose }
import ./rules/puzzle { Puzzle }
import ./rules/skeleton { Skeleton }

fn paint(canvas: HTMLCanvasElement) {
  pen = canvas.get_context("2d") else return
  lens = Camera(1200.0, 700.0, 0.0)
  dealt = Puzzle.deal(:prague, 1)
  pen.set_transform(lens.scale, 0, 0, lens.scale, lens.origin.x, lens.origin.y)
  her = Skeleton.posed(dealt.target, dealt.facing)
  mannequin = Skeleton.posed(Pose.straight(), dealt.mannequin_facing)
  figure.paint(pen, her, vec3(-stand_offset, 95.0, 0.0), :contortionist)
  figure.paint(pen, mannequin, vec3(stand_offset, 95.0, 0.0), :mannequin)
}

view Page() {
  <canvas
    width="1200"
    height="700"
    role="img"
    aria-label="The stage"
    on.mount={paint(element)}
  ></canvas>
}
