// Paints a burst of confetti. Each scrap's flight follows from the time alone.
import browser
import random
import ../fitting { confetti_aloft }
import ./brush { Pen, cream, gold }

const colors: List<Text> = [gold, cream, "#25bfb1", "#ff6b81", "#8ec5ff"]

pub fn paint(pen: Pen, seconds: F64) {
  if not (0.0 < seconds < confetti_aloft) { return }

  var rng = random.new(1)
  spread = 1.0 - (-3.0 * seconds).exp()
  for scrap in 0..140 {
    (aim, lift, spin) = (rng.float() - 0.5, rng.float(), 3.0 + 6.0 * rng.float())
    x = 420.0 * aim * spread + 4.0 * (spin * seconds).sin()
    y = -110.0 - 190.0 * lift * spread + (25.0 + 4.0 * spin) * seconds

    pen.save()
    pen.global_alpha = min(confetti_aloft - seconds, 1.0)
    pen.translate(x, y)
    pen.rotate(spin * seconds)
    pen.fill_style = colors[scrap % colors.size]
    pen.fill_rect(-2, 0, 4, 2.5 * (1.7 * spin * seconds).cos())
    pen.restore()
  }
}
