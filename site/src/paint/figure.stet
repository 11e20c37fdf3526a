// Paints a body as short slices of its bones, from the farthest to the nearest.
import browser
import vectors { vec2, vec3 }
import ../rules/geometry { Point, Vector }
import ../rules/sight { as_seen }
import ../rules/skeleton { Bone, Part, Skeleton }
import ../scene { Figure }
import ./brush { Pen, dot, fill, flatten, gold, ink, trace_capsule }
import ./head

pub type Costume = contortionist | mannequin

table Material | lit: Str  | plain: Str | shaded: Str {
  satin        | "#7df0dc" | "#25bfb1"  | "#128089"
  tights       | "#fffaf0" | "#f0e2d4"  | "#b9a0ac"
  skin         | "#ffd9b8" | "#efb48c"  | "#c27d62"
  gilt         | "#ffe9a8" | "#f2c464"  | "#b9822f"
  beech        | "#f9dfab" | "#dfb273"  | "#a3713c"
  walnut       | "#c58d52" | "#9a6234"  | "#633a1e"
}

table material(costume: Costume, part: Part) -> Material {
  :mannequin     | :neck or :waist                     => :walnut
  :mannequin     | _                                   => :beech
  :contortionist | :neck or :head or :forearm or :hand => :skin
  :contortionist | :thigh or :shin                     => :tights
  :contortionist | :foot                               => :gilt
  :contortionist | _                                   => :satin
}

const slice_length = 5.0
const outline_width = 0.9
const sequin_radius = 1.7

// A slice's outline is painted as if it were this much farther away. Its neighbors then cover it,
// and it only shows where one part of the body passes in front of another.
const outline_setback = 11.0

// `from` and `to` are fractions of the bone's length.
data Slice { bone: Bone, from: F64, to: F64 }

fn Slice.middle(self) -> F64 { (@from + @to) / 2.0 }

type Shape = outline(Slice) | flesh(Slice) | head(Bone) | sequin(Vector) | ball(Bone)
data Layer { depth: F64, shape: Shape }

fn bone_layers(bone: Bone) -> List<Layer> {
  if bone.part == :head {
    return [Layer { depth: as_seen(bone.end()).z + 5.0, shape: :head(bone) }]
  }

  count = (bone.part.reach.length() / slice_length).ceil()
  var layers = List<Layer>()
  for index in 0..count.to_int_clamped() {
    slice = Slice { bone, from: F64(index) / count, to: F64(index + 1) / count }
    depth = as_seen(bone.along(slice.middle())).z
    layers.push(Layer { depth: depth - outline_setback, shape: :outline(slice) })
    layers.push(Layer { depth: depth + bone.radius(slice.middle()) / 2.0, shape: :flesh(slice) })
  }

  layers
}

// A row of studs down the front tells it from the back.
fn sequin_layer(bone: Bone) -> Layer? {
  front = bone.turn.rotate(vec3(0.0, 0.0, 1.0))
  if bone.part is not :belly | :waist | :ribs | :chest or as_seen(front).z < 0.0 { return none }
  spot = bone.along(0.5) + front * bone.radius(0.5)
  Layer { depth: as_seen(spot).z + 8.0, shape: :sequin(spot) }
}

// The mannequin's limbs turn on wooden balls.
fn ball_layer(bone: Bone) -> Layer? {
  if bone.part is not :upper_arm | :forearm | :thigh | :shin { return none }
  Layer { depth: as_seen(bone.start).z + bone.part.start_radius / 2.0 + 3.0, shape: :ball(bone) }
}

fn layers_in_order(body: Skeleton, costume: Costume) -> List<Layer> {
  var layers = body.bones.flat_map(bone_layers) + body.bones.filter_map(sequin_layer)
  if costume == :mannequin { layers += body.bones.filter_map(ball_layer) }
  layers.sort_by(layer => layer.depth)
  layers
}

pub fn paint(pen: Pen, figure: Figure, costume: Costume) {
  Figure { body, at } = figure
  pen.save()
  pen.translate(flatten(at).x, flatten(at).y)
  for layer in layers_in_order(body, costume) {
    match layer.shape {
      :outline(slice) => {
        trace_slice(pen, slice, margin: outline_width)
        fill(pen, ink)
      }
      :flesh(slice) => paint_flesh(pen, slice, material(costume, slice.bone.part))
      :ball(bone) => paint_flesh(pen, Slice { bone, from: 0.0, to: 0.0 }, :walnut)
      :head(bone) => head.paint(pen, bone, costume)
      :sequin(spot) =>
        dot(pen, flatten(spot), sequin_radius, if costume == :mannequin { ink } else { gold })
    }
  }

  pen.restore()
}

fn trace_slice(pen: Pen, slice: Slice, margin: F64 = 0.0) {
  Slice { bone, from, to } = slice
  (start, end) = (flatten(bone.along(from)), flatten(bone.along(to)))
  trace_capsule(pen, start, bone.radius(from) + margin, end, bone.radius(to) + margin)
}

// The direction across a bone that leads toward the light.
fn lit_side(bone: Bone) -> Point {
  light = vec2(-0.6, -0.8)
  across = (flatten(bone.end()) - flatten(bone.start)).perpendicular().normalize() else light
  if across.dot(light) < 0.0 { across * -1.0 } else { across }
}

fn paint_flesh(pen: Pen, slice: Slice, surface: Material) {
  middle = slice.middle()
  center = flatten(slice.bone.along(middle))
  edge = lit_side(slice.bone) * (slice.bone.radius(middle) * 1.2)
  (lit, shaded) = (center + edge, center - edge)

  shading = pen.create_linear_gradient(lit.x, lit.y, shaded.x, shaded.y)
  shading.add_color_stop(0, surface.lit)
  shading.add_color_stop(0.35, surface.plain)
  shading.add_color_stop(0.6, surface.plain)
  shading.add_color_stop(1, surface.shaded)
  trace_slice(pen, slice)
  pen.fill_style = shading
  pen.fill()
}
