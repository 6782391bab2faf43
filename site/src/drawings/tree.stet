// One tree, standing at the origin. The units are meters, and up is negative.
import math { pi }
import ../rules/growth { Crown }
import ../rules/meters { to_float }
import ../rules/species { Species }
import ./looks

// A crown as it appears: an ellipse whose center is `height` above the foot of the trunk.
pub data Outline { height: F64, across: F64, upright: F64 }

// `tilt` is the angle in radians at which the eye looks down on the tree.
pub fn Outline.new(crown: Crown, tilt: F64) -> Outline {
  radius = to_float(crown.width) / 2.0
  half_depth = to_float(crown.top - crown.base) / 2.0
  Outline {
    height: (to_float(crown.base) + half_depth) * tilt.cos(),
    across: radius,
    upright: (radius * tilt.sin()).hypot(half_depth * tilt.cos()),
  }
}

pub fn Outline.top(self) -> F64 { @height + @upright }

pub view Tree(species: Species, outline: Outline) {
  <g class="tree" style.color={looks.leaf_color(species)}>
    <path class="wood" d={trunk(outline, looks.is_palm(species))}/>
    <g transform="translate(0 {-outline.height})">
      if looks.is_palm(species) {
        <path class="deep" d={fronds(outline, 17, 1.0)}/>
        <path class="middle" d={fronds(outline, 12, 0.88)}/>
        <path class="sunlit" d={fronds(outline, 7, 0.6)}/>
      } else {
        <Leaves species={species} outline={outline}/>
      }
    </g>
  </g>
}

view Leaves(species: Species, outline: Outline) {
  live size = min(outline.across, outline.upright)

  <ellipse class="deep" rx={outline.across * 0.85} ry={outline.upright * 0.85}/>
  <path class="deep" d={tufts(outline, 80, 1.0, 0.0, @size * 0.25)}/>
  <path class="middle" d={tufts(outline, 56, 0.88, 0.12, @size * 0.23)}/>
  <path class="sunlit" d={tufts(outline, 24, 0.68, 0.28, @size * 0.13)}/>
  if looks.flower_color(species) is some(color) {
    <path style.fill={color} d={tufts(outline, 47, 0.9, 0.05, @size * 0.045)}/>
  }
}

fn point(x: F64, y: F64) -> Text { "{x.to_fixed(2)} {y.to_fixed(2)}" }

fn trunk(outline: Outline, is_bare: Bool) -> Text {
  girth = 0.04 + outline.across * 0.035 + outline.height * 0.008
  (fork, top) = (-(outline.height - outline.upright) * 0.7, -outline.height)
  var path = "M {point(-girth * 1.4, 0.0)} L {point(-girth * 0.6, top)} H {girth * 0.6} L {point(girth * 1.4, 0.0)} Z"
  if is_bare { return path }

  for tip in [-outline.across * 0.5, outline.across * 0.45] {
    path.add(" M {point(-girth, fork)} L {point(tip, top)} L {point(girth, fork)} Z")
  }

  path
}

// Scatters circles as a sunflower does its seeds, which looks natural and is the same every time.
// They fill `spread` of the outline, and are raised by `lift` of its height.
fn tufts(outline: Outline, count: Int, spread: F64, lift: F64, size: F64) -> Text {
  golden_angle = pi * (3.0 - (5.0).sqrt())
  var path = ""
  for i in 0..count {
    (angle, distance) = (F64(i + count) * golden_angle, (F64(i + 1) / F64(count)).sqrt())
    radius = size * (0.85 + 0.075 * F64(i * 7 % 5))
    x = (outline.across * spread - size * 0.8) * distance * angle.cos()
    y = (outline.upright * spread - size * 0.8) * distance * angle.sin() - outline.upright * lift
    arc = "a {point(radius, radius)} 0 1 0"
    path.add(
      "M {point(x - radius, y)} {arc} {point(2.0 * radius, 0.0)} {arc} {point(-2.0 * radius, 0.0)}"
    )
  }

  path
}

// Each frond arches out from the middle of the crown, and droops at its tip.
fn fronds(outline: Outline, count: Int, spread: F64) -> Text {
  var path = ""
  for i in 0..count {
    angle = 2.0 * pi * (F64(i) + 0.5) / F64(count) + pi / 2.0
    (x, y) = (outline.across * spread * angle.cos(), outline.upright * spread * angle.sin())
    arch = y * 0.6 - x.abs() * 0.35
    (dx, dy) = (y * 0.16, -x * 0.16)
    path.add(
      "M 0 0 Q {point(x * 0.6 + dx, arch + dy)} {point(x, y)} Q {point(x * 0.6 - dx, arch - dy)} 0 0"
    )
  }

  path
}

// A small picture of a mature tree. It fills its box, so it shows the shape and not the size.
pub view Portrait(species: Species) {
  live outline = Outline(growth.crown_at(species, growth.max_age), 0.0)
  live side = max(@outline.top(), 2.0 * @outline.across) * 1.06

  <svg class="portrait" viewBox="{-@side / 2.0} {-@side} {@side} {@side}" aria-hidden="true">
    <Tree species={species} outline={@outline}/>
  </svg>
}
