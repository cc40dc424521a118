// Gives a bar its shape, from its legs along the faces and its rule's hooks.
import ./designs { Hook, Hooks }
import ./fitting { Misfit }
import ./shapes { Bend, Shape }
import ./steel { BarSize }

spec fn hook_leg(hook: Hook?) -> [Int] {
  if hook is some(given) { [given.length] } else { [] }
}

// Bends a bar with these legs along the faces, square corners between them, and its hooks.
pub fn bend_bar(size: BarSize, face_legs: [Int], hooks: Hooks) -> Shape {
  claim if succeeds { result.diameter == size.diameter }
  claim if succeeds {
    result.legs == hook_leg(hooks.start) + face_legs + hook_leg(hooks.end)
  }

  var legs = copy face_legs, bends = List<Bend>()
  for _ in 1..legs.size { bends.push(bend_of(size, 90)) }
  if hooks.start is some(hook) {
    legs.insert(0, hook.length)
    bends.insert(0, bend_of(size, hook.angle))
  }

  if hooks.end is some(hook) {
    legs.push(hook.length)
    bends.push(bend_of(size, hook.angle))
  }

  shape = Shape { diameter: size.diameter, legs, bends }
  for leg, length in shape.legs {
    straight = shape.straight_part(leg)
    if straight.end <= straight.start {
      fail Misfit {
        reason: "a leg of {length} mm is too short for a {size.diameter} mm bar and its bends",
      }
    }
  }

  shape
}

fn bend_of(size: BarSize, angle: Int) -> Bend {
  size.bend(angle) else fail Misfit {
    reason: "diameter {size.diameter} has no allowance for a bend of {angle.abs()}",
  }
}

// The index of the first leg that isn't a hook.
pub fn first_face_leg(hooks: Hooks) -> Size {
  if hooks.start is none { 0 } else { 1 }
}
