// A faster form of `can_touch`, which tests a body against many others at once. That the two agree
// is only tested, in contact.tests and fit.tests.
part of contact

// Sums up any number of bodies, so that one test tells whether any of them can be touched.
// It has a bit for each direction that one of them faces and way that it moves there.
pub type Surfaces { bits: u32 }

pub fn Surfaces.new() -> Surfaces { Surfaces { bits: 0 } }

pub fn Surfaces.add(edit self, body: Body) { @bits |= body.masks().offers }

// Adds those surfaces of the bodies `there` that are turned toward a vehicle `here`, and near it.
pub fn Surfaces.add_near(edit self, here: Reach, there: Reach, theirs: Surfaces) {
  // Most have nothing new to add, and that's the quickest thing to test.
  if (theirs.bits & ~@bits) == 0 or not there.overlaps(here) { return }
  for way in Direction.all {
    if there.looks_at(here, way) { @bits |= theirs.bits & every_approach(way) }
  }
}

pub fn Surfaces.meet(self, body: Body) -> Bool { (@bits & body.masks().accepts) != 0 }

// A body's own bits, and those of the bodies that it can touch.
data Masks { offers: u32 = 0, accepts: u32 = 0 }

fn bit(way: Direction, approach: Approach) -> u32 { u32(1) << (4 * way.eighths + Int(approach)) }

fn every_approach(way: Direction) -> u32 { u32(0b1111) << (4 * way.eighths) }

fn masks_of(body: Body) -> Masks {
  var masks = Masks {}
  for way in Direction.all.filter(it => body.faces(it)) {
    masks.offers |= bit(way, body.approach(way))
    for approach in Approach.all {
      if can_meet(body.approach(way), approach) { masks.accepts |= bit(way.opposite(), approach) }
    }
  }

  masks
}

// A body's masks don't depend on where it is, or on more of its stance than whether it swings. So
// these few poses stand for all the others.
const every_pose: List<Pose> = Direction.all.flat_map(heading => Direction.all.flat_map(travel => {
  [Stance.steady, :swinging].map(stance => Pose { at: compass.centre, heading, travel, stance })
}))

const every_body: List<Body> = every_pose.flat_map(pose => {
  Motion.all.flat_map(motion => Zone.all.map(zone => Body { pose, motion, zone }))
})

// A different number for each of `every_body`, which any other body shares with the one that stands
// for it.
fn Body.mask_index(self) -> Int {
  directions = Int(@pose.heading) * Direction.all.size + Int(@pose.travel)
  pose_index = 2 * directions + (if @pose.stance.swings() { 1 } else { 0 })
  (pose_index * Motion.all.size + Int(@motion)) * Zone.all.size + Int(@zone)
}

const every_mask: List<Masks> = masks_by_index()

fn masks_by_index() -> List<Masks> {
  var masks = List.filled(every_body.size, Masks {})
  for body in every_body { masks[body.mask_index()] = masks_of(body) }
  masks
}

fn Body.masks(self) -> Masks { every_mask[@mask_index()] }
