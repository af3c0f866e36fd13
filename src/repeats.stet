// Finds the pictures that are in a booklet twice.
import ./boundary { Footprint }
import ./grid { Point, Pose }
import ./puzzle { Picture }

// The name of each picture so far that repeats no other, under its footprint in each permitted
// pose.
pub type Originals { allows_flips: Bool, names: Map<Footprint, Text> = Map() }

pub fn Originals.new(allows_flips: Bool) -> Originals { Originals { allows_flips } }

// Returns the name of the earliest picture that a permitted move makes into this one.
pub fn Originals.add(edit self, picture: Picture) -> Text? {
  if @names.get(footprint(picture, Pose {})) is some(name) { return name }
  for pose in grid.poses(@allows_flips) { @names[footprint(picture, pose)] = picture.name }
  none
}

fn footprint(picture: Picture, pose: Pose) -> Footprint {
  boundary.footprint(picture.shape.placed(pose, Point { x: 0, y: 0 }))
}
