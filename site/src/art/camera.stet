import ../rules/facts { Fact }
import ./marks { Pose }

pub const stage_width = 1600
pub const stage_height = 900

const closest_width = 440
const margin = 45

// The part of the stage that a picture shows. It always has the stage's own shape.
pub data Camera { left: Int = 0, top: Int = 0, width: Int = stage_width }

pub fn Camera.height(self) -> Int { @width * stage_height / stage_width }

pub fn Camera.zoom(self) -> F64 { F64(stage_width) / F64(@width) }

// Moves in as close as it can to the poses, without showing anything beyond the stage.
pub fn framing(poses: [Pose]) -> Camera {
  left = poses.map(pose => pose.left()).min() else return Camera {}
  right = poses.map(pose => pose.right()).max() else return Camera {}
  top = poses.map(pose => pose.top()).min() else return Camera {}
  bottom = poses.map(pose => pose.y).max() else return Camera {}

  width_for_height = (bottom - top + 2 * margin) * stage_width / stage_height
  width = max(right - left + 2 * margin, width_for_height).clamp(closest_width, stage_width)
  height = Camera { width }.height()
  Camera {
    left: ((left + right - width) / 2).clamp(0, stage_width - width),
    top: ((top + bottom - height) / 2).clamp(0, stage_height - height),
    width,
  }
}

test "the camera sees whatever it's pointed at, and stays on the stage" (facts: List<Fact>) {
  poses = facts.map(marks.mark)
  camera = framing(poses)
  expect 0 <= camera.left <= stage_width - camera.width
  expect 0 <= camera.top <= stage_height - camera.height()
  for pose in poses {
    expect camera.left <= pose.left() and pose.right() <= camera.left + camera.width
    expect camera.top <= pose.top() and pose.y <= camera.top + camera.height()
  }
}
