// Where the digger is and how its arm is bent. A Pose can't hold a setting that's out of range.
import json { Json }

// A joint moves a quarter of a degree at a time, and the tracks move a centimeter.
pub const notches_per_degree = 4

// A joint's angle is measured from the part before it, and a greater one lifts its far end.
pub table Lever | label: Str | least: Int                | most: Int {
  drive         | "Drive"    | -460                      | 590
  boom          | "Boom"     | -10 * notches_per_degree  | 60 * notches_per_degree
  stick         | "Stick"    | -150 * notches_per_degree | -50 * notches_per_degree
  bucket        | "Bucket"   | -120 * notches_per_degree | 10 * notches_per_degree
}

pub fn Lever.allows(self, setting: Int) -> Bool { @least <= setting <= @most }

// What one press of a button or an arrow key moves: five centimeters, or one degree.
pub table Lever.slider_step(self) -> Int {
  :drive => 5
  else   => notches_per_degree
}

// Forward is toward the truck.
pub type Facing = forward | backward

pub data Pose { drive: Int, boom: Int, stick: Int, bucket: Int, facing: Facing = :forward }
  where Lever.drive.allows(drive)
    and Lever.boom.allows(boom)
    and Lever.stick.allows(stick)
    and Lever.bucket.allows(bucket)

pub Pose is Json

pub const parked = Pose {
  drive: Lever.drive.least,
  boom: 45 * notches_per_degree,
  stick: -90 * notches_per_degree,
  bucket: -65 * notches_per_degree,
}

pub fn Pose.setting(self, lever: Lever) -> Int {
  match lever {
    :drive => @drive
    :boom => @boom
    :stick => @stick
    :bucket => @bucket
  }
}

// The pose with one lever at another setting, or none if that's past the lever's limit.
pub fn Pose.moved(self, lever: Lever, setting: Int) -> Pose? {
  claim (result is not none) == lever.allows(setting)
  claim if result is some(pose) {
    pose.facing == @facing and every other: Lever {
      pose.setting(other) == if other == lever { setting } else { @setting(other) }
    }
  }

  if not lever.allows(setting) { return none }
  match lever {
    :drive => Pose { ..self, drive: setting }
    :boom => Pose { ..self, boom: setting }
    :stick => Pose { ..self, stick: setting }
    :bucket => Pose { ..self, bucket: setting }
  }
}

pub fn Pose.turned(self) -> Pose {
  claim result.facing != @facing and every lever: Lever { result.setting(lever) == @setting(lever) }

  Pose { ..self, facing: if @facing == :forward { :backward } else { :forward } }
}

// The middle of the tracks, in millimeters.
pub fn Pose.x(self) -> Int { @drive * 10 }

pub fn Pose.degrees(self, joint: Lever) -> F64 { F64(@setting(joint)) / F64(notches_per_degree) }
