// Records swimmers frame by frame, and draws them as an SVG that plays by itself.
//
// It's built as Text, since an Html can't have data in an animation's values. Only the demo's own
// numbers and colors go into it.

import flock { Vector }

pub data Rock { center: Vector, radius: F64 }
pub data Pose { position: Vector, color: Text }
pub type Film { tracks: List<Track> }

data Track { size: F64, poses: List<Pose> = [] }

pub fn Film.new(sizes: [F64]) -> Film { Film { tracks: sizes.map(size => Track { size }) } }

pub fn Film.add_frame(edit self, poses: [Pose]) {
  require poses.size == @tracks.size

  for i, pose in poses { @tracks[i].poses.push(pose) }
}

pub fn Film.svg(self, width: F64, height: F64, rocks: [Rock], length: Duration) -> Text {
  stones = rocks.map(rock => rock.svg()).join("\n")
  swimmers = @tracks.map(track => track.svg(length.float_seconds())).join("\n")
  """
    <svg xmlns="http://www.w3.org/2000/svg" viewBox="0 0 {width} {height}">
    <rect width="{width}" height="{height}" fill="#0b2a3f"/>{stones}{swimmers}</svg>
    """
}

fn Rock.svg(self) -> Text {
  "<circle cx='{@center.x}' cy='{@center.y}' r='{@radius}' fill='#27495c' stroke='#3b6378' stroke-width='3'/>"
}

fn Track.svg(self, seconds: F64) -> Text {
  points =
    @poses.map(pose => "{pose.position.x.to_fixed(1)},{pose.position.y.to_fixed(1)}").join(";")
  colors = @poses.map(pose => pose.color).join(";")
  """
    <g><path transform="scale({@size})" d="M6 0Q1-4-4 0L-7-2.5V2.5L-4 0Q1 4 6 0Z"/>
    <animateMotion values="{points}" dur="{seconds}s" calcMode="linear" rotate="auto" repeatCount="indefinite"/>
    <animate attributeName="fill" values="{colors}" dur="{seconds}s" repeatCount="indefinite"/></g>
    """
}
