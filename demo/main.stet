// Two sharks patrol a reef full of sardines. This writes half a minute of that to reef.svg, which
// plays in a browser. Each school has its own color, and a sardine turns white while it flees.

import flock { Agent, Behavior, Obstacle, Scene, View, vector }
import io
import random
import ./film { Film, Pose, Rock }

type Kind = sardine | shark

const width = 960.0
const height = 600.0

const rocks = [
  Rock { center: vector(300.0, 220.0), radius: 55.0 },
  Rock { center: vector(640.0, 390.0), radius: 70.0 },
  Rock { center: vector(720.0, 160.0), radius: 28.0 },
]

const school_colors: List<Text> = ["#6fe3d0", "#ffd166", "#8fb8ff", "#f59bd0", "#a8e670", "#c7a2ff"]

fn reef() -> Scene<Kind> {
  tank = Behavior<Kind>.stay_within(vector(20.0, 20.0), vector(width - 20.0, height - 20.0))
  lap = [vector(120.0, 110.0), vector(850.0, 80.0), vector(840.0, 520.0), vector(130.0, 490.0)]
  sardine: List<Behavior<Kind>> = [
    Behavior.avoid_obstacles(clearance: 8.0),
    tank,
    Behavior.flee([Kind.shark], distance: 90.0),
    Behavior.separate(distance: 16.0),
    Behavior.align(),
    Behavior.cohere(),
    Behavior.cruise(pace: 0.7),
  ]

  shark: List<Behavior<Kind>> = [
    Behavior.avoid_obstacles(clearance: 18.0),
    tank,
    Behavior.separate(distance: 90.0, from: [Kind.shark]),
    Behavior.chase([Kind.sardine], weight: 4.0),
    Behavior.follow_path(lap, width: 80.0, is_loop: true),
  ]

  Scene {
    rankings: Map.of_pairs([(Kind.sardine, sardine), (:shark, shark)]),
    obstacles: rocks.map(rock => Obstacle.circle(rock.center, rock.radius)),
    join_distance: 30.0,
    split_distance: 50.0,
  }
}

fn inhabitants() -> List<Agent<Kind>> {
  var rng = random.new(7)
  var agents = List.filled_by(180, id => Agent {
    id,
    kind: Kind.sardine,
    position: vector(380.0 + rng.float() * 170.0, 60.0 + rng.float() * 480.0),
    max_speed: 110.0,
    max_force: 320.0,
    view: View { range: 100.0, degrees: 300.0 },
  })

  for position in [vector(100.0, 300.0), vector(860.0, 300.0)] {
    view = View { range: 160.0, degrees: 140.0 }
    agents.push(Agent {
      id: agents.size,
      kind: :shark,
      position,
      max_speed: 80.0,
      max_force: 110.0,
      view,
    })
  }

  agents
}

fn pose_of(agent: Agent<Kind>, steering: flock.Steering) -> Pose {
  if agent.kind == :shark { return Pose { position: agent.position, color: "#ff6b5e" } }
  if steering.dominant?.need == :flee { return Pose { position: agent.position, color: "#fff" } }

  school = agent.group else panic("a step gives every agent a group")
  Pose { position: agent.position, color: school_colors[school % school_colors.size] }
}

fn animation(seconds: Int) -> Text {
  scene = reef()
  var agents = inhabitants(), formed = 0, splits = 0
  var film = Film.new(agents.map(agent => if agent.kind == :shark { 3.2 } else { 1.0 }))
  for tick in 1..=seconds * 50 {
    step = flock.step(agents, scene, 20ms)
    agents = step.agents
    formed += step.formed.size
    splits += step.splits.size
    if tick % 5 == 0 {
      film.add_frame(List.filled_by(agents.size, i => pose_of(agents[i], step.steering[i])))
    }

    if tick % 250 == 0 {
      Console.print(
        "{tick / 50} s: {step.groups.size} groups, after {formed} formed and {splits} split"
      )
    }
  }

  film.svg(width, height, rocks, 1s * seconds)
}

fn main() {
  io.save("reef.svg", animation(seconds: 30))
  Console.print("Open reef.svg in a browser.")
}
