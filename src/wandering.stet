// How the members of a crowd move when the script doesn't steer them.
import random
import ./geometry { Distance, Motion, Point, Velocity }

const mean_ticks_between_turns = 30

// A square that reaches `radius` each way from its center, and the top speed along each axis.
pub data Roaming { center: Point, radius: Distance, speed: Distance }

pub fn Roaming.random_point(self, edit rng: random.Rng) -> Point {
  x = @center.x + rng.between(-@radius, @radius)
  y = @center.y + rng.between(-@radius, @radius)
  geometry.inside_world(x, y)
}

// A wanderer turns now and then, and whenever it's heading away from its square.
pub fn Roaming.steer(self, motion: Motion, edit rng: random.Rng) -> Velocity {
  var east = motion.velocity.east, north = motion.velocity.north
  if (east == 0 and north == 0) or rng.below(mean_ticks_between_turns) == 0 {
    east = rng.between(-@speed, @speed)
    north = rng.between(-@speed, @speed)
  }

  Velocity {
    east: @bounced(motion.position.x - @center.x, east),
    north: @bounced(motion.position.y - @center.y, north),
  }
}

fn Roaming.bounced(self, offset: Int, step: Int) -> Int {
  if offset.abs() >= @radius and offset.sign() == step.sign() { -step } else { step }
}

test "a wanderer is never more than a step outside its square" (roaming: Roaming, seed: Int) {
  var rng = random.new(seed)
  var motion = Motion { position: roaming.random_point(edit rng) }
  for _ in 0..200 {
    motion.velocity = roaming.steer(motion, edit rng)
    motion = motion.after(1)
    expect (motion.position.x - roaming.center.x).abs() <= roaming.radius + roaming.speed
    expect (motion.position.y - roaming.center.y).abs() <= roaming.radius + roaming.speed
  }
}
