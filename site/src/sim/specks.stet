// Specks that ride on the current, so that it can be seen. They hold nothing, and change nothing.
import math { tau }
import shading { Vec2, direction, fract, random, vec2 }
import ./current { Current }
import ./drop { Drop }
import ./grid

const count = 2000
const lifetime = 300
const jiggle = 0.07

// Drops sweep the specks away, so each one lives for a while and then starts again somewhere else.
pub data Speck { place: Vec2, age: Int }

pub fn scatter() -> List<Speck> {
  List.filled_by(count, k => Speck { place: random_pair(k) * grid.size, age: k % lifetime })
}

pub fn drift(edit specks: [Speck], current: Current, drops: [Drop], step: Int) {
  for k, edit speck in specks {
    luck = random_pair(step * count + k)
    speck.age += 1
    speck.place += current.drift_at(speck.place) + (luck - 0.5) * jiggle
    speck.place = speck.place.max(Vec2.zero()).min(grid.size)
    if speck.age >= lifetime { speck = Speck { place: birthplace(luck, drops), age: 0 } }
  }
}

// Half of the new specks come in with a drop that's pouring, or fresh liquid would have none.
fn birthplace(luck: Vec2, drops: [Drop]) -> Vec2 {
  if drops.last() is some(newest) and newest.is_pouring() and luck.x < 0.5 {
    return newest.place + direction(luck.y * tau) * (luck.x.sqrt() * drop.radius)
  }

  vec2(fract(luck.x * 2.0), luck.y) * grid.size
}

// A speck fades in and out, and isn't seen at the edges, where it goes under the paper.
pub fn Speck.presence(self) -> F32 {
  margin = @place.min(grid.size - @place)
  from_edge = min(margin.x, margin.y)
  min(F32(min(@age, lifetime - @age)) / 20.0, 1.0) * shading.smoothstep(3, 5, from_edge)
}

fn random_pair(seed: Int) -> Vec2 { vec2(random(seed * 2), random(seed * 2 + 1)) }
