// Scatters trees, houses and sheep over a stamp, and finds room for its landmark and face value.
import random { Rng }
import ../rules/stamp { Landmark, Stamp, Terrain, Way }
import ./point { Point }
import ./scene { Scene, corner_point, middle }

pub type Sprite =
  | fir
  | oak
  | birch
  | cottage
  | townhouse
  | ripple
  | tuft
  | poppies
  | sheep
  | haystack
  | wheat

pub data Prop { name: Text, at: Point }

// The props are in order from back to front.
pub data Scenery { props: List<Prop>, value_at: Point }

table sprites_for(terrain: Terrain) -> List<Sprite> {
  :forest => [:fir, :fir, :fir, :oak, :oak, :birch]
  :town   => [:cottage, :cottage, :townhouse]
  :lake   => [:ripple]
  :meadow => [:tuft, :tuft, :tuft, :tuft, :tuft, :poppies, :poppies, :sheep, :haystack, :wheat, :wheat]
}

table density(terrain: Terrain) -> F64 {
  :forest or :town => 1.0
  :lake            => 0.5
  :meadow          => 0.3
}

// The ground that a landmark likes best, and the way that it has to stand beside.
table habitat(landmark: Landmark) -> (Terrain, Way?) {
  :station   => (:meadow, :railway)
  :watermill => (:meadow, :river)
  :sailboat  => (:lake, none)
  :church    => (:town, none)
  else       => (:meadow, none)
}

pub fn Scenery.of(stamp: Stamp, scene: Scene) -> Scenery {
  var rng = random.stream(stamp.serial, 1)
  var props = scatter(scene, edit rng)
  var site = middle

  // A bridge is drawn with its railway.
  if stamp.landmark is some(landmark) and landmark != :bridge {
    site = site_for(landmark, scene)
    props.retain(prop => prop.at.distance(site) > 17.0)
    props.push(Prop { name: landmark.name, at: site })
  }

  value_at = place_for_value(stamp, scene, site)
  props.retain(prop => prop.at.distance(value_at) > 13.0)
  props.sort_by(prop => prop.at.y)
  Scenery { props, value_at }
}

fn scatter(scene: Scene, edit rng: Rng) -> List<Prop> {
  var props = List<Prop>()
  for row in 0..8 {
    for column in 0..7 - row % 2 {
      x = 8.0 + 14.0 * F64(column) + 7.0 * F64(row % 2)
      at = Point(x + 3.0 * rng.float() - 1.5, 8.0 + 11.6 * F64(row) + 3.0 * rng.float())
      terrain = scene.terrain_at(at)
      if clearance(scene, at) < 11.0 or not rng.chance(density(terrain)) { continue }
      if rng.choice(sprites_for(terrain)) is some(sprite) {
        props.push(Prop { name: sprite.name, at })
      }
    }
  }

  props
}

fn clearance(scene: Scene, at: Point) -> F64 {
  min(scene.distance_to(:river, at), scene.distance_to(:railway, at))
}

fn site_for(landmark: Landmark, scene: Scene) -> Point {
  sites = List.filled_by(81, i => Point(22.0 + 7.0 * F64(i % 9), 22.0 + 7.0 * F64(i / 9)))
  sites.min_by(site => awkwardness(landmark, scene, site)) else middle
}

fn awkwardness(landmark: Landmark, scene: Scene, site: Point) -> F64 {
  (home, way) = habitat(landmark)
  footing = [Point(-11.0, 9.0), Point(11.0, 9.0), Point(0.0, -5.0)].map(
    foot => scene.terrain_at(site.plus(foot))
  )

  // A boat that kept clear of a river's mouth would be pushed out of a small lake.
  room = if home == :lake { scene.distance_to(:railway, site) } else { clearance(scene, site) }
  var cost = site.distance(middle) + 20.0 * max(20.0 - room, 0.0)
  if way is some(neighbor) { cost += 3.0 * scene.distance_to(neighbor, site) }
  for ground in footing {
    if ground != home {
      cost += if ground == :lake or home == :lake { 60.0 } else { 15.0 }
    }
  }

  cost
}

// The face value goes in a corner that's clear of the landmark and of a river's mouth. It covers
// meadow if it can, or else the ground that the stamp has most of.
fn place_for_value(stamp: Stamp, scene: Scene, landmark_at: Point) -> Point {
  places =
    [2, 3, 1, 0].map(corner => (corner_point(corner).toward(middle, 0.41), stamp.corners[corner]))
  best = places.min_by(((at, terrain)) => {
    plenty = stamp.corners.count(it => it == terrain)
    (at.distance(landmark_at) < 30.0, clearance(scene, at) < 14.0, terrain != :meadow, -plenty)
  })

  best?.0 else middle
}
