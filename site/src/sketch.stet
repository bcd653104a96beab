// A sketch of ring forceps, which is stretched to fit the points. If a point's name says that it's
// the tip, the pivot or the like, that part of the sketch is drawn there.
import ./layout { Station }

// Each part's distance from the tip. `facing` is −1 if the tip is on the right.
data Shape {
  tip_x: Int,
  facing: Int,
  serrations: Int,
  pivot: Int,
  ratchet: Int,
  ring: Int,
  end: Int,
}

fn shape_of(stations: [Station]) -> Shape? {
  [first, .., last] = stations else return none
  is_mirrored = is_named(last, ["tip", "jaw"]) or is_named(first, ["ring", "bow", "handle"])
  tip_x = if is_mirrored { last.x } else { first.x }
  end = last.x - first.x

  pivot = place(stations, ["pivot", "joint", "box", "screw"], tip_x, end / 8, end * 6 / 10)
    else end * 28 / 100
  ring = place(stations, ["ring cent", "bow cent"], tip_x, end - 90, end - 30) else end - 62
  ring_start = 2 * ring - end
  Shape {
    tip_x,
    facing: if is_mirrored { -1 } else { 1 },
    serrations: place(stations, ["serration", "teeth"], tip_x, 20, pivot - 30) else pivot * 6 / 10,
    pivot,
    ratchet: place(stations, ["ratchet", "catch"], tip_x, pivot + 80, ring_start)
      else ring_start - 26,
    ring,
    end,
  }
}

fn is_named(station: Station, words: [Str]) -> Bool {
  words.any(word => station.name.lower_ascii().contains(word))
}

// A point that has the right name is passed over if the sketch couldn't have that part there.
fn place(stations: [Station], words: [Str], tip_x: Int, least: Int, most: Int) -> Int? {
  named = stations.filter(it => is_named(it, words))
  named.map(it => (it.x - tip_x).abs()).first_where(it => least <= it <= most)
}

pub view Sketch(stations: [Station], axis_y: Int) {
  shape = shape_of(stations) else return

  <g
    class="sketch"
    aria-hidden="true"
    transform="translate({shape.tip_x} {axis_y}) scale({shape.facing} 1)"
  >
    <Half shape={shape}/>
    <g transform="scale(1 -1)"><Half shape={shape}/></g>
    <path
      class="steel"
      d="M{shape.pivot - 30} -10 H{shape.pivot + 22} l10 4 v16 H{shape.pivot - 20} l-10 -4 Z"
    />
    <circle class="line" cx={shape.pivot} cy="0" r="4"/>
  </g>
}

// One jaw, with its shank, its side of the ratchet and its ring.
view Half(shape: Shape) {
  radius = shape.end - shape.ring
  (pivot, ratchet, neck) = (shape.pivot, shape.ratchet, shape.ring - radius + 10)
  bend = (pivot + neck) / 2
  rise = -22

  <path class="steel" d="M{ratchet - 7} {rise} h14 V5 l-14 -4 Z"/>
  <path class="line" d="M{ratchet - 7} -4 h14 m-14 -5 h14"/>
  <path
    class="steel"
    d="M0 0 Q0 -4 6 -4 L{pivot - 30} -10 H{pivot + 22} Q{bend} -24 {neck} -29 v9 Q{bend} -14 {pivot + 30} 0 Z"
  />
  <path
    class="steel"
    fill-rule="evenodd"
    d="M{shape.end} -32 a{radius} 31 0 0 0 {-2 * radius} 0 a{radius} 31 0 0 0 {2 * radius} 0 Z m-8 0 a{radius - 8} 23 0 0 0 {16 - 2 * radius} 0 a{radius - 8} 23 0 0 0 {2 * radius - 16} 0 Z"
  />
  for tooth in 1..=shape.serrations / 6 {
    <path class="line" d="M{shape.serrations + 6 - tooth * 6} 0 v-3"/>
  }
}
