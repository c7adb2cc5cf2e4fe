// Where each cutout stands, in a picture that's 1000 wide and 480 high.
import ./cutouts
import ./performance { Beat }
import ./stage { Place, Stage }
import ./words { Actor, Prop, Thing }

pub const floor_y = 392.0
pub const pot_rim_y = 322.0

// How much of a ducker's height is left.
const crouch = 0.62

// The cage, the pot and the wings stretch to give everyone in them a berth this wide.
pub const berth = 84.0

const cage_left = 68.0
const wings_right = 936.0
const elbow_room = 53.0
const widest_step = 125.0

// A moment to draw. `beat` is the one that's being acted, if any.
pub data Scene { cast: List<Actor>, stage: Stage, beat: Beat? = none }

// `x` and `y` are where the cutout's feet are.
pub data Pose { x: F64, y: F64, scale: F64 = 1.0, tilt: F64 = 0.0, faces_left: Bool = false }

// The floor that the cage, the pot or the wings take up.
pub data Bay { left: F64, berths: Int }

pub fn Bay.half_width(self) -> F64 { F64(@berths) * berth / 2.0 }

pub fn Bay.middle(self) -> F64 { @left + @half_width() }

pub fn Bay.right(self) -> F64 { @middle() + @half_width() }

pub fn Scene.cage(self) -> Bay {
  Bay { left: cage_left, berths: max(@actors_in(:cage).size, 2) }
}

// One actor can lean in from the wings. For more, they're opened up, and the pot moves over.
pub fn Scene.wings(self) -> Bay {
  waiting = @actors_in(:wings).size
  bay_before(wings_right, berths: if waiting > 1 { waiting } else { 0 })
}

pub fn Scene.is_anyone_leaning_in(self) -> Bool { @actors_in(:wings).size == 1 }

pub fn Scene.pot(self) -> Bay {
  bay_before(@wings().left - 6.0, berths: max(@actors_in(:pot).size, 2))
}

fn bay_before(right: F64, berths: Int) -> Bay { Bay { left: right - F64(berths) * berth, berths } }

pub fn Scene.pose_of(self, actor: Actor) -> Pose {
  place = @stage.place_of(actor)
  company = if place == :boards { @line_up() } else { @actors_in(place) }
  at = F64(company.find(actor) else panic("{actor.name} isn't in the cast"))
  from_middle = at - F64(company.size - 1) / 2.0
  scale = if company.size > 1 { 0.85 } else { 0.92 }
  match place {
    :boards => @pose_on_boards(actor, company)
    :cage => Pose { x: @cage().middle() + from_middle * berth, y: floor_y - 8.0, scale }
    :pot => Pose {
      x: @pot().middle() + from_middle * berth,
      y: pot_rim_y - cutouts.top_of(actor).y * @stature_of(actor) * 0.28,
      scale,
      tilt: from_middle * 12.0 / F64(company.size),
      faces_left: true,
    }
    :wings if @is_anyone_leaning_in() => Pose {
      x: 915.0,
      y: 172.0,
      scale: 0.7,
      tilt: -62.0,
      faces_left: true,
    }
    :wings => Pose {
      x: @wings().middle() + from_middle * berth,
      y: floor_y - 8.0,
      scale,
      faces_left: true,
    }
  }
}

pub fn Scene.stature_of(self, actor: Actor) -> F64 {
  if @stage.is_ducking(actor) { crouch } else { 1.0 }
}

// How far up from the floor the cage's bar at `x` is in front of the prisoners, if not all the way.
// They put their heads out through the bars.
pub fn Scene.bar_height(self, x: F64) -> F64? {
  prisoner = try @actors_in(:cage).first_where(actor => (@pose_of(actor).x - x).abs() < berth / 2.0)
  pose = @pose_of(prisoner)
  floor_y - pose.y + cutouts.chin_height(prisoner) * pose.scale * @stature_of(prisoner)
}

// A prop that nobody has hangs from the flies.
pub fn hook_of(prop: Prop) -> Pose {
  Pose { x: if prop == :crown { 500.0 } else { 600.0 }, y: 170.0, scale: 1.2 }
}

pub fn Scene.pose_of_thing(self, thing: Thing) -> Pose {
  if @actor_behind(thing) is some(actor) { return @pose_of(actor) }
  hook_of(if thing is :prop(prop) { prop } else { :crown })
}

pub fn Scene.is_doer(self, actor: Actor) -> Bool {
  @beat is some(beat) and beat.deed.doers.has(:actor(actor))
}

fn Scene.actors_in(self, place: Place) -> List<Actor> {
  @cast.filter(actor => @stage.place_of(actor) == place)
}

// An actor, or whoever has a prop.
fn Scene.actor_behind(self, thing: Thing) -> Actor? {
  match thing {
    :actor(actor) => actor
    :prop(prop) => @stage.holder_of(prop)
  }
}

// Whom the doers go up to.
fn Scene.quarry(self) -> Actor? {
  actor = try @actor_behind(try (try @beat).deed.target)
  if @is_doer(actor) { none } else { actor }
}

// Those on the boards, from left to right. The doers step up beside their quarry, or to the end
// that's nearest it, and a guardian who blocks them gets in between. The rest shuffle along.
fn Scene.line_up(self) -> List<Actor> {
  free = @actors_in(:boards)
  quarry = @quarry() else return free
  doers = free.filter(actor => @is_doer(actor))
  guardians = free.filter(
    actor => actor != quarry and @beat?.effect is some(:blocked(guardian, _)) and guardian == actor
  )
  others = free.filter(actor => not doers.has(actor) and not guardians.has(actor))
  if @stage.place_of(quarry) == :cage { return guardians + doers + others }
  at = others.find(quarry) else return others + doers + guardians
  if doers.first() is some(leader) and Int(leader) > Int(quarry) {
    others[..at + 1] + guardians + doers + others[at + 1..]
  } else {
    others[..at] + doers + guardians + others[at..]
  }
}

fn Scene.pose_on_boards(self, actor: Actor, line: [Actor]) -> Pose {
  x = @x_in_line(actor, line)
  faces_left = match @quarry() {
    some(quarry) if @is_doer(actor) => if line.has(quarry) {
      @x_in_line(quarry, line) < x
    } else {
      @stage.place_of(quarry) == :cage
    }
    else => x > 500.0
  }

  Pose { x, y: floor_y, scale: if @cast.size > 4 { 1.05 } else { 1.2 }, faces_left }
}

// The line is centered, unless its business is at one side of the stage.
fn Scene.x_in_line(self, actor: Actor, line: [Actor]) -> F64 {
  (boards_left, boards_right) = (@cage().right() + elbow_room, @pot().left - elbow_room)
  gaps = F64(line.size - 1)
  step = min(widest_step, (boards_right - boards_left) / max(gaps, 1.0))
  slack = boards_right - boards_left - step * gaps
  indent = match @quarry().map(quarry => @stage.place_of(quarry)) {
    some(:cage) => 0.0
    some(:pot | :wings) => slack
    else => slack / 2.0
  }

  boards_left + indent + step * F64(line.find(actor) else panic("{actor.name} isn't in line"))
}
