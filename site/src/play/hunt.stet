// One game: the gecko's search for the hiding places and the crickets of one terrarium.
import ../rules/crossing { is_step }
import ../rules/hiding { HidingPlace, Shelter }
import ../rules/lattice { Face }
import ../rules/trail { continues }
import ../terrarium/plan { Material }
import ../terrarium/world { World }
import ./cricket { Cricket, Mood }
import ./gait { Gait }
import ./gecko { Gecko }
import ./pounce { Pounce }
import ./release
import ./scent { Scent }
import ./steering { Steering }
import ./threat { Threat }

// In crossings. The page tells of a cricket a little before it can notice her.
const sensed_within = 8

// A long frame is cut into ticks of at most this many seconds, so that she steers the same.
const longest_tick = 0.02

// `step` is the position in her trail of the face that she found it from.
pub data Find { shelter: Shelter, step: Int }

// `prey` is the cricket as it was then, and `step` is the position in her trail of that visit.
pub data Catch { prey: Cricket, step: Int, time: F64 }

pub type Hunt {
  pub readonly world: Frozen<World>,
  pub readonly gecko: Gecko,
  pub readonly finds: List<Find> = [],
  // The position in her trail of the next face to look for a hiding place from.
  unsearched: Int = 1,
  pub readonly loose: List<Cricket>,
  // In the order caught.
  pub readonly catches: List<Catch> = [],
  // How long the game has run for.
  pub readonly seconds: F64 = 0.0,
  pub readonly scent: Scent = Scent(),
  // While she leads, she walks to the next hiding place by herself.
  pub readonly is_leading: Bool = false,
  gait: Gait = Gait(),
  // The pounce that she's in the middle of.
  pouncing: Pounce? = none,
  threat: Threat,
}
  claim @gecko.lives_in(@world.value)
  // Whatever the player does, the world stays the same and her trail is only added to.
  claim every method {
    identical(@world, old @world) and continues(@gecko.trail, old @gecko.trail)
  }
  // Nothing is found from afar, through a wall or from another thing, but only from a face of her
  // trail that's part of the same thing, and at most one lawful step from it.
  claim every find in @finds { is_fair(find, @world.value, @gecko.trail.faces) }
  // None counts twice, which would end the game early, and none is forgotten.
  claim every i, find in @finds {
    every j in 0..i { @finds[j].shelter != find.shelter }
  }
  claim every method {
    @finds.size >= old @finds.size and every i, find in old @finds { @finds[i] == find }
  }
  // Those caught and those loose always make six. They're the same six, too.
  claim @loose.size + @catches.size == 6
  claim every origin in release.origins {
    @loose.count(insect => insect.origin == origin)
        + @catches.count(caught => caught.prey.origin == origin)
      == 1
  }
  // This follows from the two above, but the prover needs it said, to see that no other loose
  // cricket can be taken for her prey.
  claim every i, insect in @loose {
    every j in 0..i { @loose[j].origin != insect.origin }
  }
  // The crickets are in her terrarium.
  claim every insect in @loose { identical(insect.world, @world) }
  // She catches one only on its own face, and never as it runs. None gets away again.
  claim every caught in @catches {
    0 <= caught.step < @gecko.trail.faces.size
      and @gecko.trail.faces[caught.step] == caught.prey.face
      and caught.prey.mood() != :running
  }
  claim every method {
    @catches.size >= old @catches.size
      and every i, caught in old @catches { identical(@catches[i], caught) }
  }
  // The crickets know where she really is.
  claim @threat.face() == @gecko.trail.here()
  // In a pounce she's on her way to her prey, which stays there until it's caught.
  claim if @pouncing is some(pounce) {
    not @is_leading
      and pounce.ahead.starts_on(@world.value, @gecko.trail.here())
      and pounce.ahead.end.face == pounce.prey.face
      and (not pounce.has_arrived or @gecko.trail.here() == pounce.prey.face)
      and every insect in @loose {
        insect.origin != pounce.prey.origin
          or (insect.face == pounce.prey.face and insect.mood() != :running)
      }
  }
  // Whatever the player does, a pounce ends only with its prey caught.
  claim every method {
    every origin: Material { not old @is_doomed(origin) or @is_doomed(origin) }
  }

// She's in the middle of a pounce at this cricket, or it's no longer loose.
spec fn Hunt.is_doomed(self, origin: Material) -> Bool {
  @pouncing?.prey.origin == origin or every insect in @loose { insect.origin != origin }
}

spec fn is_fair(find: Find, tank: World, walked: [Face]) -> Bool {
  0 <= find.step < walked.size and is_at(tank, walked[find.step], find.shelter)
}

spec fn is_at(tank: World, face: Face, shelter: Shelter) -> Bool {
  opaque

  ground = tank.grid.value
  any place in tank.hiding_places {
    place.shelter == shelter
      and ground.part_at(face.cell) == ground.part_at(place.face.cell)
      and (face == place.face or is_step(ground, face, place.face))
  }
}

pub fn Hunt.new(tank: Frozen<World>) -> Hunt {
  claim identical(result.world, tank) and result.gecko.trail.faces == [tank.start]

  Hunt {
    world: tank,
    gecko: Gecko(tank.value),
    loose: release.crickets(tank),
    threat: Threat(tank.value, tank.start),
  }
}

pub fn Hunt.has_found(self, shelter: Shelter) -> Bool {
  @finds.any(find => find.shelter == shelter)
}

pub fn Hunt.unfound(self) -> List<HidingPlace> {
  @world.hiding_places.filter(place => not @has_found(place.shelter))
}

pub fn Hunt.has_found_all(self) -> Bool { @finds.size == @world.hiding_places.size }

pub fn Hunt.is_over(self) -> Bool {
  @has_found_all() and @loose.is_empty() and not @is_pouncing()
}

pub fn Hunt.is_pouncing(self) -> Bool { @pouncing is not none }

// Whether the button is lit.
pub fn Hunt.can_pounce(self) -> Bool { @next_pounce() is not none }

fn Hunt.next_pounce(self) -> Pounce? {
  if @is_pouncing() { none } else { pounce.at_nearest(@world.value, @gecko, @loose) }
}

pub fn Hunt.pounce(edit self) {
  // If the button is lit she pounces on a loose cricket, and otherwise nothing at all happens.
  claim if old @can_pounce() {
    @pouncing is some(pounce) and any insect in @loose { insect.origin == pounce.prey.origin }
  } else {
    identical(self, old self)
  }

  chosen = @next_pounce() else return

  // One that's watching bolts at once, before she can come to its face.
  for edit insect in @loose { insect.notice(@threat) }
  @is_leading = false
  @gait.stop()
  @pouncing = chosen
}

pub fn Hunt.turn_about(edit self) {
  if @is_pouncing() { return }
  @is_leading = false
  @gait.begin_about_turn()
}

pub fn Hunt.taste_air(edit self) {
  here = @gecko.trail.here()
  @scent = if @has_found_all() {
    Scent.to_nearest_cricket(@world.value, here, @loose)
  } else {
    Scent.to_nearest(@world.value, here, @unfound().map(place => place.face))
  }
}

pub fn Hunt.toggle_lead(edit self) {
  @is_leading = not @is_leading and not @has_found_all() and not @is_pouncing()
  if @is_leading { @taste_air() }
}

// Whether the strip should unfold, since she has just made her fifth find or the game is over.
pub fn Hunt.has_come_to_an_ending(self, finds_before: Int) -> Bool {
  @is_over() or (@has_found_all() and @finds.size > finds_before)
}

pub fn Hunt.advance(edit self, asked: Steering, seconds: F64) {
  @seconds += seconds
  if asked != Steering {} { @is_leading = false }
  if not @is_leading { @scent.fade(seconds) }
  finds_before = @finds.size
  ticks = (seconds / longest_tick).ceil().to_int_clamped(1, 100)
  for _ in 0..ticks {
    if @has_come_to_an_ending(finds_before) { return }
    @tick(asked, seconds / F64(ticks))
  }
}

fn Hunt.tick(edit self, asked: Steering, seconds: F64) {
  is_stirring = @is_stirring(asked)

  // A cricket may have settled on the face that she begins on, so that counts too.
  first_step = @gecko.trail.faces.size - 1
  @move_her(asked, seconds)
  @catch_crickets(first_step)

  // If she has come to her prey, she has just caught it.
  if @pouncing?.has_arrived == true { @pouncing = none }

  // A find waits until she has landed, since the fifth would stop her short.
  if not @is_pouncing() { @look_for_hiding_places() }
  @move_crickets(is_stirring, seconds)
  @scent.track_quarry(@world.value, @gecko.trail.here(), @loose)
}

// She glides on a little when the controls are let go, but that counts as keeping still.
fn Hunt.is_stirring(self, asked: Steering) -> Bool {
  asked != Steering {} or @gait.is_turning_about() or @is_leading or @is_pouncing()
}

fn Hunt.move_her(edit self, asked: Steering, seconds: F64) {
  if edit @pouncing is some(pounce) {
    pounce.advance(@world.value, edit @gecko, seconds)
  } else if @gait.is_turning_about() {
    @gait.turn_about(@world.value, edit @gecko, seconds)
  } else if not @is_leading {
    @gait.steer(@world.value, edit @gecko, asked, seconds)
  } else if scent.turn_to_follow(@world.value, @scent.faces, @gecko.spot()) is some(angle) {
    @gait.make_for(@world.value, edit @gecko, angle, seconds)
  } else {
    // She has strayed from the scent, or come to its end.
    @taste_air()
  }

  if @threat.face() != @gecko.trail.here() { @threat = Threat(@world.value, @gecko.trail.here()) }
}

// She snaps at each face of her trail from this step on.
fn Hunt.catch_crickets(edit self, first_step: Int) {
  proved require first_step >= 0

  // She catches nothing while she leads, and otherwise misses none that has settled on those faces.
  claim if old @is_leading { identical(self, old self) }
  claim old @is_leading or every step in first_step..@gecko.trail.faces.size {
    every insect in @loose {
      insect.face != @gecko.trail.faces[step] or insect.mood() == :running
    }
  }

  claim identical(@gecko, old @gecko)

  if @is_leading { return }
  for step in first_step..@gecko.trail.faces.size {
    face = @gecko.trail.faces[step]
    while @loose.find_where(insect => insect.face == face and insect.mood() != :running)
        is some(i) {
      @catches.push(Catch { prey: @loose.remove(i), step, time: @seconds })
    }
  }
}

fn Hunt.look_for_hiding_places(edit self) {
  for step in @unsearched..@gecko.trail.faces.size { @look_around(step) }
  @unsearched = @gecko.trail.faces.size
}

fn Hunt.look_around(edit self, step: Int) {
  face = @gecko.trail.faces[step]
  for place in @world.hiding_places {
    if @has_found(place.shelter) or not place.is_found_from(@world.grid.value, face) { continue }
    @finds.push(Find { shelter: place.shelter, step })
    @scent.end()
    @is_leading = false

    // She stops dead at the fifth, so that she doesn't glide on when the strip is put away.
    if @has_found_all() { @gait.stop() }
  }
}

fn Hunt.move_crickets(edit self, is_stirring: Bool, seconds: F64) {
  claim identical(self, Hunt { ..old self, loose: @loose })
  claim @loose.size == old @loose.size
  claim every i, before in old @loose { @is_fair_move(before.face, @loose[i].face) }

  for i in 0..@loose.size {
    invariant every j, before in old @loose {
      if j < i { @is_fair_move(before.face, @loose[j].face) } else { @loose[j].face == before.face }
    }

    // Her prey has no time to get away.
    if @pouncing is some(pounce) and pounce.is_at(@loose[i]) { continue }
    if is_stirring { @loose[i].notice(@threat) }
    may_settle = not @loose.any(other => other.is_starting_round())
    @loose[i].advance(@threat, seconds, may_settle: may_settle)
  }
}

// A cricket stays where it is, or makes one lawful crossing, which isn't onto her face.
spec fn Hunt.is_fair_move(self, from: Face, to: Face) -> Bool {
  to == from or (is_step(@world.grid.value, from, to) and to != @gecko.trail.here())
}

// What she most needs to know of the settled crickets near her.
pub fn Hunt.mood_nearby(self) -> Mood? {
  [Mood.watching, Mood.about_to_look_up, Mood.feeding].first_where(
    mood => @loose.any(
      insect => insect.mood() == mood and @threat.crossings_to(insect.face) <= sensed_within
    )
  )
}

// Such as "Upside down on the lid".
pub fn Hunt.whereabouts(self) -> Text {
  facet = @world.value.facet(@gecko.trail.here())
  "{facet.posture().title} on the {facet.material.name}"
}
