// Whole games. The parts of one are in finding.tests, stalking.tests, pounce.tests and scent.tests.
import ../geometry/space { Vector }
import ../terrarium/world { Seed }
import ./helpers { finished_hunt, lead, new_hunt, stalk, wandered_hunt }
import ./staging
import ./steering { Control }

test "once she has found them all and no cricket is left, her trail is finished" {
  var walk = finished_hunt(1)
  _ = stalk(edit walk, 6)
  faces = copy walk.gecko.trail.faces
  walk.toggle_lead()
  walk.advance(Steering { pace: 1.0 }, 2.0)
  expect walk.is_over() and walk.gecko.trail.faces == faces
}

type Play = walk | hurry | left | right | rest | about | taste | lead | pounce
type Plays = List<Play> where it.size <= 60

// The proofs cover only calls that return, so this looks for a panic, or somewhere to get stuck.
test "whatever the player has done, she can still lead to all five, and stalk all six" (
  seed: Seed,
  plays: Plays,
) {
  set_time_limit(5m)
  var walk = new_hunt(seed)
  for play in plays {
    var held = List<Control>()
    match play {
      :walk => held = [:ahead]
      :hurry => held = [:ahead, :hurry]
      :left => held = [:left]
      :right => held = [:ahead, :right]
      :rest => {}
      :about => walk.turn_about()
      :taste => walk.taste_air()
      :lead => walk.toggle_lead()
      :pounce => walk.pounce()
    }

    walk.advance(steering.from_keys(held), if play is :walk | :hurry { 2.0 } else { 0.5 })
  }

  if walk.is_leading { walk.toggle_lead() }
  for _ in 0..5 { lead(edit walk) }
  expect walk.has_found_all() and Shelter.all.all(shelter => walk.has_found(shelter))
  _ = stalk(edit walk, 6)
  expect walk.is_over() and walk.catches.size == 6
}

// Where she and the crickets have got to, after wandering, stalking three and leading twice.
fn outcome_without_pouncing(seed: Int) -> Text {
  var walk = wandered_hunt(seed, 20)
  walk.turn_about()
  _ = stalk(edit walk, 3)
  for _ in 0..2 { lead(edit walk) }
  traveled = [walk.gecko.traveled] + walk.loose.map(insect => insect.traveled)
  steps = walk.finds.map(find => find.step) + walk.catches.map(caught => caught.step)
  "{walk.gecko.trail.faces.size} faces, {walk.gecko.prints.size} prints, "
    + "{steps.map(step => "{step}").join(" ")}, {traveled.map(far => far.to_fixed(3)).join(" ")}"
}

test "three games without a pounce give their recorded figures" {
  expect [1, 42, 127].map(outcome_without_pouncing) == [
    "212 faces, 497 prints, 184 211 95 126 173, 159.084 19.381 17.285 11.046",
    "180 faces, 464 prints, 161 179 96 116 140, 148.622 24.519 8.009 15.179",
    "230 faces, 566 prints, 208 229 109 141 198, 181.305 19.111 14.559 19.220",
  ]
}

// Only this file has the right to Hunt's own fields, so the other tests get at them through the
// functions below. Each has to keep Hunt's claims, as the last test here checks.

// Lays a scent to any face, and has her follow it until her snout is there. She stops dead.
pub fn lure(edit walk: Hunt, goal: Face) {
  walk.scent = Scent.to_nearest(walk.world.value, walk.gecko.trail.here(), [goal])
  while walk.gecko.trail.here() != goal {
    walk.is_leading = true
    walk.advance(Steering {}, longest_tick)
  }

  walk.is_leading = false
  walk.gait.stop()
}

// Moves one of the loose crickets, so that there are still the same six.
pub fn put_cricket(edit walk: Hunt, i: Int, face: Face, clock: F64) {
  walk.loose[i] = cricket.resettled(walk.loose[i], face, clock)
}

// The same walk, in a game where she hasn't caught a cricket yet.
pub fn with_all_six_loose(walk: Hunt) -> Hunt {
  Hunt { ..walk, loose: release.crickets(walk.world), catches: [] }
}

// She goes so far at this angle to her left, on her own face, and then faces as she did.
pub fn shift(edit walk: Hunt, angle: F64, distance: F64) {
  face = walk.gecko.trail.here()
  walk.gecko.turn(angle)
  walk.gecko.walk(walk.world.value, distance)
  walk.gecko.turn(-angle)
  expect walk.gecko.trail.here() == face
}

// A cricket's random numbers can't be compared, so neither can a whole game.
pub data State { her: Gecko, is_leading: Bool, gait: Gait, crickets: List<(Vector, Mood)> }

pub fn state_of(walk: Hunt) -> State {
  crickets = walk.loose.map(insect => (insect.position(), insect.mood()))
  State { her: walk.gecko, is_leading: walk.is_leading, gait: walk.gait, crickets }
}

fn expect_the_same_six(walk: Hunt) {
  origins = walk.loose.map(insect => insect.origin) + walk.catches.map(caught => caught.prey.origin)
  expect origins.size == 6 and release.origins.all(origin => origins.has(origin))
  expect walk.catches.all(caught => walk.gecko.trail.faces[caught.step] == caught.prey.face)
  expect walk.threat.face() == walk.gecko.trail.here()
}

// Run with `--only`, it also has Stet try Hunt's own claims on each call.
test "a game that's set up for a test still has the same six crickets" {
  var walk = staging.alone_on(staging.start_of_42())
  expect_the_same_six(walk)
  shift(edit walk, 0.0, 0.1)
  for i in 0..2 {
    put_cricket(edit walk, i, staging.face_ahead(walk), staging.feeds)
  }

  expect_the_same_six(walk)
  staging.catch_on_her_face(edit walk, 4)
  expect_the_same_six(walk)
  expect_the_same_six(with_all_six_loose(walk))
}
