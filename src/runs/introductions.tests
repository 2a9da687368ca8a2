// Neighbors introduce players whose paths converge, before they meet.
import random
import ./helpers { head_on, in_table, outcomes, played, settled_crowd }

test "a neighbor introduces converging players on time" (seed: Int) {
  expect outcomes(played(head_on, seed), 0, 1) == [:on_time]
}

test "a neighbor introduces players who converge along the world's edge" (seed: Int) {
  text = """
    recheck 0
    0 join ann 1000000000 -500
    0 join bob 1000000000 500
    0 join cy 1000000000 0
    40 walk ann 1000 10
    40 walk bob 0 -10
    """
  expect outcomes(played(text, seed), 0, 1) == [:on_time]
}

// Cy watches Bob, but Bob greets only Dee, who is nearer in that sector and has silently left.
test "a neighbor introduces both players, even if one of them doesn't greet it" (seed: Int) {
  text = """
    recheck 0
    0 join ann 400 10
    0 join bob 0 0
    0 join cy 90 80
    0 join dee 60 5
    60 walk ann -10 0
    74 disconnect dee
    """
  expect outcomes(played(text, seed), 0, 1) == [:on_time]
}

test "without a lookahead the introduction is late" (seed: Int) {
  expect outcomes(played("{head_on}\nlookahead 0", seed), 0, 1) is [:late(_)]
}

test "a player whose link is dead misses the encounter" (seed: Int) {
  expect outcomes(played("{head_on}\n30 loss bob 100", seed), 0, 1) == [:missed]
}

test "a settled crowd misses nobody, and looking ahead more than halves what's late" {
  ahead = in_table(played(settled_crowd, 1))
  blind = in_table(played("{settled_crowd}lookahead 0", 1))
  expect ahead.size > 200 and ahead.all(each => each.outcome is not :missed)
  expect 2 * ahead.count(each => each.outcome is :late(_))
    < blind.count(each => each.outcome is :late(_))
}

test "in a settled crowd where nobody turns, every introduction is on time" {
  var rng = random.new(each(0..3)), text = "ticks 150\nwarmup 60\n"
  for at in 0..80 {
    text += "0 join p{at} {rng.between(-400, 400)} {rng.between(-400, 400)}\n"
    text += "0 walk p{at} {rng.between(-4, 4)} {rng.between(-4, 4)}\n"
  }

  found = in_table(played(text, 1))
  expect found.size > 50 and found.all(each => each.outcome is :on_time)
}
