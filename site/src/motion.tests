import ./helpers { practice }

test "the cloth comes exactly to rest in about a second, at any frame rate" {
  frames_a_second = each(10, 60, 240)
  var mending = practice()
  var motion = Motion(Pose.uncut(4))
  for join in copy mending.cut.finest { mending.sew(join) }
  target = Pose.at_rest(mending, none)

  motion.advance(target, 0.1)
  expect 8.0 < motion.pose.left[1].y < 12.0 and 0.0 < motion.pose.left[1].sewn < 1.0
  for _ in 0..frames_a_second { motion.advance(target, 1.0 / F64(frames_a_second)) }
  expect motion.pose == target
}
