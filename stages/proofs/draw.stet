// Lemmas for counting the ids that a cluster's faces take.

part of draw

proof fn share_the_lanes(small: Mask, large: Mask) {
  require small & large == 0
  claim small.count_ones() + large.count_ones() <= lanes by bits
}

proof fn moves_a_lane(from: Mask, to: Mask, k: Lane, bit: Mask) {
  require from & to == 0, (from >> k) & 1 != 0, bit <= 1
  claim (to | (bit <<% k)).count_ones() == to.count_ones() + bit by bits
  claim (to | (bit <<% k)) & (from & ~(Mask(1) <<% k)) == 0 by bits
}
