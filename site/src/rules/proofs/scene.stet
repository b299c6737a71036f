// The lemmas about troupes: who's in one, and how each member grows, don't depend on any pull.
part of scene

// Whether no link leads out of the group.
spec fn Scene.has_no_link_out_of(self, group: [Int]) -> Bool {
  every link in @links {
    group.has(link.first.figure) == group.has(link.second.figure)
  }
}

// A troupe's first `count` members are all inside such a group, or all outside it.
proof fn troupe_is_on_one_side(scene: Scene, id: Int, group: [Int], count: Int) {
  require scene.has_no_link_out_of(group) and 0 <= count <= scene.troupe(id).size
  claim every i in 0..count { group.has(scene.troupe(id)[i]) == group.has(id) }

  if count > 0 { troupe_is_on_one_side(scene, id, group, count - 1) }
}

pub proof fn members_share_a_troupe(scene: Scene, id: Int, other: Scene, member: Int) {
  require other.links == scene.links and scene.troupe(id).has(member)
  claim every anyone: Int {
    other.troupe(member).has(anyone) == scene.troupe(id).has(anyone)
  }

  troupe_is_on_one_side(scene, id, other.troupe(member), scene.troupe(id).size)
  troupe_is_on_one_side(other, member, scene.troupe(id), other.troupe(member).size)
}

proof fn pulls_change_no_stance(now: Scene, was: Scene, id: Int) {
  require now.has_drawings_of(was) and now.links == was.links and was.figures.has(id)
  claim now.lowest_grip(id) == was.lowest_grip(id) and now.stands(id) == was.stands(id)
  claim now.can_carry(id) == was.can_carry(id)

  members_share_a_troupe(was, id, now, id)
  prove now.lowest_grip(id) == was.lowest_grip(id)
  prove now.stands(id) == was.stands(id)
}

pub proof fn pulls_change_nobody_who_rises_whole(now: Scene, was: Scene, id: Int) {
  require now.has_drawings_of(was) and now.links == was.links and was.figures.has(id)
  claim now.rises_whole(id) == was.rises_whole(id)

  members_share_a_troupe(was, id, now, id)
  pulls_change_no_stance(now, was, id)
  prove every friend in was.troupe(id) { now.can_carry(friend) == was.can_carry(friend) } by {
    pulls_change_no_stance(now, was, friend)
  }
}
