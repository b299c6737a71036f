// What Same height keeps track of as it goes, and the lemmas about each pull.
part of leveling

spec fn is_highest(scene: Scene, height: Int) -> Bool {
  (every id, _ in scene.figures { top_of(scene, id) <= height })
    and any id, _ in scene.figures { top_of(scene, id) == height }
}

// Whether this pull takes a troupe up to `highest`, or else to the limit, and no farther.
spec fn is_far_enough(scene: Scene, id: Int, pull: Int, highest: Int) -> Bool {
  scene.figures.get(id) is some(figure)
    and pull > figure.pull
    and is_below(scene, scene.troupe(id), highest + 1 - (pull - figure.pull))
    and (pull == max_pull or not is_below(scene, scene.troupe(id), highest - (pull - figure.pull)))
}

spec fn has_only_risen(now: Scene, was: Scene, highest: Int) -> Bool {
  now.has_drawings_of(was)
    and now.links == was.links
    and is_highest(was, highest)
    and is_highest(now, highest)
    and every id, figure in was.figures {
      now.figures.get(id) is some(it) and it.pull >= figure.pull
    }
}

spec fn is_on_the_way(now: Scene, was: Scene, highest: Int) -> Bool {
  has_only_risen(now, was, highest) and every id, figure in was.figures {
    now.figures.get(id)?.pull == figure.pull or is_due(was, id)
  }
}

// Whether a troupe may rise doesn't depend on any pull, or on which member is asked.
proof fn members_spare_alike(now: Scene, member: Int, was: Scene, id: Int) {
  require now.has_drawings_of(was) and now.links == was.links
  require was.figures.has(id) and was.troupe(id).has(member)
  claim every anyone: Int { now.troupe(member).has(anyone) == was.troupe(id).has(anyone) }
  claim spares_detail(now, now.troupe(member)) == spares_detail(was, was.troupe(id))

  members_share_a_troupe(was, id, now, member)
  prove every friend in was.troupe(id) {
    now.rises_whole(friend) == was.rises_whole(friend)
      and is_detail(now, friend) == is_detail(was, friend)
  } by {
    pulls_change_nobody_who_rises_whole(now, was, friend)
  }
}

proof fn due_means_below_the_highest(scene: Scene, id: Int, highest: Int) {
  require is_highest(scene, highest)
  claim is_due(scene, id)
    == (scene.figures.get(id) is some(figure)
      and figure.pull < max_pull
      and is_below(scene, scene.troupe(id), highest)
      and spares_detail(scene, scene.troupe(id)))
}

// Whoever is in a troupe that's still due was due from the start, since no top was higher then.
proof fn member_was_due(now: Scene, was: Scene, id: Int, member: Int, highest: Int) {
  require has_only_risen(now, was, highest) and is_due(now, id) and now.troupe(id).has(member)
  claim is_due(was, member)

  members_spare_alike(was, member, now, id)
  prove every anyone: Int { top_of(was, anyone) <= top_of(now, anyone) }
  prove is_below(now, now.troupe(id), highest)
  prove is_below(was, now.troupe(id), highest)
  prove is_below(was, was.troupe(member), highest)
}

proof fn rising_makes_nobody_due(now: Scene, was: Scene, id: Int, highest: Int) {
  require has_only_risen(now, was, highest)
  claim is_due(was, id) or not is_due(now, id)

  if is_due(now, id) { member_was_due(now, was, id, id, highest) }
}

proof fn pull_stays_on_the_way(now: Scene, before: Scene, was: Scene, id: Int, highest: Int) {
  require is_on_the_way(before, was, highest) and is_due(before, id)
  require now.has_drawings_of(before) and now.links == before.links
  require now.figures.get(id) is some(pulled)
    and is_far_enough(before, id, pulled.pull, highest)
    and every other, figure in before.figures {
      now.figures.get(other)?.pull
        == some(if before.troupe(id).has(other) { pulled.pull } else { figure.pull })
    }

  claim has_only_risen(now, before, highest)
  claim is_on_the_way(now, was, highest)
  claim not is_due(now, id)

  members_share_a_troupe(before, id, now, id)
  due_means_below_the_highest(before, id, highest)
  prove is_highest(now, highest)
  due_means_below_the_highest(now, id, highest)
  prove every member in before.troupe(id) { is_due(was, member) } by {
    member_was_due(before, was, id, member, highest)
  }
}

proof fn whoever_was_due_has_risen(now: Scene, was: Scene, id: Int, highest: Int) {
  require has_only_risen(now, was, highest) and was.figures.has(id)
  claim if is_due(was, id) and not is_due(now, id) {
    now.figures.get(id)?.pull != was.figures.get(id)?.pull
  }

  members_spare_alike(now, id, was, id)
  due_means_below_the_highest(now, id, highest)
  due_means_below_the_highest(was, id, highest)
}
