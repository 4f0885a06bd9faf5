// What she does and says about a landmark: looking for it, placing it and naming it.
part of game

fn Game.look(edit self, subject: Subject) {
  match subject {
    :surroundings => {}
    :landmark(landmark, stated) => @ground.speak_of(@picked_out_by(landmark, stated))
    :whereabouts(landmark, stated) if not @is_unknown_name(landmark) =>
      return @locate(landmark, stated)
    :whereabouts(_, _) | :unclear => @ground.speak_of([])
  }

  @owes_report = true
}

fn Game.is_unknown_name(self, landmark: Landmark) -> Bool {
  landmark is :named(name) and @ground.names.spot_of(name) is none
}

// The best readings of a landmark's words. Their anchors are what she takes them to pick out.
fn Game.best_fits(self, landmark: Landmark, stated: View?) -> List<Reading> {
  choice.best_readings(interpret.readings(@scene(), :face(landmark), stated), @habit)
}

// What a landmark's words pick out, whichever of their best readings is meant.
fn Game.picked_out_by(self, landmark: Landmark, stated: View?) -> List<Spot> {
  choice.shared_anchors(@best_fits(landmark, stated))
}

// What a direction brings up as soon as it's given, or none if it leaves "it" alone. Until she acts
// on one that follows on from "it", that has to mean the same if it's repeated.
fn Game.brought_up_by(self, direction: Direction, stated: View?) -> List<Spot>? {
  match direction.landmarks() {
    [] if direction is :call_this_spot(_) => some([])
    // She has yet to find the one that's meant.
    [:described(_)] if direction is :steer(_, _) | :retrace_until(_) => some([])
    [landmark] if not landmark.follows_on() => @picked_out_by(landmark, stated)
    [one, other] if not one.follows_on() and not other.follows_on() => some([])
    else => none
  }
}

// Answers "where is". Nothing in a line depends on the answer, so she never balks.
fn Game.locate(edit self, landmark: Landmark, stated: View?) {
  // It changes only "it". So she keeps her place, her habits, her question and the rest of the
  // line.
  claim identical(self, Game {
    ..old self,
    ground: CommonGround { ..old @ground, topic: @ground.topic },
    reply: @reply,
  })

  best = @best_fits(landmark, stated)
  @ground.speak_of(choice.shared_anchors(best))
  if choice.meanings(best) is [:needs_facing] { return @say(no_compass) }

  sightings = @sightings_of(choice.all_anchors(best))
  if sightings.is_empty() { @say(nothing_fits) } else { @point_out(sightings) }
}

// What she can see of these spots. One that she has named or counted may be in the dark.
fn Game.sightings_of(self, spots: [Spot]) -> List<Sighting> {
  claim every seen in result {
    spots.has(@walker.pose.spot_at(seen.offset))
      and sight.is_within_reach(seen.offset)
      and seen.tile == @tile(@walker.pose.spot_at(seen.offset))
  }

  // She misses none that her lamp reaches, and has none twice.
  claim every offset: Offset {
    if spots.has(@walker.pose.spot_at(offset))
        and sight.is_within_reach(offset)
        and not is_behind_the_wall(@walker.pose.spot_at(offset)) {
      result.any(seen => seen.offset == offset)
    }
  }

  claim every i in 0..result.size {
    every j in 0..i { result[i].offset != result[j].offset }
  }

  sight.survey(@cistern, @walker.gauge, @walker.pose)
    .filter(seen => spots.has(@walker.pose.spot_at(seen.offset)))
}

fn Game.point_out(edit self, sightings: [Sighting]) {
  for seen in speech.in_report_order(sightings) {
    name = @ground.names.name_at(@walker.pose.spot_at(seen.offset))
    @say("There's {speech.placed(seen, name)}.")
  }
}

// Whether it would name what can't be named, or give a name that another landmark has.
fn Game.refuses_name(self, meaning: Meaning) -> Bool {
  :call(seen, name) = meaning else return false
  spot = seen else return true
  not @tile(spot).is_landmark() or (@ground.names.spot_of(name) is some(holder) and holder != spot)
}

fn Game.christen(edit self, seen: Spot?, name: Text) {
  // `refuses_name` foretells what she does here.
  claim if (old self).refuses_name(:call(seen, name)) {
    identical(@ground.names, old @ground.names)
  } else {
    seen is not none and @ground.names.spot_of(name) == seen
  }

  spot = match seen {
    some(spot) if @tile(spot).is_landmark() => spot
    else => return @balk(cannot_name)
  }

  if not @ground.names.give(name, spot) { return @balk("We already have something called {name}.") }

  whereabouts = speech.whereabouts(@walker.pose.offset_of(spot))
  @say("{name} it is: {speech.thing(@tile(spot))}, {whereabouts}.")
}
