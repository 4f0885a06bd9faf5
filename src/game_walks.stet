// What she does and says as she turns, walks, retraces or waits, and as the water rises.
part of game

fn Game.turn(edit self, heading: Heading) {
  @say(match @walker.pose.facing.side_of(heading) {
    :ahead => "I'm facing that way already."
    :behind => "I've turned round."
    side => "I've turned to my {side.name}."
  })

  @walker.face(heading)
  @owes_report = true
}

fn Game.march(edit self, heading: Heading, distance: Distance) {
  claim before Floor.straight_route(_, from, _, _) { from == (old @walker).pose.spot }

  paces = @floor().straight_route(@walker.pose.spot, heading, distance)
  if not paces.is_empty() { @walk(paces, :groping) }
}

fn Game.steer(edit self, heading: Heading, lookout: Lookout) {
  start = Pose { ..@walker.pose, facing: heading }
  if lookout.is_hopeless(start) { return @balk(cannot_steer) }

  paces = @floor().paces_until(start, lookout)
  cues = @floor().cues_after(start, lookout, paces)
  has_a_name = lookout.quarry is :one(spot) and @ground.names.name_at(spot) is not none
  gait: Gait = if has_a_name { :brisk } else { :steady }
  has_arrived = @tread(List.filled(paces, heading), gait)
  @announce(if has_arrived { cues } else { [] })
  @mind_the_water()
}

// Tells of the landmarks that have just ended an "until".
fn Game.announce(edit self, cues: [Spot]) {
  @point_out(@sightings_of(cues))
  @ground.speak_of(cues)
}

fn Game.make_for(edit self, spot: Spot, anchors: [Spot]) {
  if spot == @walker.pose.spot { return @say("I'm there already.") }

  around = @scene()
  way = places.find_way(around, spot) else {
    if around.lit(spot) is some(tile) and not tile.is_walkable() {
      whereabouts = speech.whereabouts(@walker.pose.offset_of(spot))
      return @balk("I can't stand there: there's {speech.thing(tile)} {whereabouts}.")
    }

    return @balk("I don't know a way to get there.")
  }

  @walk(way.paces, gait_toward(around, anchors))
}

fn Game.turn_by_landmark(edit self, end: Pose, anchors: [Spot]) {
  paces = courses.level_with(@walker.pose, end.spot)
  has_arrived = @tread(paces, gait_toward(@scene(), anchors))
  @mind_the_water()
  if has_arrived and @ending is none and @walker.pose.spot == end.spot { @turn(end.facing) }
}

fn Game.enter_side_aisle(edit self, end: Pose) {
  // Unless she's stopped, or the water drives her out again, she faces the way that she was told
  // to.
  claim @walker.pose.facing == end.facing or Game.tread returned false or Game.scramble called

  @walk(courses.level_with(@walker.pose, end.spot) + [end.facing], :groping)
}

fn gait_toward(around: Scene, anchors: [Spot]) -> Gait {
  if anchors.any(anchor => around.ground.names.name_at(anchor) is not none) { return :brisk }
  if anchors.any(anchor => around.lit(anchor) is not none) { :steady } else { :groping }
}

fn Game.walk(edit self, paces: [Heading], gait: Gait) {
  _ = @tread(paces, gait)
  @mind_the_water()
}

// Says how she went, and returns whether it was all the way. The caller has to mind the water.
fn Game.tread(edit self, paces: [Heading], gait: Gait) -> Bool {
  (facing, footprints) = (@walker.pose.facing, @walker.trail.size)
  blocked = @walker.walk(@cistern, paces, gait)
  taken = @walker.trail.size - footprints
  if taken > 0 {
    @say(speech.walked(facing, paces[..taken]))
    @owes_report = true
  }

  if blocked is some(heading) and @walker.underfoot(@cistern) != :stairs {
    obstacle = speech.thing(@tile(@walker.pose.spot.moved(heading)))
    @balk(
      "I can't go on: there's {obstacle} {speech.toward(@walker.pose.facing.side_of(heading))}."
    )
  }

  blocked is none
}

fn Game.retrace(edit self, extent: Extent) {
  footprints = @walker.trail.size
  if footprints == 0 { return @balk(nothing_to_retrace) }

  paces = match extent {
    :last_walk => @walker.last_walk_length()
    :paces(count) => count
    :all_the_way => footprints
  }

  if @tread_back(min(paces, footprints)) and paces > footprints { @balk(all_retraced) }
  @mind_the_water()
}

// `cues` are the landmarks that will end it after these paces. With none, her trail runs out.
fn Game.retrace_until(edit self, paces: Int, cues: [Spot]) {
  if paces == 0 { return @balk(nothing_to_retrace) }

  has_arrived = @tread_back(paces)
  if has_arrived and cues.is_empty() { @balk(all_retraced) }
  @announce(if has_arrived { cues } else { [] })
  @mind_the_water()
}

// Like `tread`, but along her own footprints.
fn Game.tread_back(edit self, paces: Int) -> Bool {
  footprints = @walker.trail.size
  flooded = @walker.retrace(@cistern, paces)
  taken = footprints - @walker.trail.size
  if taken > 0 {
    @say("I retraced {speech.paces(taken)}, and I'm facing the way I was then.")
    @owes_report = true
  }

  if flooded is some(spot) {
    @balk(
      "Deep water now blocks the way I came, {speech.whereabouts(@walker.pose.offset_of(spot))}."
    )
  }

  flooded is none
}

fn Game.wait(edit self) {
  @say("Waiting. The water isn't.")
  @walker.wait(cost_of_waiting)
  @owes_report = true
  @mind_the_water()
}

// Has to follow every rise of the gauge, so that she's never left standing in deep water.
fn Game.mind_the_water(edit self) {
  if @walker.underfoot(@cistern) == :water and @walker.gauge < Level.high.closes_at { @scramble() }

  match @walker.underfoot(@cistern) {
    :stairs => @ending = :rescued
    :floor(_) if @floor().has_way_out(@walker.pose) => {}
    else => @ending = :cut_off
  }
}

fn Game.scramble(edit self) {
  (facing, paces) = (@walker.pose.facing, @floor().escape_route(@scene()))
  _ = @walker.walk(@cistern, paces, :scrambling)
  @balk("The water came over my waders, and I had to get out! {speech.walked(facing, paces)}")
  @owes_report = true
}
