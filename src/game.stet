// One telephone call: it takes the player's lines, and gives back what's said in reply. This
// file has the conversation, and its parts have what she does once she knows what's meant.
part game_landmarks, game_walks

import ./briefing
import ./choice { Conventions, Meaning, Reading }
import ./cistern { Cistern, Level, Tile, is_behind_the_wall }
import ./courses { Floor }
import ./geometry { Heading, Offset, Pose, Spot, View }
import ./hearing { NotUnderstood }
import ./interpret
import ./layout { Layout }
import ./lines { Line }
import ./lookout { Lookout }
import ./orders { Answer, Aside, Direction, Distance, Extent, Order, Subject }
import ./phrases { Landmark }
import ./places
import ./plan
import ./question
import ./scene { CommonGround, Scene }
import ./sight { Sighting }
import ./speech
import ./walker { Gait, Walker }

// In centimetres of water.
const cost_of_waiting = 5
const cost_of_a_question = 2

const nothing_fits = "I can't see anything that fits that."
const no_compass = "I've no compass, and I can't see your plan. Which way am I facing? Say it like \"you are facing south\"."
const no_direction = "I heard the words, but they don't make a direction. I'm staying put."

const cannot_name =
  "I can only name something in sight that I'd know again, like a mark or a ladder."

const cannot_steer = "I can't steer by that from here."
const nothing_to_retrace = "I'm where I was when I rang you. There's nothing to retrace."
const all_retraced = "That's all of them. I'm where I was when I rang you."

pub type Ending = rescued | cut_off | hung_up

// A direction as the player gave it. `topic` is what "it" was then.
data Request { direction: Direction, stated: View?, topic: Spot? }

pub type Game {
  pub readonly cistern: Cistern,
  pub readonly walker: Walker,
  pub readonly ending: Ending? = none,
  pub readonly undecided: List<Reading> = [],  // What she's asking the player to choose among.
  last_request: Request? = none,               // If she has a question, it's about this.
  ground: CommonGround = CommonGround {},
  habit: Conventions = Conventions {},
  agenda: Deque<Order> = Deque(),  // The orders that she has heard and has yet to carry out.
  reply: List<Line> = [],
  owes_report: Bool = false,
}
  claim @walker.has_kept_clear(@cistern)
  // With `water_only_closes`, this says that no aisle reopens, whatever the player types.
  claim every method {
    identical(@cistern, old @cistern) and @walker.gauge >= (old @walker).gauge
  }

pub fn Game.new(take layout: Layout) -> Game {
  require not layout.cistern.tile(layout.start.spot, 0).is_solid()

  Game { walker: Walker.new(layout.start), cistern: layout.cistern }
}

pub fn Game.open(edit self) -> List<Line> {
  @reply.push(:verbatim("{briefing.opening}\n"))
  @show_plan()
  @reply.push(:verbatim(""))
  @say("Hello? Control? Thank goodness. These pillars all look alike, and my boots are wet.")
  @report()
  replace(edit @reply, [])
}

pub fn Game.respond(edit self, line: Str) -> List<Line> {
  require @ending is none

  // If the line leaves her with a question, she asks it.
  claim if @ending is none and not @undecided.is_empty() {
    last question.ask(_, options) returned _ and options == @undecided
  }

  @hear(line)
  @carry_on()

  if @ending is some(ending) {
    @sign_off(ending)
  } else {
    if @owes_report { @report() }
    if not @undecided.is_empty() { @reply.append(question.ask(@scene(), @undecided)) }
  }

  replace(edit @reply, [])
}

fn Game.tile(self, spot: Spot) -> Tile { @cistern.tile(spot, @walker.gauge) }

fn Game.floor(self) -> Floor {
  // So what's proved of a route in courses.stet holds of this cistern, as the water now stands.
  claim identical(result.cistern, @cistern) and result.gauge == @walker.gauge

  Floor { cistern: @cistern, gauge: @walker.gauge }
}

fn Game.say(edit self, take text: Text) { @reply.push(:said(text)) }

// The rest of a line assumed that its beginning would go as planned, so it's dropped if not.
fn Game.balk(edit self, take reason: Text) {
  @say(if @agenda.is_empty() { reason } else { "{reason} I'll leave the rest of what you said." })
  @agenda.clear()
}

fn Game.hear(edit self, line: Str) {
  heard = hearing.parse(line, is_asked: not @undecided.is_empty()) catch problem {
    return @say(@puzzlement(problem))
  }

  // Anything but an aside or an answer drops her question.
  asides = heard[..heard.find_where(order => order is not :aside(_)) else heard.size]
  rest = heard[asides.size..]
  if rest is not [] | [:answer(_), ..] {
    @undecided.clear()
    @agenda.clear()
    return @add_to_agenda(heard)
  }

  for order in asides { @obey(order) }

  // Her facing may settle it.
  if not @undecided.is_empty() and asides.any(order => order is :aside(:orient(_))) {
    @undecided.clear()
    @direct(@in_question())
  }

  if rest is [:answer(answer), ..] { @hear_answer(answer, rest[1..]) }
}

// `rest` is what follows the answer in its line.
fn Game.hear_answer(edit self, answer: Answer, rest: [Order]) {
  // If her facing has just settled the question, she finishes its line first. An answer that picks
  // an option is then too late, and mustn't pick one in a question that she has yet to ask.
  if @undecided.is_empty() {
    @carry_on()
    if @ending is not none { return }
    if answer is not :view(_) { return @say(no_direction) }
  }

  @add_to_agenda(rest)
  @obey(match answer {
    :view(view) if @undecided.is_empty() => :agree(view)
    else => :answer(answer)
  })

  // If she's still asking, the player may well retype the line, and won't mean it twice.
  if not @undecided.is_empty() and not rest.is_empty() {
    for _ in rest { _ = @agenda.pop_back() }
    @say("I'll leave the rest of that line.")
  }
}

// They come after any that her question has held up.
fn Game.add_to_agenda(edit self, heard: [Order]) {
  for order in heard { @agenda.push_back(order) }
}

// She works through the line until it's done, or she has a question.
fn Game.carry_on(edit self) {
  while @ending is none and @undecided.is_empty() and @agenda.pop_front() is some(order) {
    @obey(order)
  }
}

fn Game.in_question(self) -> Request { @last_request else panic("only a direction makes her ask") }

fn Game.puzzlement(self, problem: NotUnderstood) -> Text {
  :muddled(strange) = problem
    else return "Say it like \"call the ladder Jacob\", with a word that we don't already use."
  match strange.first_where(words => @ground.names.spot_of(words) is none) {
    some(words) => "\"{words}\"? You've lost me, and I was lost already. I'm staying put."
    none => no_direction
  }
}

fn Game.obey(edit self, order: Order) {
  // An open question holds up the rest of the line, and the order that raised it hasn't moved her.
  proved require @undecided.is_empty() or order is :answer(_) | :aside(_)

  claim if not @undecided.is_empty() { @walker.pose == (old @walker).pose }
  claim if order is :aside(_) {
    identical(@walker, old @walker) and @undecided == old @undecided
  }

  match order {
    :direct(direction, stated) => @direct(Request { direction, stated, topic: @ground.topic })
    :answer(answer) => @take_answer(answer)
    :aside(aside) => @take_aside(aside)
    :agree(view) => {
      @habit.view = view
      @say("Agreed: left, behind and next are {question.spell_out(Conventions { view })}.")
    }
    :retrace(extent) => @retrace(extent)
    :wait => @wait()
    :quit => @ending = :hung_up
  }
}

fn Game.take_aside(edit self, aside: Aside) {
  match aside {
    :look(subject) => @look(subject)
    :plan => @show_plan()
    :help => @reply.push(:verbatim(briefing.help))
    :orient(point) => {
      @ground.north = @walker.pose.facing.turned(point.side_of(:north))
      @say("If you say so. I'll call this way {point.name}, and keep track as I turn.")
    }
  }
}

fn Game.scene(self) -> Scene { Scene.new(@cistern, @walker, @ground) }

fn Game.direct(edit self, request: Request) {
  Request { direction, stated, topic } = request

  if @brought_up_by(direction, stated) is some(landmarks) { @ground.speak_of(landmarks) }

  if direction.names_used().first_where(name => @ground.names.spot_of(name) is none) is some(name) {
    return @balk("We haven't called anything \"{name}\".")
  }

  if stated is some(view) and @habit.view is some(expected) and view != expected {
    @habit.view = none
    @say("You've changed sides on me. I won't take it for granted next time.")
  }

  // What she has seen only bears on a direction that goes by a landmark.
  ground = CommonGround { ..@ground, topic }
  around = if direction.landmarks().is_empty() {
    Scene.with_eyes_shut(@walker.pose, ground)
  } else {
    Scene.new(@cistern, @walker, ground)
  }

  readings = interpret.readings(around, direction, stated)
  if choice.assumption(readings, @habit) is some(assumed) {
    @say("I take it that's {question.spell_out(assumed)}.")
  }

  @last_request = request
  @weigh(readings)
}

spec fn Game.refuses_the_best(self, readings: [Reading]) -> Bool {
  every reading in readings {
    if choice.fits_best(reading, readings, @habit) { @refuses_name(reading.meaning) }
  }
}

// Acts if the best readings all come to the same thing, and otherwise asks. But she doesn't ask
// what to name if she'd refuse whatever the answer.
fn Game.weigh(edit self, readings: [Reading]) {
  spec is_futile = (old self).refuses_the_best(readings)
  spec asks = choice.is_tie(readings, old @habit) and not is_futile

  claim every one in readings {
    every other in readings {
      if one.meaning != other.meaning
          and choice.fits_best(one, readings, old @habit)
          and choice.fits_best(other, readings, old @habit) {
        if one.meaning is not :call(_, _) or not is_futile {
          @undecided.has(one) and @undecided.has(other)
        }
      }
    }
  }

  // Whether she asks or refuses, she stays put, and the water doesn't rise.
  claim if choice.is_tie(readings, old @habit) { identical(@walker, old @walker) }

  // She asks at no other time, and only about the best readings. Otherwise she acts on them.
  claim if asks {
    choice.are_best(@undecided, readings, old @habit)
  } else {
    @undecided == old @undecided
  }

  claim (Game.act called) == (readings.size > 0 and not asks)
  claim before Game.act(_, chosen) { choice.are_best(chosen, readings, old @habit) }

  best = choice.best_readings(readings, @habit)
  options = choice.meanings(best).size
  prove (options > 1) == choice.is_tie(readings, @habit)

  match options {
    0 => @balk(nothing_fits)
    1 => @act(best)
    _ if best.all(reading => @refuses_name(reading.meaning)) => @act(best)
    else => @undecided = best
  }
}

// The readings all mean the same, or else she'll refuse them all, so the first stands for the rest.
fn Game.act(edit self, readings: [Reading]) {
  claim if readings[0].meaning is :call(_, _) { identical(@walker, old @walker) }

  anchors = choice.all_anchors(readings)
  if not anchors.is_empty() { @ground.speak_of(anchors) }

  match readings[0].meaning {
    :turn(heading) => @turn(heading)
    :march(heading, distance) => @march(heading, distance)
    :steer(heading, lookout) => @steer(heading, lookout)
    :tread_back(paces, _) => @retrace_until(paces, anchors)
    :reach(spot) => @make_for(spot, anchors)
    :turn_by_landmark(end) => @turn_by_landmark(end, anchors)
    :enter_side_aisle(end) => @enter_side_aisle(end)
    :call(spot, name) => @christen(spot, name)
    :cannot_steer => @balk(cannot_steer)
    :needs_facing => @balk(no_compass)
  }
}

fn Game.take_answer(edit self, answer: Answer) {
  bearings = @in_question().direction.bearings()
  kept = question.narrow(@scene(), @undecided, bearings, answer, @habit)
  if kept.size == 0 or kept.size == @undecided.size {
    return @say("That doesn't settle it. You could give me the number.")
  }

  settled = choice.shared_conventions(kept)
  learned = Conventions {
    view: settled.view else @habit.view,
    counting: settled.counting else @habit.counting,
  }

  if learned != @habit {
    @say("Understood: {question.spell_out(settled)}, from now on.")
  }

  @habit = learned
  @undecided.clear()

  asked_at = @walker.pose
  @walker.wait(cost_of_a_question)
  @mind_the_water()
  if @ending is none and @walker.pose == asked_at { @weigh(kept) }
}

fn Game.report(edit self) {
  sightings = sight.survey(@cistern, @walker.gauge, @walker.pose)
  account = speech.report(sightings, offset => @ground.names.name_at(@walker.pose.spot_at(offset)))
  @reply.append(account)
  @reply.push(:note(plan.gauge_reading(@walker.gauge)))
  @owes_report = false
}

fn Game.show_plan(edit self, track: [Spot] = []) {
  for row in plan.draw(@cistern, @walker.gauge, track) { @reply.push(:verbatim(row)) }
}

fn Game.sign_off(edit self, ending: Ending) {
  gauge = @walker.gauge
  (farewell, verdict) = match ending {
    :rescued => (
      "The stairs! I'm climbing. Put the kettle on, Control. It's on your left.",
      "You got her out, with the gauge at {gauge} cm.",
    )
    :cut_off => (
      "You've gone very quiet, Control. I'll be inflating my life jacket, shall I?",
      "At {gauge} cm the water has cut her off. It's a long, cold wait for the boat.",
    )
    :hung_up => ("Control? Hello?", "You hung up, with the gauge at {gauge} cm.")
  }

  @say(farewell)
  @reply.push(:verbatim("\nHere is where she was: A at first, * on the way, and @ at the end."))
  @show_plan(@walker.track)
  @reply.push(:note(verdict))
}
