// Runs a scenario on simulated modules, a step at a time. Times are in milliseconds.
import random
import sorted { SortedSet }
import ./board { Board, Reaction }
import ./history { Note, Outcome, Refusal, VoteOutcome }
import ./network { Conditions, Network }
import ./node { Body, Message, Part }
import ./records { Record, Version }
import ./revisions { Adoption }
import ./right_values { find_wrong }
import ./run_log { log_note }
import ./scenario { Action, Event, Scenario }
import ./storage { Entry }

const min_resend_interval = 10

// A millisecond at whose end a module may have a provisional vote to take. `position` is that of
// its `module` line.
data DueVote { time: Int, position: Int }

DueVote is Ordered

pub type Vehicle {
  pub readonly boards: Map<Text, Board>,
  pub readonly right_values: Map<Text, Map<Text, Text>>,  // by module, and then by field
  pub readonly network: Network,
  pub readonly now: Int = 0,
  pub readonly history: List<Note> = [],
  upcoming: List<Event>,  // The next one is last.
  next_resend: Int? = 0,
  patience: u32?,
  due_votes: SortedSet<DueVote> = SortedSet.new(),
}

// Builds the vehicle as it leaves the factory, with every backup in place. The modules' flash
// memories go in `folder`, which has to be empty. Without `patience`, no module takes a provisional
// configuration.
pub fn Vehicle.new(
  plan: Scenario,
  conditions: Conditions,
  seed: Int,
  folder: Path,
  patience: u32? = none,
) -> Vehicle {
  var boards = Map<Text, Board>()
  for name, design in plan.modules {
    part = Part {
      name,
      generation: 1,
      field_names: design.fields.keys(),
      neighbours: design.neighbours,
    }

    // All the parts are of one generation, so the copies have this part's first version too.
    entries = (design.neighbours.keys() + [name]).map(owner => Entry {
      owner,
      record: Record { version: part.first_version(), fields: plan.modules[owner].fields },
    })

    var fitted = Board.new(part, "{folder}/{boards.size}", entries)
    fitted.power_on(0)
    boards[name] = fitted
  }

  Vehicle {
    boards,
    right_values: Map.of_pairs(plan.modules.map((name, design) => (name, design.fields))),
    network: Network.new(conditions, random.new(seed)),
    upcoming: plan.events.sorted_by(event => event.time).reversed(),
    patience,
  }
}

// Does the next thing that's due. Returns false if nothing more will ever happen.
pub fn Vehicle.step(edit self) -> Bool {
  next_event = @upcoming.last()?.time
  next_arrival = @network.next_arrival()
  next_vote = @due_votes.first()?.time
  @now = [next_event, next_arrival, @next_resend, next_vote].filter_map(time => time).min()
    else return false

  if next_event == @now {
    event = @upcoming.pop() else panic("an event is due")
    @carry_out(event.name, event.action)
  } else if next_arrival == @now {
    message = @network.deliver() else panic("a message is due")
    @deliver(message)
  } else if @next_resend == @now {
    @resend()
  } else {
    due = @due_votes.pop_first() else panic("a vote is due")
    @vote_provisionally(@boards.key_at(due.position))
  }

  true
}

fn refusal(target: Board, action: Action) -> Refusal? {
  match action {
    :replace => none
    :power_on => if target.is_on() and not target.has_planned_cut() { :is_on } else { none }
    _ if not target.is_on() => :is_off
    :set(_, _) if target.provisional() is not none => :is_provisional
    :set(_, given) => :by_node(try target.node()?.change_refusal(given))
    :damage(owner, _) if target.held(owner) is none => :has_no_copy
    :damage(_, _) | :power_off | :cut_power(_) => none
  }
}

fn Vehicle.carry_out(edit self, name: Text, action: Action) {
  // A change that gives a version never vanishes: it's noted as stored, skipped or cut short.
  claim if succeeds and action is :set(_, some(given)) {
    any note in @history[(old @history).size..] {
      note.name == name and match note.outcome {
        :changed(issued) => issued == given
        :refused(skipped, _) => skipped == action
        :lost_power(_) => true
        else => false
      }
    }
  }

  claim if succeeds { @has_noted_each_rebuild(name) }

  if refusal(@boards[name], action) is some(reason) {
    return @note_and_send(name, :refused(action, reason))
  }

  edit target = @boards[name]
  match action {
    :set(values, version) => @change(name, values, version)
    :power_off => {
      target.power_off()
      @note_and_send(name, :powered_off)
    }
    :cut_power(point) => target.plan_cut(point)
    :power_on if target.has_planned_cut() => {
      target.plan_cut(none)
      @note_and_send(name, :cut_called_off)
    }
    :power_on => {
      @power_on(name)
      @note_and_send(name, :powered_on)
    }
    :replace => {
      target.replace()
      @power_on(name)
      @note_and_send(name, :replaced)
    }
    :damage(owner, values) => @damage(name, owner, values)
  }
}

fn Vehicle.power_on(edit self, name: Text) {
  @boards[name].power_on(@now)
  if @patience is some(wait) { @schedule_vote(name, @now + wait) }
}

fn Vehicle.change(edit self, name: Text, values: Map<Text, Text>, given: Version?) {
  reaction = @boards[name].react(:change(values, given))
  if reaction.new_version is some(version) {
    for field, value in values { @right_values[name][field] = value }
    @note_and_send(name, :changed(version))
  }

  @note_rebuild_and_cut(name, reaction)
}

// The flash has checksums, so damage has to come before the write. It's simulated as the owner's
// update arriving again, garbled. The board takes that for a repair, which isn't noted.
fn Vehicle.damage(edit self, name: Text, owner: Text, values: Map<Text, Text>) {
  var record = copy @boards[name].held(owner) else panic("that would have been refused")
  for field, value in values { record.fields[field] = value }
  @note_and_send(name, :damaged(owner, record.version))

  garbled = Message { from: owner, to: name, body: :update(record) }
  var reaction = @boards[name].react(:message(garbled))
  @send_reply(garbled, reaction.reply.take())
  @note_rebuild_and_cut(name, reaction)
}

fn Vehicle.deliver(edit self, message: Message) {
  claim if succeeds { @has_noted_each_rebuild(message.to) }

  name = message.to
  var reaction = @boards[name].react(:message(message))
  @send_reply(message, reaction.reply.take())
  if reaction.repaired is some(version) { @note(name, :repaired(message.from, version)) }
  if @patience is not none and message.body is :offer(_) { @schedule_vote(name, @now) }
  @note_rebuild_and_cut(name, reaction)
}

fn Vehicle.send_reply(edit self, message: Message, take reply: Body?) {
  body = reply else return
  @network.send(@now, Message { from: message.to, to: message.from, body })
}

// These come after all else that an input brings, and a cut comes last.
fn Vehicle.note_rebuild_and_cut(edit self, name: Text, take reaction: Reaction) {
  if reaction.rebuild is some(adopted) {
    @note_and_send(name, :rebuilt(@judge(name, adopted), @boards[name].part.first_version()))
  }

  if reaction.cut is some(point) { @note_and_send(name, :lost_power(point)) }
}

// Each rebuild goes into the history, which the report is made from.
spec fn Vehicle.has_noted_each_rebuild(self, name: Text) -> Bool {
  every Board.react(_, _) returned reaction {
    if reaction.rebuild is some(rebuild) {
      any note in @history {
        note.name == name and note.outcome is :rebuilt(noted, _) and noted.vote == rebuild.vote
      }
    }
  }
}

// Adds to the history and the log, and has no effect on the rest of the run.
fn Vehicle.note(edit self, name: Text, take outcome: Outcome) {
  note = Note { time: @now, name, outcome }
  log_note(note)
  @history.push(note)
}

// Notes something that may give the module or its neighbours something to send. The module sends
// at once, and its neighbours when the timer next runs out.
fn Vehicle.note_and_send(edit self, name: Text, take outcome: Outcome) {
  @note(name, outcome)
  _ = @send_unanswered(name)
  if @next_resend is none { @schedule_resend() }
}

fn Vehicle.judge(self, name: Text, take adopted: Adoption) -> VoteOutcome {
  wrong = find_wrong(adopted.vote.fields, @right_values[name])
  VoteOutcome { vote: adopted.vote, revised: adopted.revised, wrong }
}

// A vote that turns out not to be due does nothing, so none ever has to be called off.
fn Vehicle.schedule_vote(edit self, name: Text, time: Int) {
  position = @boards.position(name) else panic("that's a module")
  _ = @due_votes.add(DueVote { time, position })
}

fn Vehicle.vote_provisionally(edit self, name: Text) {
  // A vote sends nothing, sets no timer and uses up none of the network's random numbers.
  claim identical(self, Vehicle { ..old self, boards: @boards, history: @history })
  claim never uses files

  patience = @patience else panic("votes are only scheduled with a patience")
  adopted = @boards[name].vote_provisionally(@now, patience) else return
  waiting_for = @boards[name].node()?.silent_neighbours() else panic("a board that votes is on")
  @note(name, :provisional(@judge(name, adopted), waiting_for))
}

// The timer stops once there's nothing to send, which is how a run comes to an end.
fn Vehicle.resend(edit self) {
  @next_resend = none
  for name in @boards.keys() {
    if @send_unanswered(name) { @schedule_resend() }
  }
}

fn Vehicle.schedule_resend(edit self) {
  @next_resend = @now + max(Int(@network.conditions.max_delay), min_resend_interval)
}

// Returns whether anything was sent. Messages to a module that's off are left out, since it would
// never hear them, and one that stayed off would keep the run going forever.
fn Vehicle.send_unanswered(edit self, name: Text) -> Bool {
  sender = @boards[name].node() else return false
  messages = sender.unanswered().filter(message => @boards[message.to].is_on())
  for message in messages { @network.send(@now, message) }
  not messages.is_empty()
}
