// Decides when each command may go to the device, and when the depth changes. It never waits, and
// is told the time.
//
// Commands in flight can't be recalled, so the depth changes in two steps. `end_window` or
// `configure` makes a plan, which holds new commands back at once if it's for a lower depth.
// `settle` carries it out when the commands in flight fit.
//
// A busy answer can't wait for its window's p99 to be worked out, so `note_busy` plans an unjudged
// cut, which holds commands back until `end_window` replaces it with one that can land.
//
// A sweep calls `hold` and `start_step` in turn, and then `resume`, which plans the way back. A
// shutdown calls `close`, after which no command goes.
must only panic explicitly

import ./latencies { Summary }
import ./tuning { Depth, Settings }

// Stands for one command, from when it arrives until it has been answered or given up.
pub type Ticket = Int

// Why a plan was made. The first two hold the summary of the window that was judged.
pub type Reason =
  | p99(Summary)          // The window's p99 decided the depth.
  | busy_answer(Summary)  // A busy answer caused a cut, or prevented a rise.
  | unjudged_cut          // A busy answer called for a cut, and its window's p99 isn't known yet.
  | new_settings
  | end_of_sweep

pub data Plan { depth: Depth, settings: Settings, reason: Reason, due: MonotonicTime }

// The window that was judged to make the plan, if one was.
pub fn Plan.window(self) -> Summary? {
  if @reason is :p99(window) | :busy_answer(window) { window } else { none }
}

// A sweep holds every new command back, except while one of its steps is sending.
pub type Mode = tuning | holding | stepping

// When some busy answers came. The first and the last may fall on either side of a window's end.
pub data Spell { first: MonotonicTime, last: MonotonicTime }

pub type Gate {
  pub readonly settings: Settings,
  pub readonly depth: Depth,
  pub readonly tuned_depth: Depth,  // Where tuning left the depth, which a sweep doesn't change.
  pub readonly mode: Mode = :tuning,
  pub readonly is_closed: Bool = false,
  pub readonly window_start: MonotonicTime,
  // The busy answers that count against this window, as `spell_after` decides.
  pub readonly busy_spell: Spell? = none,
  pub readonly last_cut: MonotonicTime? = none,  // When it landed.
  pub readonly plan: Plan? = none,
  pub readonly in_flight: Set<Ticket> = Set(),
  pub readonly waiting: Deque<Ticket> = Deque(),
}
  claim @in_flight.size <= @depth
  claim @settings.floor <= @depth <= @settings.ceiling
  claim @settings.floor <= @tuned_depth <= @settings.ceiling
  // No window runs or ends at a sweep's depth, and nothing moves the depth under a step.
  claim if (@mode == :tuning and @plan is none) or @is_ending_window() { @depth == @tuned_depth }
  claim if @mode == :stepping { @plan is none }
  claim every method {
    if @mode == :holding or @is_closed {
      every ticket in @in_flight { (old @in_flight).has(ticket) }
    }
  }
  claim every method except [hold, start_step, resume] { @mode == old @mode }
  claim every method except [close] { @is_closed == old @is_closed }
  // Room is never made by forgetting a command that's still at the device.
  claim every method except [leave] {
    every ticket in old @in_flight { @in_flight.has(ticket) }
  }
  // A plan for a lower depth holds new commands back at once.
  claim every method {
    if @plan is some(plan) { @in_flight.size <= max(old @in_flight.size, plan.depth) }
  }
  // No command waits while there's room for it.
  claim @waiting.is_empty()
    or @mode == :holding
    or @is_closed
    or @in_flight.size == @depth
    or (@plan is some(plan) and @in_flight.size >= plan.depth)
  claim if @plan is some(plan) {
    plan.settings.allows(plan.depth) and plan.due >= @window_start
  }
  // A window's plan comes after a whole window and follows from its p99, unless it's for a busy
  // answer, and only a cut comes early. New settings move the depth only as far as their nearer
  // bound, and a sweep's end only puts it back.
  claim if @plan is some(plan) {
    match plan.reason {
      :p99(window) => plan.due - @window_start >= @settings.window()
        and plan.depth == @settings.next_depth(@depth, window.p99_us)
      :busy_answer(_) => @was_busy_by(plan.due)
        and plan.depth == @settings.cut(@depth)
        and (plan.depth < @depth or plan.due - @window_start >= @settings.window())
      :unjudged_cut =>
        @was_busy_by(plan.due) and plan.depth == @settings.cut(@depth) and plan.depth < @depth
      :new_settings | :end_of_sweep =>
        plan.depth == min(max(@tuned_depth, plan.settings.floor), plan.settings.ceiling)
    }
  }
  claim if @plan is some(plan) and plan.reason != :new_settings { plan.settings == @settings }
  // With the claim on `settle`, these keep any two cuts a whole window apart.
  claim every method { @window_start >= old @window_start }
  claim if @last_cut is some(cut) {
    cut <= @window_start
      and if @plan is some(plan) and @is_ending_window() { plan.due - cut >= @settings.window() }
  }
  claim every method except [settle] {
    @tuned_depth == old @tuned_depth
      and @settings == old @settings
      and @window_start == old @window_start
      and @last_cut == old @last_cut
  }
  claim every method except [settle, start_step] { @depth == old @depth }
  // Commands that come and go never make, change or drop a plan, except by a busy answer.
  claim every method except [note_busy, end_window, configure, settle, resume] {
    @plan == old @plan
  }
  // Nothing else makes a window busy, or makes it forget that it was.
  claim every method except [note_busy, settle, resume] { @busy_spell == old @busy_spell }
  // A busy answer is remembered until its window has been judged, unless a sweep drops it.
  claim every method except [resume] {
    if old @busy_spell is not none and not (old self).is_ending_window() { @busy_spell is not none }
  }

// Starts as near to `depth` as the settings allow.
pub fn Gate.new(settings: Settings, depth: Depth, now: MonotonicTime) -> Gate {
  claim result.depth == min(max(depth, settings.floor), settings.ceiling)
  claim result.settings == settings and result.window_start == now and result.plan is none
  claim result.busy_spell is none and result.last_cut is none and not result.is_closed

  nearest = settings.nearest_depth(depth)
  Gate { settings, depth: nearest, tuned_depth: nearest, window_start: now }
}

// Whether a plan is waiting that ends the window, whether or not that has been judged yet.
pub fn Gate.is_ending_window(self) -> Bool {
  @plan is some(plan) and plan.reason is :p99(_) | :busy_answer(_) | :unjudged_cut
}

// Whether a plan is waiting that begins a new window without judging the last.
pub fn Gate.is_dropping_window(self) -> Bool {
  claim result == (@plan is not none and not @is_ending_window())

  @plan is some(plan) and plan.reason is :new_settings | :end_of_sweep
}

// Puts a command in flight if there's room, and otherwise at the back of the line.
pub fn Gate.arrive(edit self, ticket: Ticket) {
  claim if @waiting.items() == old @waiting.items() {
    @waiting.is_empty() and gained_just(@in_flight, old @in_flight, [ticket])
  } else {
    @waiting.items() == old @waiting.items() + [ticket] and @in_flight == old @in_flight
  }

  has_room = @in_flight.size < limit(@depth, @plan, @mode, @is_closed)
  if has_room { @in_flight.add(ticket) } else { @waiting.push_back(ticket) }
}

// Forgets a command, whether it's in flight or waiting. Returns those that go in its place.
pub fn Gate.leave(edit self, ticket: Ticket) -> List<Ticket> {
  claim every other: Ticket {
    @in_flight.has(other)
      == (result.has(other) or (other != ticket and (old @in_flight).has(other)))
  }

  claim result + @waiting.items()
    == if (old @in_flight).has(ticket) {
      old @waiting.items()
    } else {
      (old @waiting.items()).filter(other => other != ticket)
    }

  if not @in_flight.swap_remove(ticket) { @waiting.retain(other => other != ticket) }
  admit(edit @in_flight, edit @waiting, limit(@depth, @plan, @mode, @is_closed))
}

// All that can make a window busy, or make it forget that it was.
type SpellEvent = busy_answer(MonotonicTime) | plan_lands(Plan) | sweep_ends

// Decides which busy answers are kept. Call it before the event changes anything else.
fn Gate.spell_after(self, event: SpellEvent) -> Spell? {
  match event {
    // No window runs while that plan waits, and the next mustn't inherit this answer.
    :busy_answer(_) if @is_dropping_window() => @busy_spell
    :busy_answer(now) => {
      spell = @busy_spell else Spell { first: now, last: now }
      Spell { first: min(spell.first, now), last: max(spell.last, now) }
    }

    // A window that's never judged passes its answers on to the next.
    :plan_lands(_) if @is_dropping_window() => @busy_spell
    // A cut deals with every answer so far, even one that came while it waited.
    :plan_lands(plan) if plan.depth < @depth => none
    // Otherwise the two windows meet, and an answer since the first one's end is the second's.
    :plan_lands(plan) => if @busy_spell is some(spell) and spell.last >= plan.due {
      spell
    } else {
      none
    }

    // A sweep drops its window's answers, unless a plan that's still waiting rests on them.
    :sweep_ends => if @is_ending_window() { @busy_spell } else { none }
  }
}

// Plans a cut at once if one is due. Otherwise `end_window` takes the answer into account.
pub fn Gate.note_busy(edit self, now: MonotonicTime) {
  claim went_in_order([], old self, self)
  claim @busy_spell
    == if (old self).is_dropping_window() {
      old @busy_spell
    } else if old @busy_spell is some(before) {
      Spell { first: min(before.first, now), last: max(before.last, now) }
    } else {
      Spell { first: now, last: now }
    }

  claim if old @plan is none and @mode == :tuning and @can_cut_at(now) {
    @plan is some(plan) and plan.reason == :unjudged_cut and plan.due == now + 1us
  } else {
    @plan == old @plan
  }

  @busy_spell = @spell_after(:busy_answer(now))
  if @plan is none and @depth > @settings.floor and @window_left(now) == 0s {
    // A window leaves out the instant that it ends at, and this answer may be one of its samples.
    due = now + 1us
    depth = @settings.cut(@depth)
    @plan = Plan { depth, settings: @settings, reason: :unjudged_cut, due }
  }
}

// Whether there's a cut to make, and any last one is a whole window old.
pub spec fn Gate.can_cut_at(self, now: MonotonicTime) -> Bool {
  @depth > @settings.floor
    and now >= @window_start
    and if @last_cut is some(cut) { now - cut >= @settings.window() }
}

fn Gate.was_busy_by(self, now: MonotonicTime) -> Bool {
  @busy_spell is some(spell) and max(spell.first, @window_start) <= now
}

// Returns how long it is until this window can be judged, or none if it has been, or was dropped.
pub fn Gate.window_left(self, now: MonotonicTime) -> Duration? {
  if @plan is some(plan) {
    return if plan.reason == :unjudged_cut { max(plan.due - now, 0s) } else { none }
  }

  if @mode != :tuning { return none }

  // A busy answer ends the window as soon as there's a cut to make, and the last is a window old.
  since = if @was_busy_by(now) and @depth > @settings.floor {
    @last_cut else return 0s
  } else {
    @window_start
  }

  max(@settings.window() - (now - since), 0s)
}

// Plans the next depth, unless it's too early, or the window has been judged or dropped.
pub fn Gate.end_window(edit self, now: MonotonicTime, window: Summary) {
  claim went_in_order([], old self, self)
  spec was_busy = old @busy_spell is some(spell) and spell.first <= now
  spec is_over = if old @plan is some(waiting) {
    waiting.reason == :unjudged_cut and now >= waiting.due
  } else {
    old @mode == :tuning
      and (now - old @window_start >= (old @settings).window()
        or (was_busy and (old self).can_cut_at(now)))
  }

  claim if is_over {
    @plan is some(plan)
      and plan.depth
        == if was_busy {
          @settings.cut(@depth)
        } else {
          @settings.next_depth(@depth, window.p99_us)
        }
      and (plan.reason == :p99(window) or plan.reason == :busy_answer(window))
      and plan.due == now
  } else {
    @plan == old @plan
  }

  // A device that said it's full is never sent more.
  claim if is_over and was_busy { @plan is some(plan) and plan.depth <= @depth }

  // A busy answer is blamed for just the cuts that it called for, and the rises that it prevented.
  claim if is_over and @plan is some(plan) {
    (plan.reason is :busy_answer(_))
      == (was_busy
        and (plan.depth < @depth or @settings.next_depth(@depth, window.p99_us) > @depth))
  }

  if @window_left(now) != 0s { return }
  by_p99 = @settings.next_depth(@depth, window.p99_us)
  @plan = if @was_busy_by(now) and (@depth > @settings.floor or by_p99 > @depth) {
    Plan {
      depth: @settings.cut(@depth),
      settings: @settings,
      reason: :busy_answer(window),
      due: now,
    }
  } else {
    Plan { depth: by_p99, settings: @settings, reason: :p99(window), due: now }
  }
}

// The settings that will be in force once any plan has been carried out.
pub fn Gate.planned_settings(self) -> Settings { @plan?.settings else @settings }

// Whether `configure` would make a plan. It replaces a plan for other settings, but a window's plan
// has to be carried out first, and a sweep's step has to stop sending.
pub fn Gate.would_adopt(self, settings: Settings) -> Bool {
  @mode != :stepping and not @is_ending_window() and settings != @planned_settings()
}

// Returns any commands that only the replaced plan was holding back.
pub fn Gate.configure(edit self, settings: Settings) -> List<Ticket> {
  claim went_in_order(result, old self, self)

  // It never displaces a window's plan, or starts the window again for the same settings.
  claim if @mode != :stepping
      and not (old self).is_ending_window()
      and settings != ((old @plan)?.settings else @settings) {
    @plan is some(plan)
      and plan.settings == settings
      and plan.reason == :new_settings
      and plan.due == @window_start
  } else {
    @plan == old @plan
  }

  if not @would_adopt(settings) { return [] }
  depth = settings.nearest_depth(@tuned_depth)
  @plan = Plan { depth, settings, reason: :new_settings, due: @window_start }
  admit(edit @in_flight, edit @waiting, limit(@depth, @plan, @mode, @is_closed))
}

pub fn Gate.can_settle(self, now: MonotonicTime) -> Bool {
  @plan is some(plan)
    and plan.reason != :unjudged_cut
    and @in_flight.size <= plan.depth
    and now >= plan.due
}

// Carries out the plan if it can, and starts the next window. Returns the commands that then go.
pub fn Gate.settle(edit self, now: MonotonicTime) -> List<Ticket> {
  claim went_in_order(result, old self, self)
  claim if old @plan is some(plan)
      and plan.reason != :unjudged_cut
      and old @in_flight.size <= plan.depth
      and now >= plan.due {
    @depth == plan.depth
      and @tuned_depth == plan.depth
      and @settings == plan.settings
      and @plan is none
      and plan.due <= @window_start <= now
  } else {
    identical(self, old self) and result.is_empty()
  }

  // No sample is missed between two windows, unless a cut, new settings or a sweep came between
  // them.
  claim if old @plan is some(plan) and @plan is none {
    @window_start
      == if (old self).is_dropping_window() or @depth < old @depth { now } else { plan.due }
  }

  // Nor is a busy answer missed between two windows that meet, lost to new settings, or held
  // against a window after the one that was judged by it.
  claim if old @plan is some(plan) and @plan is none {
    if (old self).is_dropping_window()
        or (old @busy_spell is some(spell) and spell.last >= plan.due and @depth >= old @depth) {
      @busy_spell == old @busy_spell
    } else {
      @busy_spell is none
    }
  }

  // A cut comes a whole window after the last, and starts a new one. It takes a whole window too,
  // unless there was a busy answer.
  claim if @tuned_depth < old @tuned_depth and @settings == old @settings {
    (if old @last_cut is some(cut) { now - cut >= @settings.window() })
      and (now - old @window_start >= @settings.window() or old @busy_spell is not none)
      and @window_start == now
      and @last_cut == now
  } else {
    @last_cut == old @last_cut
  }

  // Nor can new settings be used to cut sooner. They only lower a depth that's over their ceiling.
  claim if @tuned_depth < old @tuned_depth and @settings != old @settings {
    @depth == @settings.ceiling
  }

  plan = @plan else return []
  if not @can_settle(now) { return [] }

  is_cut = @is_ending_window() and plan.depth < @depth

  // What finished while a plan waited says nothing about its depth or its settings. Other windows
  // meet, so that no sample is missed.
  next_start = if is_cut or @is_dropping_window() { now } else { plan.due }
  @busy_spell = @spell_after(:plan_lands(plan))
  @window_start = next_start
  if is_cut { @last_cut = now }
  @depth = plan.depth
  @tuned_depth = plan.depth
  @settings = plan.settings
  @plan = none
  admit(edit @in_flight, edit @waiting, limit(@depth, @plan, @mode, @is_closed))
}

// Holds new commands back for a sweep, and drops the window. A plan that's waiting still lands.
pub fn Gate.hold(edit self) {
  claim @mode == :holding and went_in_order([], old self, self)

  @mode = :holding
}

// Whether a sweep is holding commands back, and none is left in flight.
pub fn Gate.is_drained(self) -> Bool { @mode == :holding and @in_flight.is_empty() }

pub fn Gate.can_start_step(self, depth: Depth) -> Bool {
  @is_drained() and @plan is none and @settings.allows(depth)
}

// Moves to the depth of a sweep's step if it can. Returns the commands that then go.
pub fn Gate.start_step(edit self, depth: Depth) -> List<Ticket> {
  claim went_in_order(result, old self, self)
  claim if old @mode == :holding
      and old @in_flight.size == 0
      and @plan is none
      and @settings.floor <= depth <= @settings.ceiling {
    @mode == :stepping and @depth == depth
  } else {
    identical(self, old self)
  }

  if not @can_start_step(depth) { return [] }
  @mode = :stepping
  @depth = depth
  admit(edit @in_flight, edit @waiting, limit(@depth, @plan, @mode, @is_closed))
}

// Ends a sweep, and plans the way back to the tuned depth. Returns the commands that go meanwhile.
pub fn Gate.resume(edit self) -> List<Ticket> {
  claim @mode == :tuning and went_in_order(result, old self, self)
  claim if old @mode != :tuning and old @plan is none {
    @plan is some(plan) and plan.reason == :end_of_sweep and plan.depth == @tuned_depth
  } else {
    @plan == old @plan
  }

  // The window that the sweep dropped takes its busy answer with it, unless it has been judged.
  claim @busy_spell
    == if old @mode != :tuning and not (old self).is_ending_window() {
      none
    } else {
      old @busy_spell
    }

  if @mode == :tuning { return [] }
  @busy_spell = @spell_after(:sweep_ends)
  @mode = :tuning

  // A plan that's already waiting starts from the tuned depth, and begins a window too.
  if @plan is none {
    @plan = Plan {
      depth: @tuned_depth,
      settings: @settings,
      reason: :end_of_sweep,
      due: @window_start,
    }
  }

  admit(edit @in_flight, edit @waiting, limit(@depth, @plan, @mode, @is_closed))
}

// Lets no more commands go, for good. Those in flight keep their places.
pub fn Gate.close(edit self) {
  claim @is_closed and went_in_order([], old self, self)

  @is_closed = true
}

// A new command may go only while fewer than this are in flight.
fn limit(depth: Depth, plan: Plan?, mode: Mode, is_closed: Bool) -> Size {
  if is_closed or mode == :holding { 0 } else { min(depth, plan?.depth else depth) }
}

// Moves commands from the front of the line until `most` are in flight, and returns them.
fn admit(edit in_flight: Set<Ticket>, edit waiting: Deque<Ticket>, most: Size) -> List<Ticket> {
  claim in_flight.size <= max(old in_flight.size, most)
  claim waiting.is_empty() or in_flight.size >= most
  claim result + waiting.items() == old waiting.items()
  claim gained_just(in_flight, old in_flight, result)

  var admitted = List<Ticket>()
  while in_flight.size < most {
    ticket = waiting.pop_front() else break
    in_flight.add(ticket)
    admitted.push(ticket)
  }

  admitted
}

// Whether `admitted` went in flight from the front of the line, and no other command moved.
spec fn went_in_order(admitted: [Ticket], before: Gate, after: Gate) -> Bool {
  admitted + after.waiting.items() == before.waiting.items()
    and gained_just(after.in_flight, before.in_flight, admitted)
}

spec fn gained_just(after: Set<Ticket>, before: Set<Ticket>, added: [Ticket]) -> Bool {
  every ticket: Ticket {
    after.has(ticket) == (before.has(ticket) or added.has(ticket))
  }
}
