// The requests that start an event and that answer a turn, with their limits.
part of broker

const max_open_events = 1024  // for each publisher
const max_fields = 256
const max_event_size = 64 << 10
const max_changes = 4096
const max_trail_size = 1 << 20

fn Broker.publish(edit self, edit tx: Tx, mod: Name, request: Publish) {
  claim @has_only_refreshed(old self, request.topic)

  // An event starts as it was published, with all of its topic's editors ahead of it, in order.
  claim if succeeds { Broker.pass_on(id: @last_event) called }
  claim before Broker.pass_on(broker, _, id) {
    event = broker.open_events.at(id)
    broker.has_only_refreshed(old self, request.topic)
      and event.topic == request.topic
      and event.publisher == mod
      and event.passage.editors.value == broker.editors_of(request.topic).map(editor => editor.name)
      and event.passage.verdicts.is_empty()
      and event.passage.cancellation is none
      and identical(event.passage.trail.original, request.fields)
      and event.passage.turn_length == Duration.from_ms(request.deadline_ms)
  }

  @refresh(request.topic)
  lineup = @topics.get(request.topic)?.lineup else Lineup()
  passage =
    Passage(lineup, request.fields, Duration.from_ms(request.deadline_ms), Clock.monotonic())
  check_size(passage.trail)

  edit open_count = @open_counts.get_or_insert(mod, 0)
  if open_count >= max_open_events { fail Refusal { reason: :too_many_events } }
  open_count += 1

  @last_event += 1
  id = @last_event
  @open_events.put(id, Event { id, topic: request.topic, publisher: mod, passage: Box.of(passage) })
  @tell(edit tx, mod, :published(Published { event: id }))
  @pass_on(edit tx, id)
}

fn Broker.answer(edit self, edit tx: Tx, mod: Name, id: Int, answer: Answer) {
  // An answer that's out of turn, or late by the clock, is refused and changes no event.
  claim if succeeds or not @leaves_event_alone(old self, id) {
    (old self).is_turn_of(mod, id)
      and any Clock.monotonic() returned now { now < (old @open_events).at(id).passage.deadline }
  }

  claim every other in 1..=old @last_event { other == id or @leaves_event_alone(old self, other) }

  // Any other is refused only for its size, or for an adjustment that can't be made.
  claim if fails Refusal(refusal) and (old self).is_turn_of(mod, id) {
    refusal.reason is :event_too_large | :trail_too_long
      or not answer.fits((old @open_events).at(id).passage.trail)
      or any Clock.monotonic() returned now { now >= (old @open_events).at(id).passage.deadline }
  }

  // Once it's taken, the event moves on with what it asked for.
  claim if succeeds { Broker.pass_on(id: id) called }
  claim before Broker.pass_on(broker, _, _) {
    any Clock.monotonic() returned now {
      broker.open_events.at(id).passage
        .has_taken((old @open_events).at(id).passage, mod, answer, now)
    }
  }

  if @open_events.get(id) is some(open) and not @is_editor_of(mod, open) {
    fail Refusal { reason: :not_your_turn }
  }

  was_published = 1 <= id <= @last_event
  edit event = @open_events.get_to_edit(id)
    else fail Refusal { reason: if was_published { :too_late } else { :not_your_turn } }
  event.passage.answer(mod, answer, Clock.monotonic()) catch error {
    fail match error {
      AnswerError(:too_late) => Refusal { reason: :too_late }
      AnswerError(:not_your_turn) => Refusal { reason: :not_your_turn }
      AdjustError { field, misfit: :not_a_number } => Refusal { reason: :not_a_number, field }
      AdjustError { field, misfit: :out_of_range } => Refusal { reason: :out_of_range, field }
    }
  }

  check_size(event.passage.trail)
  @tell(edit tx, mod, :ok)
  @pass_on(edit tx, id)
}

fn check_size(trail: Trail) {
  if trail.fields.size > max_fields or trail.size_of_fields() > max_event_size {
    fail Refusal { reason: :event_too_large }
  }

  if trail.changes.size > max_changes or trail.size_of_changes() > max_trail_size {
    fail Refusal { reason: :trail_too_long }
  }
}
