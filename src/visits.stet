// Applies a visitor's request, reschedule, cancellation or grant, and keeps the others' promises.
import zone { Zone }
import ./config { Config }
import ./downloads { Queue }
import ./forecast
import ./planner { Plan }
import ./state { State }
import ./tariffs
import ./visitor { Visitor }

// The list can promise a file before the worker's next call puts that on record. So a visitor's
// change records the promises on both sides of it, or a late file that it revives could get ahead.
pub fn change_queue<R: Owned, E>(
  edit state: State,
  config: Config?,
  local: Zone,
  now: Moment,
  apply: fn(edit Queue) -> R fails E,
  rescheduled: Int? = none,
) -> R {
  claim if succeeds and config is some(settings) and not state.is_clock_behind(now) {
    piece = (old state).incoming_at(now)
    line = planner.plan_after(piece, old state, settings, local).line
    forecast.harms_nobody(
      planner.outlook_after(piece, old state, line).promised,
      piece.promises_after(state.promised),
      state.asked_for(old state, rescheduled),
      piece.queue_after(state.queue),
      line,
      piece.expected_at,
    )
  }

  settings = config else return state.visit_unplanned(apply, rescheduled, now)
  if state.is_clock_behind(now) { return state.visit_unplanned(apply, rescheduled, now) }
  piece = state.incoming_at(now)
  backed = state.promise_for(piece.download)
  Plan { line, forecast: listed, .. } = planner.plan_after(piece, state, settings, local)
  state.promised = piece.promises_before(listed.promised)
  spec before = state
  spec was = piece.promises_after(state.promised)
  prove was == planner.outlook_after(piece, old state, line).promised
  prove every promise in state.promised { promise.joiners is not :just_joined }
  outcome = state.visit(apply, rescheduled)
  spec noted = piece.promises_after(state.promised)
  spec joined = state.asked_for(old state, rescheduled)
  prove forecast.notes_just(before.promised, state.promised, joined)
  prove forecast.notes_just(was, noted, joined)
  proof forecast.can_still_keep(
    was,
    noted,
    piece.queue_after(before.queue),
    piece.queue_after(state.queue),
    line,
    piece.expected_at,
  )
  spec visited = state
  state.promised = piece.promises_before(planner.outlook_after(piece, state, line).promised)
  prove piece.promises_after(state.promised) == planner.outlook_after(piece, visited, line).promised
  proof forecast.only_joined_pays(
    planner.outlook_after(piece, old state, line).promised,
    noted,
    piece.promises_after(state.promised),
    joined,
    piece.queue_after(state.queue),
    line,
    piece.expected_at,
  )
  spec planned = state
  state.keep_backers(backed)
  prove forecast.differ_in_backers(
    piece.promises_after(planned.promised),
    piece.promises_after(state.promised),
  )
  proof forecast.backers_are_ignored(
    planner.outlook_after(piece, old state, line).promised,
    piece.promises_after(planned.promised),
    piece.promises_after(state.promised),
    joined,
    piece.queue_after(state.queue),
    line,
    piece.expected_at,
  )
  outcome
}

// Like a visitor's change, it records the promises on both sides of it.
pub fn grant(
  edit state: State,
  config: Config,
  local: Zone,
  now: Moment,
  visitor: Visitor,
  bytes: Size,
) {
  // A grant that's no smaller than the one that it replaces makes nobody late.
  claim if not state.is_clock_behind(now)
      and bytes >= (old state).ledger.granted_to(
        visitor.key,
        config,
        tariffs.billing_month(config, local.to_local(now).date),
      ) {
    piece = (old state).incoming_at(now)
    line = planner.plan_after(piece, old state, config, local).line
    forecast.makes_nobody_late(
      planner.outlook_after(piece, old state, line).promised,
      piece.promises_after(state.promised),
      piece.queue_after(state.queue),
      line,
      piece.expected_at,
    )
  }

  today = local.to_local(now).date
  if state.is_clock_behind(now) { return state.grant(config, today, visitor, bytes) }
  piece = state.incoming_at(now)
  backed = state.promise_for(piece.download)
  plan = planner.plan_after(piece, state, config, local)
  var line = take plan.line
  state.promised = piece.promises_before(plan.forecast.promised)
  spec was = piece.promises_after(state.promised)
  prove was == planner.outlook_after(piece, old state, line).promised
  spec narrower = line
  state.grant(config, today, visitor, bytes)
  line.limits = planner.limits_at(state, config, local, piece.expected_at)
  spec noted = piece.promises_after(state.promised)
  prove if bytes
      >= (old state).ledger.granted_to(visitor.key, config, tariffs.billing_month(config, today)) {
    forecast.only_widens(narrower, line)
  }

  state.promised = piece.promises_before(planner.outlook_after(piece, state, line).promised)
  proof forecast.wider_harms_nobody(
    was,
    noted,
    piece.promises_after(state.promised),
    piece.queue_after(state.queue),
    narrower,
    line,
    piece.expected_at,
  )
  spec planned = state
  state.keep_backers(backed)
  prove forecast.differ_in_backers(
    piece.promises_after(planned.promised),
    piece.promises_after(state.promised),
  )
  proof forecast.backers_are_ignored(
    was,
    piece.promises_after(planned.promised),
    piece.promises_after(state.promised),
    none,
    piece.queue_after(state.queue),
    narrower,
    piece.expected_at,
  )
}
