// Applies a visitor's request, reschedule, cancellation or grant, and keeps the others' promises.
import zone { Zone }
import ./config { Config }
import ./downloads { Queue }
import ./forecast
import ./planner { Plan }
import ./state { State }
import ./tariffs
import ./visitor { Visitor }

// The list can promise a file before the worker's next call puts that on record. So a visitor's
// change records the promises on both sides of it, or a late file that it revives could get ahead.
pub fn change_queue<R: Owned, E>(
  edit state: State,
  config: Config?,
  local: Zone,
  now: Moment,
  apply: fn(edit Queue) -> R fails E,
  rescheduled: Int? = none,
) -> R {
  claim if succeeds and config is some(settings) and not state.is_clock_behind(now) {
    outset = (old state).outset(now)
    line = planner.make_plan(old state, settings, local, outset).line
    forecast.harms_nobody(
      planner.forecast_with(old state, outset, line).promised,
      outset.promises_from(state.promised),
      state.asked_for(old state, rescheduled),
      outset.queue_from(state.queue),
      line,
      outset.at,
    )
  }

  settings = config else return state.visit_unplanned(apply, rescheduled, now)
  if state.is_clock_behind(now) { return state.visit_unplanned(apply, rescheduled, now) }
  outset = state.outset(now)
  backed = if outset.piece is some(piece) { state.promise_for(piece.download) } else { none }
  Plan { line, forecast: listed, .. } = planner.make_plan(state, settings, local, outset)
  state.promised = outset.promises_to_record(listed.promised)
  spec before = state
  spec was = outset.promises_from(state.promised)
  prove was == planner.forecast_with(old state, outset, line).promised
  prove every promise in state.promised { promise.joiners is not :just_joined }
  outcome = state.visit(apply, rescheduled)
  spec noted = outset.promises_from(state.promised)
  spec joined = state.asked_for(old state, rescheduled)
  prove forecast.notes_just(before.promised, state.promised, joined)
  prove forecast.notes_just(was, noted, joined)
  proof forecast.can_still_keep(
    was,
    noted,
    outset.queue_from(before.queue),
    outset.queue_from(state.queue),
    line,
    outset.at,
  )
  spec visited = state
  state.promised = outset.promises_to_record(planner.forecast_with(state, outset, line).promised)
  prove outset.promises_from(state.promised)
    == planner.forecast_with(visited, outset, line).promised
  proof forecast.only_joined_pays(
    planner.forecast_with(old state, outset, line).promised,
    noted,
    outset.promises_from(state.promised),
    joined,
    outset.queue_from(state.queue),
    line,
    outset.at,
  )
  spec planned = state
  state.keep_backers(backed)
  prove forecast.differ_in_backers(
    outset.promises_from(planned.promised),
    outset.promises_from(state.promised),
  )
  proof forecast.backers_are_ignored(
    planner.forecast_with(old state, outset, line).promised,
    outset.promises_from(planned.promised),
    outset.promises_from(state.promised),
    joined,
    outset.queue_from(state.queue),
    line,
    outset.at,
  )
  outcome
}

// Like a visitor's change, it records the promises on both sides of it.
pub fn grant(
  edit state: State,
  config: Config,
  local: Zone,
  now: Moment,
  visitor: Visitor,
  bytes: Size,
) {
  // A grant that's no smaller than the one that it replaces makes nobody late.
  claim if not state.is_clock_behind(now)
      and bytes >= (old state).ledger.granted_to(
        visitor.key,
        config,
        tariffs.billing_month(config, local.to_local(now).date),
      ) {
    outset = (old state).outset(now)
    line = planner.make_plan(old state, config, local, outset).line
    forecast.makes_nobody_late(
      planner.forecast_with(old state, outset, line).promised,
      outset.promises_from(state.promised),
      outset.queue_from(state.queue),
      line,
      outset.at,
    )
  }

  today = local.to_local(now).date
  if state.is_clock_behind(now) { return state.grant(config, today, visitor, bytes) }
  outset = state.outset(now)
  backed = if outset.piece is some(piece) { state.promise_for(piece.download) } else { none }
  plan = planner.make_plan(state, config, local, outset)
  var line = take plan.line
  state.promised = outset.promises_to_record(plan.forecast.promised)
  spec was = outset.promises_from(state.promised)
  prove was == planner.forecast_with(old state, outset, line).promised
  spec narrower = line
  state.grant(config, today, visitor, bytes)
  line.limits = planner.limits_at(state, config, local, outset.at)
  spec noted = outset.promises_from(state.promised)
  prove if bytes
      >= (old state).ledger.granted_to(visitor.key, config, tariffs.billing_month(config, today)) {
    forecast.only_widens(narrower, line)
  }

  state.promised = outset.promises_to_record(planner.forecast_with(state, outset, line).promised)
  proof forecast.wider_harms_nobody(
    was,
    noted,
    outset.promises_from(state.promised),
    outset.queue_from(state.queue),
    narrower,
    line,
    outset.at,
  )
  spec planned = state
  state.keep_backers(backed)
  prove forecast.differ_in_backers(
    outset.promises_from(planned.promised),
    outset.promises_from(state.promised),
  )
  proof forecast.backers_are_ignored(
    was,
    outset.promises_from(planned.promised),
    outset.promises_from(state.promised),
    none,
    outset.queue_from(state.queue),
    narrower,
    outset.at,
  )
}
