// Applies a visitor's request, reschedule, cancellation or grant, and keeps the others' promises.
import zone { Zone }
import ./capacity { Capacity }
import ./config { Config }
import ./downloads { Queue }
import ./forecast { Promise }
import ./incoming { Outset }
import ./planner
import ./state { State, VisitKind }
import ./tariffs
import ./visitor { Visitor }

// The list can promise a file before the worker's next call puts that on record. So the promises
// are recorded on both sides of a change, or a late file that it revives could get ahead.
fn change_between_forecasts<R: Owned, E>(
  edit state: State,
  config: Config,
  local: Zone,
  now: Moment,
  change: fn(edit State, edit Capacity) -> R fails E,
) -> R {
  outset = state.outset(now)
  under_way = if outset.piece is some(piece) { state.promise_for(piece.download) } else { none }
  var capacity = plan_first(edit state, config, local, outset)
  outcome = change(edit state, edit capacity)
  plan_again(edit state, outset, capacity, under_way)
  outcome
}

// Returns the capacity that the plan counted on.
fn plan_first(edit state: State, config: Config, local: Zone, outset: Outset) -> Capacity {
  claim identical(state, State { ..old state, promised: state.promised })
  claim identical(result, planner.make_plan(old state, config, local, outset).capacity)
  claim outset.promises_from(state.promised)
    == planner.forecast_with(old state, outset, result).promised
  claim forecast.can_keep(
    outset.promises_from(state.promised),
    outset.queue_from(state.queue),
    result,
    outset.at,
  )
  claim every promise in state.promised {
    promise.permit is not :just_asked and forecast.is_fetching(state.queue, promise.download)
  }

  plan = planner.make_plan(state, config, local, outset)
  state.promised = outset.promises_to_record(plan.forecast.promised)
  plan.capacity
}

// `under_way` is the promise that the file with a piece on its way had before the change.
fn plan_again(edit state: State, outset: Outset, capacity: Capacity, under_way: Promise?) {
  claim identical(state, State { ..old state, promised: state.promised })
  claim {
    queue = outset.queue_from(state.queue)
    was = outset.promises_from((old state).promised)
    if forecast.can_keep(was, queue, capacity, outset.at) {
      forecast.honors_all(outset.promises_from(state.promised), was, queue, capacity, outset.at)
    }
  }

  promised = planner.forecast_with(state, outset, capacity).promised
  state.promised = outset.promises_to_record(promised)
  if under_way is some(was) { state.keep_backers(was) }

  proof forecast.backers_are_ignored(
    outset.promises_from((old state).promised),
    promised,
    outset.promises_from(state.promised),
    outset.queue_from(state.queue),
    capacity,
    outset.at,
  )
}

pub fn change_queue<R: Owned, E>(
  edit state: State,
  config: Config?,
  local: Zone,
  now: Moment,
  kind: VisitKind,
  apply: fn(edit Queue) -> R fails E,
) -> R {
  claim if succeeds and config is some(settings) and not state.is_clock_behind(now) {
    outset = (old state).outset(now)
    capacity = planner.make_plan(old state, settings, local, outset).capacity
    forecast.harms_nobody(
      planner.forecast_with(old state, outset, capacity).promised,
      outset.promises_from(state.promised),
      state.asked_for(old state, kind),
      outset.queue_from(state.queue),
      capacity,
      outset.at,
    )
  }

  settings = config else return state.visit_unplanned(kind, now, apply)
  if state.is_clock_behind(now) { return state.visit_unplanned(kind, now, apply) }
  change_between_forecasts(edit state, settings, local, now, (edit changed, edit capacity) => {
    spec before = changed
    outcome = changed.visit(kind, apply)

    spec outset = before.outset(now)
    spec asked_for = changed.asked_for(before, kind)
    prove forecast.notes_just(before.promised, changed.promised, asked_for)
    prove every promise in outset.promises_from(before.promised) {
      not changed.queue.downloads.has(promise.download)
        or changed.queue.downloads.get(promise.download)
          == before.queue.downloads.get(promise.download)
    }

    proof forecast.only_asked_for_pays(
      outset.promises_from(before.promised),
      outset.promises_from(changed.promised),
      asked_for,
      outset.queue_from(before.queue),
      outset.queue_from(changed.queue),
      capacity,
      outset.at,
    )
    outcome
  })
}

pub fn grant(
  edit state: State,
  config: Config,
  local: Zone,
  now: Moment,
  visitor: Visitor,
  bytes: Size,
) {
  // A grant that's no smaller than the one that it replaces makes nobody late.
  claim if not state.is_clock_behind(now)
      and bytes >= (old state).ledger.granted_to(
        visitor.key,
        config,
        tariffs.billing_month(config, local.to_local(now).date),
      ) {
    outset = (old state).outset(now)
    capacity = planner.make_plan(old state, config, local, outset).capacity
    forecast.makes_nobody_late(
      planner.forecast_with(old state, outset, capacity).promised,
      outset.promises_from(state.promised),
      outset.queue_from(state.queue),
      capacity,
      outset.at,
    )
  }

  today = local.to_local(now).date
  if state.is_clock_behind(now) { return state.grant(config, today, visitor, bytes) }
  outset = state.outset(now)
  change_between_forecasts(edit state, config, local, now, (edit changed, edit capacity) => {
    spec before = changed
    spec narrower = capacity
    changed.grant(config, today, visitor, bytes)
    capacity.limits = planner.limits_at(changed, config, local, outset.at)
    prove if bytes
        >= before.ledger.granted_to(visitor.key, config, tariffs.billing_month(config, today)) {
      forecast.only_widens(narrower, capacity)
    }

    proof forecast.wider_harms_nobody(
      outset.promises_from(before.promised),
      outset.promises_from(changed.promised),
      outset.queue_from(changed.queue),
      narrower,
      capacity,
      outset.at,
    )
  })
}
