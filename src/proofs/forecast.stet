// The terms and the lemmas that carry the forecast's claims through its list of turns.
part of forecast

spec fn turns_of(turns: [Turn], id: Int) -> Int { turns.count(turn => turn.promise.download == id) }
