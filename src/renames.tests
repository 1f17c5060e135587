import ./helpers { arrived }

type Few = Int where 0 <= it <= 3

test "no rename by another client is missed, and none is imagined while all are kept" (
  history: List<(Few, Few)>,
  kept: Few,
) {
  var renames = Renames.new()
  for (client, id) in history { renames.note(ClientId(client), "T{id}", kept: kept + 1) }
  expect renames.count() == history.size and renames.recent.size() <= kept + 1

  for renames_seen in 0..=history.size {
    since = history[renames_seen..]
    was_given = since.any(((client, id)) => client != 0 and id == 0)
    arrival = arrived(Clock.monotonic(), client: 0, renames: renames_seen)
    expect renames.may_have_given("T0", arrival) == (was_given or since.size > kept + 1)
  }
}
