import ./helpers { at, clear_call }

fn gear_at_origin(depth: Depth) -> Gear { sink(at(0, 0), depth, Scatter { east: 0, north: 0 }) }

// Counts the answers to calls with each of the 10,000 pairs of rolls.
fn count_answers(from: Point, noise: Noise) -> Int {
  gear = gear_at_origin(1 * metre)
  var answers = 0
  for call_roll in 0..100 {
    for reply_roll in 0..100 {
      call = Call { ..clear_call(from), noise, call_roll, reply_roll }
      if gear.echo(call) is not none { answers += 1 }
    }
  }

  answers
}

test "sound takes a second to a trap 750 m away and back, and the trap takes 250 ms to answer" {
  gear = gear_at_origin(450 * metre)
  call = clear_call(at(600, 0))
  expect gear.echo(call)?.round_trip == 1250ms
  expect gear.echo(Call { ..call, sound_speed: 1497, jitter: 500 })?.round_trip == 1_252_504us
}

test "noise loses calls and replies independently" {
  expect count_answers(at(100, 0), Noise { call_loss: 0, reply_loss: 0 }) == 10_000
  expect count_answers(at(100, 0), Noise { call_loss: 10, reply_loss: 30 }) == 6_300
  expect count_answers(at(100, 0), Noise { call_loss: 100, reply_loss: 0 }) == 0
  expect count_answers(at(100, 0), Noise { call_loss: 0, reply_loss: 100 }) == 0
}

test "sound fades between 1,500 m and 3,000 m" {
  quiet = Noise { call_loss: 0, reply_loss: 0 }
  expect count_answers(at(1_500, 0), quiet) == 10_000
  expect count_answers(at(2_250, 0), quiet) == 2_500
  expect count_answers(at(3_000, 0), quiet) == 0
  expect count_answers(at(10_000_000, -10_000_000), quiet) == 0
}
