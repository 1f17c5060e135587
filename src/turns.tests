import ./helpers { arrived }

// A word that's run `gap` seconds after the one before it, having waited for up to `wait` seconds.
data Word { client: Few, gap: Few, wait: Few }
type Few = Int where 0 <= it <= 3

test "a word is the latest unless another client's was run while it waited" (words: List<Word>) {
  var turns = Turns.new(), now = Clock.monotonic()
  var history = List<(Int, MonotonicTime)>()
  for word in words {
    now += word.gap * 1s
    earliest = now - word.wait * 1s
    is_overtaken = history.any(((client, at)) => client != word.client and at > earliest)
    expect turns.speak(arrived(earliest, word.client), now) != is_overtaken
    history.push((word.client, now))
  }
}
