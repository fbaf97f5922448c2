import tasks

test "the quickest run counts, and every answer is in the checksum" {
  var spans: List<Duration> = [3s, 1s, 2s]
  timing = best_of(3, () => {
    _ = tasks.sleep(spans.remove(0))
    7
  })

  expect 1s <= timing.best < 2s and timing.checksum == 21
}
