test "a steady turnover of subscribers needs no more memory" {
  var feed = Feed.new([Station {}]), subscribers = Deque<Subscriber>()
  for _ in 0..1000 {
    subscribers.push_back(feed.subscribe())
    if subscribers.size == 128 and subscribers.pop_front() is some(oldest) {
      feed.unsubscribe(oldest)
    }
  }

  expect feed.groups.size == 2 and feed.generations.size == 128 and feed.vacant_slots.size == 1
}
