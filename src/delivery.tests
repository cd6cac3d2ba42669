import fake_net

// On Linux, the count of unsent bytes may stay as it was after a reset. In a scene it never does.
test "a caller that has gone isn't waited for"
    with fake_net.Network = fake_net.new_fake_network(fake_net.no_faults),
      Net = fake_net.FakeNet {} {
  _door = net.listen("127.0.0.1", 8090)
  socket = net.connect("127.0.0.1", 8090)
  var backlog = Backlog { bytes: 1000, shrank_at: Clock.monotonic() }
  Net.unacked_bytes.answer_next(1000)
  expect backlog.next_pause(socket) is not none

  Net.unacked_bytes.answer_next(1000)
  Net.peek.answer_next(:broken)
  expect backlog.next_pause(socket) fails :aborted
}
