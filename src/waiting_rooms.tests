// For club.tests. It also checks that the queue and the table have the same rooms.
pub fn names(waiting: WaitingRooms) -> List<Name> {
  queued = waiting.longest_first.keys()
  expect queued.sorted() == waiting.began.keys().sorted()
  queued
}
