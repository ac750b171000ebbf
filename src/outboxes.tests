// For club.tests, which checks that no outbox outlasts its session.
pub fn count(all: Outboxes) -> Size { all.by_session.size() }
