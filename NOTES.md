# Notes

## Open questions about the spec
There are none.

## Rules that must always hold
1. Every call that I make, queued or not, ends exactly once, as answered, failed, canceled, timed out or disconnected.
2. A number is never reused while a reply to its earlier call could still arrive, so I never get another call's answer from a peer that keeps to the protocol.
3. Progress never keeps my call waiting past its hard deadline, and queueing never moves that deadline.
4. My call never times out early.
5. A call is refused only if every number is held and the queue is full, or the connection has ended, so numbers don't leak. A resting number is free.
6. Canceling or answering something that's already over never touches the newer call that has its number, on this connection or any other.
7. A freed number is never used again ahead of one that was freed before it.
8. While the range has numbers that were never used, a freed number rests until at least 1,023 others have been freed after it.
9. Queued calls start in the order that I made them, and none is queued while a number is free.
10. A queued call's request is either sent once or handed back once, and never both.
11. A call that's still queued when its queue timeout runs out never starts, and its request is handed back once.
12. A queue timeout never ends a call that has a number.
13. A program that uses the package as README.md shows can be released.
14. A call is never queued when as many calls as the limit are queued already.

## Other rules
- The connection delivers each message once and in order, or breaks.
- A number that the peer never confirms is held until the connection ends. So a peer that hangs can use up every number, and giving up on it is left to the user.
- Any last reply confirms that a call is finished: an answer, a failure, or word that the work has stopped. The peer's program sends it, and not the package.
- The user gives each Endpoint its id, and the package needs no grant. Rules 2 and 6 only hold across connections if the ids differ.
- The deadline wins a tie with a reply. A reply that's received at or after it is too late, even if nothing had timed the call out yet.
- A call that's refused has no outcome, and sends nothing. Its request isn't handed back.
- A cancel for a number with no job is ignored, and so is a second cancel for the same job.
- Calls that are overdue together time out in the order of their deadlines, and then in the order that they were made.
- A timeout of zero or less is accepted. The request is sent, and the call times out at the next `advance` or `receive`. If the call is queued, an idle timeout like that only counts once it starts, and a total or a queue timeout like that ends it in the queue.
- A queued call's deadline is the earlier of its hard deadline and the end of its queue timeout. So a queue timeout that's longer than the total doesn't keep a call past its hard deadline (rule 3).
- Each step goes by the time that it's given, even one that's earlier than the last. So a reply that's given with a time before a queued call's deadline can start it, even if its queue timeout is zero (rule 4).
- Progress never brings a deadline closer, even if it's given with an earlier time than the last.
- Only `advance` and `receive` time calls out. An overdue call that nothing has timed out yet can still end as canceled or disconnected, and keeps its place in the queue.
- A request counts as sent once its call has a number. If a disconnect drops it before it's taken, it isn't handed back.
- On a disconnect, calls end in the order of their deadlines, queued or not, and then oldest first. Then the jobs that were still wanted are reported as unwanted, oldest first.
