# Notes

## Rules that must always hold
1. Every call that I make, queued or not, ends exactly once, as answered, failed, canceled, timed out or disconnected.
2. A number is never reused while a reply to its earlier call could still arrive, so I never get another call's answer from a peer that keeps to the protocol.
3. A call's hard deadline never moves, so neither progress nor the queue keeps it waiting longer.
4. My call never times out early, and a queue timeout never ends a call that has a number.
5. A call is refused only if every number is held and the queue is full, or the connection has ended, so numbers don't leak. A resting number is free.
6. Canceling or answering something that's already over never touches the newer call that has its number, on this connection or any other.
7. Freed numbers are used again in the order that they were freed. While the range has numbers that were never used, each rests until at least 1,023 others have been freed after it.
8. A call is never queued while a number is free, or when as many calls as the limit are queued already. Queued calls start in the order that I made them.
9. A queued call's request is either sent once or handed back once, and never both. It's handed back if the call is still queued when its queue timeout runs out.
10. A program that uses the package as README.md shows can be released.

Rules 2 and 6 only hold across connections if their Endpoints have different ids.

## Other rules
- The package needs no grant.
- The deadline wins a tie with a reply, even if nothing had timed the call out yet.
- A call that's refused has no outcome, and sends nothing. Its request isn't handed back.
- A cancel for a number with no job is ignored, even if the number is out of range. So is a second cancel for the same job.
- An idle timeout or a total of zero or less is accepted. The request is sent, and the call times out at the next `advance` or `receive`. If the call is queued, an idle timeout like that only counts once it starts, and a total like that ends it in the queue.
- Each step goes by the time that it's given, even one that's earlier than the last. So a reply that's given with a time before a queued call's deadline can start it, even if its queue timeout is zero (rule 4). But progress with an earlier time never brings a deadline closer.
- When a queued call starts, its request is that step's last message, and `:started` is its last event. A call that was never queued has no such event.
- Only `advance` and `receive` time calls out. An overdue call that nothing has timed out yet can still end as canceled or disconnected, and keeps its place in the queue.
- A request counts as sent once its call has a number. So if the call is canceled or times out before its request is taken, the request still comes out, and then the cancel.
- On a disconnect, calls end in the order of their deadlines, queued or not, and then oldest first. Then the jobs that were still wanted are reported as unwanted, oldest first.
