# Notes

## Open questions about the spec
SPEC.md is a short brief. These are the choices that its owner might make differently.

- **What may be assumed of the connection?** That it delivers messages once and in order, or breaks, as TCP does. If messages could be repeated or overtaken, no number would ever be safe to reuse.
- **What if a faulty peer replies twice?** If the number has been reused by then, the new call gets the second reply, even if its request is still waiting to be sent. The number that was freed last is reused first, which keeps memory small and makes that likely. Going round the whole range would turn most repeats into Violations. Only a serial in each message would catch them all, and the spec asks for small numbers.
- **What if the peer never confirms an abandoned call?** Its number stays held for as long as the connection lasts. A peer that hangs can use up every number, and then new calls are refused. Giving up on it is left to the user.
- **What confirms that a call is finished?** Any last reply: an answer, a failure, or word that the work has stopped. The peer's program sends it, and not the package, since only the program knows when its work has stopped.
- **Who picks an Endpoint's id?** Its user, who has to give each one a different id, or rules 2 and 6 can break across connections. `Endpoint.new` could draw a random one itself, which nobody could get wrong, but then every program would have to grant the package `Random`.
- **Who wins a tie between a reply and a deadline?** The deadline. A reply that's received at or after it is too late, even if nothing had timed the call out yet.

## Rules that must always hold
1. Every call that I make ends exactly once, as answered, failed, canceled, timed out or disconnected.
2. A number is never reused while a reply to its earlier call could still arrive, so I never get another call's answer.
3. Progress never keeps my call waiting past its hard deadline.
4. My call never times out early.
5. A call is refused only if every number is in use or the connection is gone, so numbers don't leak.
6. Canceling or answering something that's already over never touches the newer call that has its number, on this connection or any other.

## Other rules
- A call that's refused has no outcome, and sends nothing. It isn't queued.
- A cancel for a number with no job is ignored, and so is a second cancel for the same job.
- Calls that are overdue together time out in the order of their deadlines, and then in the order that they were made.
- A timeout of zero or less is accepted. The request is sent, and the call times out at the next `advance` or `receive`.
- Progress never brings a deadline closer, even if it's given with an earlier time than the last.
- Only `advance` and `receive` time calls out. An overdue call that nothing has timed out yet can still end as canceled or disconnected.
- On a disconnect, calls end in the order of their deadlines. Then the jobs that were still wanted are reported as unwanted, oldest first.
