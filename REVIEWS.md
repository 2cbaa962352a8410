# Reviews

## 2027-01-06, at 53a1e9e
**No bug found.**

### What I tried
All of it was from a separate program that added the package with `stet add`.
- README.md's three examples, which do what it says.
- 1.8 million random steps against a new model, comparing every event, message, refusal, violation, count and next deadline. They had a peer that sends anything, many ties, times that go backward or are at either end of the clock, negative and huge timeouts, ranges at either end of a u32, changing settings and disconnects. None differed.
- A million open calls, queued calls or jobs, job numbers 4,096 apart, and a 100 MB request in the queue. No run took much over 3 seconds. 20 million calls took no more memory than 1 million, whether they were answered or timed out in the queue.
- The ticket's overload: 46,410 of 54,000 calls were answered, and no cancel was sent. It held for an hour of made-up time too.
- Odd text, NaN, the largest u64, tuples and byte lists as payloads, through JSON and bytes.

### Gaps for the owner to decide
README.md or NOTES.md names each of these, so I don't count them as bugs. I saw each one, and each could hurt a user. The worst is first.
1. **While calls are queued, one repeated reply can give several calls the wrong answer.** With one number, make A, B and C, and have the peer answer A twice and then B and C. B gets A's answer, and C gets B's. The only `Violation` comes after all three have ended. It takes a peer that breaks the protocol.
2. **Two Endpoints with the same id take each other's jobs.** A job from a disconnected Endpoint answered the first request on a new one with its id, with no warning.
3. **A peer that never confirms a cancel keeps the number for good.** With one number, A timed out, and B then timed out in the queue. An hour after A's end there's no deadline or event about the number, and only `counts().abandoned` shows it.
4. **A request that never left isn't always handed back.** If a queued call starts, and you disconnect before taking its message, it just ends as disconnected, so you can't tell that it's safe to retry. A refused call's request is dropped too, which loses one that can't be copied.
5. **A call that has already ended still sends its request.** Cancel a call before its message is taken, or make one with a total of -1 s and advance. The request comes out and then the cancel, so the peer may do the work.
6. **An overdue call can keep a new one out of the queue.** With a limit of 1 and a queue timeout of 2 s, B is queued at 0 s. C is refused at 5 s, if nothing has called `advance` or `receive` since.
7. **A stale time starts a call whose queue timeout has run out.** With a queue timeout of zero, B is queued, and A's answer is given with a time 1 microsecond before B was made. B starts, though the ticket's first rule can be read to forbid that. A loop that reads the clock once for a batch of replies, and again for each call, could do this.

### What's called proved
- **That the queue keeps to its limit is only tested.** The claims and the code count the queue with the same helper. In a scratch copy where `queued_count` never returned more than 1, so that no limit above 1 refused a call, all 272 claims were still proved. A test in tests/queueing.tests caught it.
- **"No method panics" leaves out arguments that don't fit their types.** A queue limit of -1 or of the largest Int, or a range from 1 to 0, panics in the caller if it's worked out at run time.
- **"Sent once" includes a request that a disconnect drops,** as in gap 4.
