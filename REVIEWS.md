# Reviews

## 2027-01-06, at 53a1e9e
**No bug found.**

### What I tried
All of it was from a separate program that added the package with `stet add`.
- README.md's three examples, which do what it says.
- 1.8 million random steps against a new model, comparing every event, message, refusal, violation, count and next deadline. They had a peer that sends anything, many ties, times that go backward or are at either end of the clock, negative and huge timeouts, ranges at either end of a u32, changing settings and disconnects. None differed.
- A million open calls, queued calls or jobs, job numbers 4,096 apart, and a 100 MB request in the queue. No run took much over 3 seconds. 20 million calls took no more memory than 1 million, whether they were answered or timed out in the queue.
- The ticket's overload: 46,410 of 54,000 calls were answered, and no cancel was sent. It held for an hour of made-up time too.
- Odd text, NaN, the largest u64, tuples and byte lists as payloads, through JSON and bytes.

### Gaps for the owner to decide
README.md or NOTES.md names each of these, so I don't count them as bugs. I saw each one, and each could hurt a user. The worst is first.
1. **While calls are queued, one repeated reply can give several calls the wrong answer.** With one number, make A, B and C, and have the peer answer A twice and then B and C. B gets A's answer, and C gets B's. The only `Violation` comes after all three have ended. It takes a peer that breaks the protocol.
2. **Two Endpoints with the same id take each other's jobs.** A job from a disconnected Endpoint answered the first request on a new one with its id, with no warning.
3. **A peer that never confirms a cancel keeps the number for good.** With one number, A timed out, and B then timed out in the queue. An hour after A's end there's no deadline or event about the number, and only `counts().abandoned` shows it.
4. **A request that never left isn't always handed back.** If a queued call starts, and you disconnect before taking its message, it just ends as disconnected, so you can't tell that it's safe to retry. A refused call's request is dropped too, which loses one that can't be copied.
5. **A call that has already ended still sends its request.** Cancel a call before its message is taken, or make one with a total of -1 s and advance. The request comes out and then the cancel, so the peer may do the work.
6. **An overdue call can keep a new one out of the queue.** With a limit of 1 and a queue timeout of 2 s, B is queued at 0 s. C is refused at 5 s, if nothing has called `advance` or `receive` since.
7. **A stale time starts a call whose queue timeout has run out.** With a queue timeout of zero, B is queued, and A's answer is given with a time 1 microsecond before B was made. B starts, though the ticket's first rule can be read to forbid that. A loop that reads the clock once for a batch of replies, and again for each call, could do this.

### What's called proved
- **That the queue keeps to its limit is only tested.** The claims and the code count the queue with the same helper. In a scratch copy where `queued_count` never returned more than 1, so that no limit above 1 refused a call, all 272 claims were still proved. A test in tests/queueing.tests caught it.
- **"No method panics" leaves out arguments that don't fit their types.** A queue limit of -1 or of the largest Int, or a range from 1 to 0, panics in the caller if it's worked out at run time.
- **"Sent once" includes a request that a disconnect drops,** as in gap 4.

## 2027-01-06, second review, at 6d37e0a
**One bug found.** It stops a user from shipping. I found none in what the package does at run time.

### Bug: README.md's first example can't be released
**Input.** Run `stet new app tool`. In that folder, empty src/ and test/, run `stet add PATH/TO/THIS/FOLDER local/awaiting`, and save README.md's first example as src/main.stet. Run `stet check --fix`, and then `stet release`.

**The right answer** is a release in out/main. SPEC.md asks for "a package that other programs import", and this is README.md's own way to do that. The program has no claim or `must` line of its own. The same steps pass in 24 seconds with the package and the example at c1bb0c3, from before the queue.

**What it did.** After about 4 minutes, it built nothing, and printed:
```
release: FAILED: 3 claims aren't proved (deps/local.awaiting/awaiting.stet:412, deps/local.awaiting/outgoing.stet:109, deps/local.awaiting/outgoing.stet:184).
```
- The user's `stet prove` fails on the same claims, with or without `--thorough`. Their `stet prove deps` passes, but the release still fails afterward.
- Two other programs, both with `must only panic explicitly`, can't be released either. My TCP client fails on the same three claims. The example with Int for all four payloads fails on the first two.
- It already failed at 0eea417, which has the queue but no queue timeout.
- `stet build` works, and that program prints what README.md says. The package's own `stet release` passes too, so it takes a separate project to see this.

### What else I tried
All of it was from separate programs that added the package.
- A real TCP connection and the real clock for 30 seconds, with a peer written in Python that ended by dropping the connection. Messages were split across reads, and replies raced deadlines and cancels. Each of 81,727 calls ended once, with no wrong answer or violation. The peer's 215,853 answers were all its own too.
- 1.9 million payloads that have a cleanup, through refusals, violations, late replies, disconnects and Endpoints dropped while busy. Each was cleaned up exactly once, natively and as JavaScript.
- Steady turnover with 1,023 to 524,289 calls open, at sizes on either side of powers of two. No run averaged over 5 microseconds a call. Job numbers at 11 different strides, and small calls after a burst of a million, weren't slow either.
- Memory with 20 million reports of progress, and with 20 million queued calls of which a scattered few stay. Neither took more than a million did. 100,000 Endpoints with a call each took 72 MB.
- An Endpoint connected to itself. Trees, nested optional fields and messages inside messages, through JSON and bytes. Forging a Call or a Job, and copying an Endpoint, which the compiler refuses.

### More gaps for the owner to decide
I saw each of these, and each could hurt a user. They follow from rules in README.md or NOTES.md, so I don't count them as bugs. The worst is first.
1. **Nested calls can block each other until they all time out.** Each of my calls makes the peer call me back, and to answer that I make one more call. With 255 numbers and a queue limit of 1,000, a burst of 254 is all answered. A burst of 255 all times out, since the inner calls are queued behind the outer ones. Both ends keep to the protocol, and README.md doesn't warn of it.
2. **Ranges that differ work at first, and then lose calls.** Use 1 to 255 here and 1 to 100 at the peer, and make 1,000 calls that the peer answers at once. The first 100 are answered, and the next 155 time out and keep their numbers for good. Only the peer gets a `Violation`.
3. **A cancel that's delivered out of order ends another call.** With one number, cancel A just as it's answered, and let B's request overtake that cancel. B's job becomes unwanted, and once it's stopped, B ends as canceled. There's no `Violation`.
4. **A disconnect drops an answer for which `answer` returned true,** if its message hasn't been taken. No event says so, and the peer never learns that the work was done. So a user who shuts down has to take the messages first.
5. **A pause in my own program throws good answers away.** The peer answers 255 calls at once, and I receive them 5 seconds later, which is their idle timeout. All 255 time out, and no answer is reported.
