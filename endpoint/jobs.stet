// Replying to the peer's calls.
part of awaiting

// Finishes a job with an answer. Returns false, and sends nothing, if the job is already over.
pub fn Endpoint.answer(edit self, job: Job, take answer: Answer) -> ignorable Bool {
  claim never panics
  claim result == (old @incoming).is_open(job)
  claim if result {
    @has_finished(job, :answer(job.number, old answer), old self)
  } else {
    identical(self, old self)
  }

  if not @incoming.finish(job) { return false }
  @outbox.push_back(:answer(job.number, answer))
  true
}

// Finishes a job with a failure. Returns false, and sends nothing, if the job is already over.
pub fn Endpoint.reject(edit self, job: Job, take failure: Failure) -> ignorable Bool {
  claim never panics
  claim result == (old @incoming).is_open(job)
  claim if result {
    @has_finished(job, :failure(job.number, old failure), old self)
  } else {
    identical(self, old self)
  }

  if not @incoming.finish(job) { return false }
  @outbox.push_back(:failure(job.number, failure))
  true
}

// Finishes a job with no result, which confirms a cancellation. If the peer was still waiting, its
// call ends as canceled. Returns false, and sends nothing, if the job is already over.
pub fn Endpoint.stop(edit self, job: Job) -> ignorable Bool {
  claim never panics
  claim result == (old @incoming).is_open(job)
  claim if result {
    @has_finished(job, :stopped(job.number), old self)
  } else {
    identical(self, old self)
  }

  if not @incoming.finish(job) { return false }
  @outbox.push_back(:stopped(job.number))
  true
}

// Tells the peer how a job is going, which extends its call's deadline. Returns false, and sends
// nothing, if the job is over or unwanted.
pub fn Endpoint.report(edit self, job: Job, take progress: Progress) -> ignorable Bool {
  claim never panics
  claim if (old @incoming).is_over(job) { not result and identical(self, old self) }
  claim result == (old self).is_wanted(job)
  claim if result {
    @has_sent(:progress(job.number, old progress), old self)
  } else {
    identical(self, old self)
  }

  if not @is_wanted(job) { return false }
  @outbox.push_back(:progress(job.number, progress))
  true
}

// Whether a job is unfinished, and the peer hasn't canceled it.
pub fn Endpoint.is_wanted(self, job: Job) -> Bool {
  claim never panics
  claim if result { @incoming.is_open(job) }

  @incoming.is_wanted(job)
}
