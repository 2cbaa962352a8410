// Each payload holds a function.
type Request { step: fn(Int) -> Int }
type Answer = Request
type Progress = Request
type Failure = Request

fn halved(n: Int) -> Int { n / 2 }

fn new_request() -> Request { Request { step: halved(_) } }

fn new_answer() -> Answer { new_request() }

fn new_progress() -> Progress { new_request() }

fn new_failure() -> Failure { new_request() }
