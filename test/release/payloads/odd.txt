// A proof treats each of these in a way of its own: a type that holds itself, a Map, a float and
// nothing at all.
type Request = leaf(List<u8>) | branch(List<Request>)
type Answer = Map<Text, (Int, Bool)>
type Progress = F64
type Failure = ()

fn new_request() -> Request { :branch([:leaf([1])]) }

fn new_answer() -> Answer { Map() }

fn new_progress() -> Progress { 0.5 }

fn new_failure() -> Failure { () }
