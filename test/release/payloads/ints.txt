type Request = Int
type Answer = Int
type Progress = Int
type Failure = Int

fn new_request() -> Request { 1 }

fn new_answer() -> Answer { 2 }

fn new_progress() -> Progress { 3 }

fn new_failure() -> Failure { 4 }
