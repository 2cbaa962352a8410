// A request can't be copied.
unique type Request { title: Text, pages: List<Int> }

data Answer { sheets: Size, tray: Text? }
data Progress { percent: u8 } where percent <= 100
type Failure { reason: Text }

fn new_request() -> Request { Request { title: "report", pages: [1, 2] } }

fn new_answer() -> Answer { Answer { sheets: 2, tray: none } }

fn new_progress() -> Progress { Progress { percent: 50 } }

fn new_failure() -> Failure { Failure { reason: "jammed" } }
