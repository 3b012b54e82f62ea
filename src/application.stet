// A benefits application, the keys that it's filed under, and what can be decided about it.

// The indexes, in the order that a new application visits them.
pub table Index | key_name: Str {
  case          | "case number"
  household     | "household code"
  appointment   | "appointment reference"
}

pub fn Index.next(self) -> Index? {
  match self {
    :case => :household
    :household => :appointment
    :appointment => none
  }
}

pub fn Index.previous(self) -> Index? {
  match self {
    :case => none
    :household => :case
    :appointment => :household
  }
}

pub data Application {
  receipt: Int,  // This tells a second application with the same keys from a retry of the first.
  case: Text,
  household: Text,
  appointment: Text,
}

pub fn Application.key(self, index: Index) -> Str {
  claim result == [@case, @household, @appointment][Int(index)]

  match index {
    :case => @case
    :household => @household
    :appointment => @appointment
  }
}

pub Application is Shown {
  fn text(self) -> Text { "#{@receipt} ({@case} {@household} {@appointment})" }
}

// The reason for a rejection: `holder` was accepted with the same key in `index`.
pub data Clash { index: Index, holder: Application }

// What a case node tells the office. Only an accepted application can go on to be withdrawn.
pub type Verdict = accepted(Application) | rejected(Application, Clash) | withdrawn(Application)

pub fn Verdict.application(self) -> read Application {
  match self {
    :accepted(application) | :rejected(application, _) | :withdrawn(application) => application
  }
}

test "the chain is the same in both directions" {
  index = each(Index.all)
  expect index.next() == Index.all.get(Int(index) + 1)
  expect index.previous() == Index.all.get(Int(index) - 1)
}
