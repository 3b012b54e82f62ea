// A benefits application, the keys that it's filed under, and what can be decided about it.

// The indexes, in the order that a new application visits them.
pub table Index | key_name: Str {
  case          | "case number"
  household     | "household code"
  appointment   | "appointment reference"
}

pub fn Index.next(self) -> Index? {
  match self {
    :case => :household
    :household => :appointment
    :appointment => none
  }
}

pub fn Index.previous(self) -> Index? {
  match self {
    :case => none
    :household => :case
    :appointment => :household
  }
}

// How many holders of each key had been withdrawn when an application was sent to the nodes.
pub data Terms { case: Size = 0, household: Size = 0, appointment: Size = 0 }

pub data Application {
  receipt: Int,  // This tells a second application with the same keys from a retry of the first.
  case: Text,
  household: Text,
  appointment: Text,
  terms: Box<Terms>? = none,  // Nearly all have first terms, and this keeps those small.
}

pub fn Application.key(self, index: Index) -> Str {
  claim result == [@case, @household, @appointment][Int(index)]

  match index {
    :case => @case
    :household => @household
    :appointment => @appointment
  }
}

// The two differ at most in their terms.
pub spec fn Application.has_same_form(self, other: Application) -> Bool {
  @receipt == other.receipt
    and @case == other.case
    and @household == other.household
    and @appointment == other.appointment
}

pub fn Application.term(self, index: Index) -> Size {
  terms = @terms else return 0
  match index {
    :case => terms.case
    :household => terms.household
    :appointment => terms.appointment
  }
}

// A key in one of its terms. This is what applications compete for, and the winner has it for good.
pub data Tenure { key: Text, term: Size }

pub fn Application.tenure(self, index: Index) -> Tenure {
  Tenure { key: @key(index), term: @term(index) }
}

pub Application is Shown {
  fn text(self) -> Text { "#{@receipt} ({@case} {@household} {@appointment})" }
}

// The reason for a rejection: `holder` was accepted with the same key in `index`, in the same term.
pub data Clash { index: Index, holder: Application }

pub type Verdict = accepted(Application) | rejected(Application, Clash)

pub fn Verdict.application(self) -> read Application {
  match self {
    :accepted(application) | :rejected(application, _) => application
  }
}

// What a case node tells the office. Only an accepted application can go on to be withdrawn.
pub type Report = decided(Verdict) | withdrawn(Application)

test "the chain is the same in both directions" {
  index = each(Index.all)
  expect index.next() == Index.all.get(Int(index) + 1)
  expect index.previous() == Index.all.get(Int(index) - 1)
}
