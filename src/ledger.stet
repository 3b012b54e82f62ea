// The office's record of which term each key is in.
//
// Nodes give a key to one application in each term, and never take that back. So a late packet of a
// rejected application always meets the same clash. A withdrawal frees a key by beginning its next
// term, which only the applications that are sent to the nodes after that can ask for.
import ./application { Application, Index, Tenure, Terms }

pub type Ledger { terms: Map<(Index, Text), Size> = Map() }

pub fn Ledger.new() -> Ledger {
  claim every index: Index, tenure: Tenure { not result.has_ended(index, tenure) }

  Ledger {}
}

fn Ledger.term(self, index: Index, key: Str) -> Size {
  if @terms.is_empty() { 0 } else { @terms.get((index, key)) else 0 }
}

pub fn Ledger.has_ended(self, index: Index, tenure: Tenure) -> Bool {
  tenure.term < @term(index, tenure.key)
}

// None of the application's terms lies in the future.
pub spec fn Ledger.has_reached(self, application: Application) -> Bool {
  every index: Index {
    application.term(index) <= @term(index, application.key(index))
  }
}

// The application, asking for each of its keys in the present term.
pub fn Ledger.stamp(self, take application: Application) -> Application {
  claim result.has_same_form(application) and @has_reached(result)
  claim every index: Index { not @has_ended(index, result.tenure(index)) }

  terms = Terms {
    case: @term(:case, application.case),
    household: @term(:household, application.household),
    appointment: @term(:appointment, application.appointment),
  }

  Application { ..application, terms: if terms == Terms {} { none } else { Box.of(terms) } }
}

// Ends the terms in which an application that's now withdrawn had its unique keys.
pub fn Ledger.free_keys(edit self, leaver: Application, unique: [Index]) {
  proved require @has_reached(leaver)
  claim every other: Application {
    if (old self).has_reached(other) { @has_reached(other) }
  }

  claim every index: Index, tenure: Tenure {
    @has_ended(index, tenure)
      == ((old self).has_ended(index, tenure)
        or (unique.has(index) and tenure == leaver.tenure(index)))
  }

  if unique.has(:case) { @end(:case, leaver.tenure(:case)) }
  if unique.has(:household) { @end(:household, leaver.tenure(:household)) }
  if unique.has(:appointment) { @end(:appointment, leaver.tenure(:appointment)) }
}

fn Ledger.end(edit self, index: Index, tenure: Tenure) {
  if tenure.term == @term(index, tenure.key) { @terms[(index, tenure.key)] = tenure.term + 1 }
}
