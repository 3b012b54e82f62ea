// The office's record of which term each key is in.
//
// Nodes give a key to one application in each term, and never take that back. So a late packet of a
// rejected application always meets the same clash. A withdrawal frees a key by beginning its next
// term, which only the applications that are sent to the nodes after that can ask for.
import ./application { Application, Index, Tenure, Terms }

pub type Ledger { terms: Map<(Index, Text), Size> = Map() }

pub fn Ledger.new() -> Ledger { Ledger {} }

fn Ledger.term(self, index: Index, key: Str) -> Size {
  if @terms.is_empty() { 0 } else { @terms.get((index, key)) else 0 }
}

// The application, asking for each of its keys in the present term.
pub fn Ledger.stamp(self, take application: Application) -> Application {
  terms = Terms {
    case: @term(:case, application.case),
    household: @term(:household, application.household),
    appointment: @term(:appointment, application.appointment),
  }

  Application { ..application, terms: if terms == Terms {} { none } else { Box.of(terms) } }
}

// Ends the term in which an application that's now withdrawn had its key in this index.
pub fn Ledger.end(edit self, index: Index, tenure: Tenure) {
  if tenure.term == @term(index, tenure.key) { @terms[(index, tenure.key)] = tenure.term + 1 }
}
