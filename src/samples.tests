// Values that the tests of several modules share.
import ./application { Application }

// An application with numbered keys, so that equal numbers in a column are a shared key.
pub fn form(receipt: Int, case: Int, household: Int, appointment: Int) -> Application {
  Application { receipt, case: "C{case}", household: "H{household}", appointment: "A{appointment}" }
}
