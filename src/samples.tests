// Values and types that the tests of several modules share.
import ./application { Application }

// An application with numbered keys, so that equal numbers in a column are a shared key.
pub fn form(receipt: Int, case: Int, household: Int, appointment: Int) -> Application {
  Application { receipt, case: "C{case}", household: "H{household}", appointment: "A{appointment}" }
}

// One of three things. With so few, generated steps often pick the same one.
pub type Choice = Int where 0 <= it <= 2

// Each of these counts as an ordinary space in a script.
pub const other_spaces: Str = "\u{a0}\u{1680}\u{2000}\u{2001}\u{2002}\u{2003}\u{2004}\u{2005}"
  + "\u{2006}\u{2007}\u{2008}\u{2009}\u{200a}\u{2028}\u{2029}\u{202f}\u{205f}\u{3000}"
