// Helpers that write a script from generated actions.
import ../application { Index }
import ../samples { Choice }

// Keys are compared exactly, so two of these differ only in their case.
pub const few_keys: List<Text> = ["k", "K", "k#"]

pub type Action = apply(Choice, Choice, Choice) | crash(Index, node: u8) | wait(ticks: u8)
pub type Actions = List<Action> where it.size <= 30
pub type FewNodes = Int where 1 <= it <= 5

pub data WrittenScript {
  lines: List<Text> = [],        // Each ends with its LF.
  forms: List<List<Text>> = [],  // The three keys of each application.
  victims: Set<Text> = Set(),    // The nodes that crash.
}

// If no index is spared, a run may stop for a lost partition. Short waits make that likelier.
pub fn write_script(
  actions: Actions,
  nodes: FewNodes,
  spared: Index?,
  longest_wait: u8 = 31,
) -> WrittenScript {
  var script = WrittenScript {}
  for action in actions {
    match action {
      :apply(case, household, appointment) => {
        keys = [case, household, appointment].map(choice => few_keys[choice])
        script.lines.push("apply {keys.join(" ")}\n")
        script.forms.push(keys)
      }
      :crash(index, node) => if index != spared {
        victim = "{index.name}/{Int(node) % nodes}"
        script.lines.push("crash {victim}\n")
        script.victims.add(victim)
      }
      :wait(ticks) => script.lines.push("wait {Int(ticks) % (Int(longest_wait) + 1)}\n")
    }
  }

  script
}

pub fn find_every_key() -> Text {
  Index.all.flat_map(index => few_keys.map(key => "find {index.name} {key}\n")).join("")
}
