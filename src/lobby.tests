import ./samples { Choice, form }

type Action = enter(Choice, Choice, Choice) | open(pick: u8) | close(pick: u8)

// The model gives each application a list of the requests that it's waiting for.
test "an application waits for just the earlier requests that share a unique key with it" (
  actions: List<Action>,
  unique_indexes: List<Index>,
) {
  var lobby = Lobby(unique_indexes), awaited = Map<Application, List<Application>>()
  var unasked = List<Application>(), open = List<Application>()
  for receipt, action in actions {
    var let_in = Set<Application>()
    match action {
      :enter(case, household, appointment) => {
        newcomer = form(receipt, case, household, appointment)
        if not lobby.hold(newcomer) { let_in.add(newcomer) }
        unasked.push(newcomer)
        awaited[newcomer] = open.filter(
          leaver => unique_indexes.any(index => leaver.key(index) == newcomer.key(index))
        )
      }
      :open(pick) => if not unasked.is_empty() {
        leaver = unasked.remove(Int(pick) % unasked.size)
        lobby.open_request(leaver)
        open.push(leaver)
      }
      :close(pick) => if not open.is_empty() {
        lobby.close_request(open.remove(Int(pick) % open.size))
      }
    }

    while lobby.take_ready() is some(application) { expect let_in.add(application) }
    is_free = awaited.filter((_, leavers) => not leavers.any(leaver => open.has(leaver)))
    expect let_in == Set.of(is_free.keys())
    awaited.retain((application, _) => not let_in.has(application))
    expect lobby.held.size == awaited.size
  }
}
