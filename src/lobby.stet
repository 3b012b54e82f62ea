// Where an application waits for the withdrawals that were asked for before it was handed in, if it
// shares a unique key with them. The nodes may not have heard of those yet, and would reject it.
//
// Each key that's being withdrawn has a queue, so the work doesn't grow with the number who wait.
import ./application { Application, Index }

type Place = request(receipt: Int) | applicant(Application)

pub type Lobby {
  unique: List<Index>,
  open: Set<Int> = Set(),  // The receipts whose withdrawal is neither done nor ignored yet.
  queues: Map<(Index, Text), Deque<Place>> = Map(),  // Each begins with a request that's open.
  pub readonly held: Map<Application, Int> = Map(),  // How many queues each one is still in.
  ready: Deque<Application> = Deque(),
}

pub fn Lobby.new(unique: [Index]) -> Lobby {
  claim result.held.is_empty()

  Lobby { unique: Index.all.filter(index => unique.has(index)) }
}

// Returns false if the application has nothing to wait for.
pub fn Lobby.hold(edit self, application: Application) -> Bool {
  claim every other: Application {
    @held.has(other) == ((result and other == application) or (old @held).has(other))
  }

  if @queues.is_empty() { return false }
  var joined = 0
  for index in @unique {
    edit queue = @queues.get((index, application.key(index))) else continue
    queue.push_back(:applicant(application))
    joined += 1
  }

  if joined > 0 { @held[application] = joined }
  joined > 0
}

pub fn Lobby.open_request(edit self, leaver: Application) {
  claim identical(@held, old @held)

  @open.add(leaver.receipt)
  for index in @unique {
    @queues.get_or_insert((index, leaver.key(index)), Deque()).push_back(:request(leaver.receipt))
  }
}

pub fn Lobby.close_request(edit self, leaver: Application) {
  claim every other: Application { @held.has(other) == (old @held).has(other) }

  @open.swap_remove(leaver.receipt)
  for index in copy @unique { @move_up(index, leaver.key(index)) }
}

// Lets everybody out of this key's queue who has no open request ahead of them.
fn Lobby.move_up(edit self, index: Index, key: Str) {
  claim every other: Application { @held.has(other) == (old @held).has(other) }

  edit queue = @queues[(index, key)]
  while queue.first() is some(place) {
    match place {
      :request(receipt) => if @open.has(receipt) { return }
      :applicant(application) => {
        @held[application] -= 1
        if @held[application] == 0 { @ready.push_back(application) }
      }
    }

    _ = queue.pop_front()
  }

  @queues.swap_remove((index, key))
}

// The next application that has nothing left to wait for.
pub fn Lobby.take_ready(edit self) -> Application? {
  claim if result is some(application) { (old @held).has(application) }
  claim every other: Application {
    @held.has(other) == ((old @held).has(other) and result != other)
  }

  application = try @ready.pop_front()
  _ = @held.swap_remove(application) else panic("whoever is ready is still held")
  application
}
