// These tests play a hostile network, and check the rules in NOTES.md after every event.
import random
import ./samples { form }

// A cluster, and what the outside world has seen of it.
type Trial {
  cluster: Cluster,
  submitted: Set<Application> = Set(),
  accepted: Set<Application> = Set(),  // By a verdict, or by showing up in any index.
  rejected: Set<Application> = Set(),
}

fn Trial.record(edit self, verdict: Verdict?) {
  match verdict {
    none => {}
    some(:accepted(application)) => @accepted.add(application)
    some(:rejected(application, clash)) => {
      expect clash.holder != application and @accepted.has(clash.holder)
      expect @cluster.layout.unique.has(clash.index)
      expect clash.holder.key(clash.index) == application.key(clash.index)
      @rejected.add(application)
    }
  }
}

fn Trial.submit(edit self, application: Application) {
  @submitted.add(application)
  verdict = @cluster.submit(application)
  @record(verdict)
  @check_rules()
}

fn Trial.deliver(edit self, position: Size) {
  verdict = @cluster.deliver(position)
  @record(verdict)
  @check_rules()
}

fn Trial.check_rules(edit self) {
  for index in Index.all {
    for application in @submitted {
      key = application.key(index)
      :found(shown) = @cluster.look_up(index, key) else continue
      expect shown.all(each_shown => each_shown.key(index) == key)
      if @accepted.has(application) { expect shown.has(application) }
      @accepted.extend(shown)
    }
  }

  expect @submitted.has_all(@accepted) and not @accepted.has_any(@rejected)
  for index in @cluster.layout.unique {
    for one in @accepted {
      expect @accepted.count(other => other.key(index) == one.key(index)) == 1
    }
  }
}

// Lets the network behave, and checks that everything is then decided, released and filed.
fn Trial.settle(edit self) {
  for _ in 0..10 + @submitted.size {
    for application in @undecided() { @submit(application) }
    for id in @cluster.layout.nodes() { @cluster.fire_timer(id) }
    while not @cluster.packets.is_empty() {
      @deliver(0)
      @cluster.discard(0)
    }
  }

  expect @cluster.is_quiet() and @undecided().is_empty()
  for id, node in @cluster.nodes {
    held = node.partition.copies_where((_, _) => true)
    expect held.all((_, stage) => stage is :filed)
    expect Set.of(held.keys())
      == @accepted.filter(application => @cluster.layout.home(id.index, application) == id)
  }
}

fn Trial.undecided(self) -> List<Application> {
  @submitted.difference(@accepted).difference(@rejected).keys()
}

fn Trial.misbehave(edit self, edit rng: random.Rng, forms: [Application]) {
  ids = @cluster.layout.nodes()
  match rng.below(20) {
    0..=2 => @submit(forms[rng.below(forms.size)])
    3..=5 => @cluster.fire_timer(ids[rng.below(ids.size)])
    else => if not @cluster.packets.is_empty() {
      // Favoring the newest packet leaves the others to arrive very late.
      newest = @cluster.packets.size - 1
      position = if rng.chance(0.6) { newest } else { rng.between(0, newest) }
      if rng.chance(0.85) { @deliver(position) }
      if rng.chance(0.75) { @cluster.discard(position) }
    }
  }
}

test "the rules hold on a hostile network" (seed: u64) {
  var rng = random.stream(seed, each(0..4))
  unique_indexes = Index.all.filter(_ => rng.chance(0.7))
  layout = Layout { nodes_per_index: rng.between(1, 3), unique: unique_indexes }
  forms = List.filled_by(6, receipt => form(receipt, rng.below(4), rng.below(3), rng.below(3)))
  var trial = Trial { cluster: Cluster(layout) }
  for _ in 0..250 { trial.misbehave(edit rng, forms) }
  trial.settle()
}

test "a request that arrives after its rejection leaves no reservation behind" {
  var trial = Trial { cluster: Cluster(Layout { nodes_per_index: 1, unique: Index.all }) }
  (ada, ben) = (form(1, 1, 1, 1), form(2, 2, 2, 1))
  trial.submit(ada)
  trial.settle()
  trial.submit(ben)
  for position in 0..4 { trial.deliver(position) }
  expect trial.rejected.has(ben)

  trial.deliver(0)
  while not trial.cluster.packets.is_empty() { trial.cluster.discard(0) }
  expect not trial.cluster.is_quiet()
  trial.settle()
}
