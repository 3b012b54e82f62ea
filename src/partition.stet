// One node's part of an index. It holds whole applications, so it's a part of a replica too.
import ./application { Application, Index }

// How far an application has got, as far as one node knows.
pub type Stage =
  | reserved  // It has its key here, and may yet clash further down the chain.
  | cleared   // It has all its keys, and the case node may or may not have heard.
  | filed     // It's accepted, and visible.

pub type Copies = Map<Application, Stage>

pub type Lookup =
  | found(List<Application>)
  | in_doubt  // The node can't be sure yet, so the caller has to ask again later.

pub type Partition {
  pub readonly index: Index,
  by_key: Map<Text, Copies> = Map(),
  pub readonly unsettled: Set<Application> = Set(),  // These are reserved or cleared.
}

pub fn Partition.new(index: Index) -> Partition { Partition { index } }

pub fn Partition.stage(self, application: Application) -> Stage? {
  (try @by_key.get(application.key(@index))).get(application)
}

// A stage never goes back, since news can arrive in any order.
pub fn Partition.advance(edit self, application: Application, stage: Stage) {
  if @stage(application) is some(current) and Int(current) >= Int(stage) { return }
  @by_key.get_or_insert(application.key(@index), Map())[application] = stage
  if stage is :filed { @unsettled.swap_remove(application) } else { @unsettled.add(application) }
}

pub fn Partition.release(edit self, application: Application) {
  key = application.key(@index)
  edit copies = @by_key.get(key) else return
  copies.swap_remove(application)
  if copies.is_empty() { @by_key.swap_remove(key) }
  @unsettled.swap_remove(application)
}

// Whether any application has this key, at any stage.
pub fn Partition.is_taken(self, key: Str) -> Bool { @by_key.has(key) }

pub fn Partition.filed_under(self, key: Str) -> List<Application> {
  copies = @by_key.get(key) else return []
  copies.filter((_, stage) => stage is :filed).keys()
}

// A cleared application can be neither shown nor left out, since it may be accepted already.
pub fn Partition.look_up(self, key: Str) -> Lookup {
  if @by_key.get(key) is some(copies) and copies.any((_, stage) => stage is :cleared) {
    return :in_doubt
  }

  :found(@filed_under(key))
}

pub fn Partition.copies(self) -> Copies { @copies_where((_, _) => true) }

pub fn Partition.copies_where(self, is_wanted: fn(Application, Stage) -> Bool) -> Copies {
  var wanted: Copies = Map()
  for _, copies in @by_key {
    for application, stage in copies {
      if is_wanted(application, stage) { wanted[application] = stage }
    }
  }

  wanted
}
