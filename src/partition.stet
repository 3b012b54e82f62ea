// One node's part of an index. It holds whole applications, so it's a part of a replica too.
import ./application { Application, Index, Tenure }

// How far an application has got, as far as one node knows.
pub type Stage =
  | reserved   // It has its key here, and may yet clash further down the chain.
  | cleared    // It has all its keys, and the case node may or may not have heard.
  | filed      // It's accepted, and visible.
  | leaving    // It's being withdrawn, and the nodes further down may not have heard.
  | withdrawn  // Only a note is left, so that no late packet can bring it back or let a rival in.

pub type Copies = Map<Application, Stage>

pub type Partition {
  pub readonly index: Index,
  by_key: Map<Text, Copies> = Map(),
  // These are apart, so that lookups don't slow down.
  notes: Map<Tenure, Set<Application>> = Map(),
  pub readonly unsettled: Set<Application> = Set(),
}
  claim every key, copies in @by_key {
    not copies.is_empty() and every application, stage in copies {
      application.key(@index) == key and stage is not :withdrawn and not @has_note(application)
    }
  }

  claim every tenure, noted in @notes {
    not noted.is_empty() and every application in noted { application.tenure(@index) == tenure }
  }

  // A node sends reminders for just these, so a reservation that was left out would stay for good.
  claim every application: Application {
    @unsettled.has(application) == (@stage(application) is some(:reserved | :cleared | :leaving))
  }

pub fn Partition.new(index: Index) -> Partition {
  claim result.index == index
  claim every application: Application { result.stage(application) is none }

  Partition { index }
}

pub fn Partition.stage(self, application: Application) -> Stage? {
  if @has_note(application) { return :withdrawn }
  (try @by_key.get(application.key(@index))).get(application)
}

fn Partition.has_note(self, application: Application) -> Bool {
  if @notes.is_empty() { return false }  // This saves building the tenure.
  @notes.get(application.tenure(@index)) is some(noted) and noted.has(application)
}

// Only an accepted application gets to these stages.
pub spec fn was_filed(stage: Stage?) -> Bool { stage is some(:filed | :leaving | :withdrawn) }

pub spec fn further(current: Stage?, news: Stage) -> Stage {
  if current is some(stage) and Int(stage) >= Int(news) { stage } else { news }
}

// A stage never goes back, since news can arrive in any order.
pub fn Partition.advance(edit self, application: Application, stage: Stage) {
  claim @index == old @index
  claim @stage(application) == further((old self).stage(application), stage)
  claim every other: Application {
    other == application or @stage(other) == (old self).stage(other)
  }

  if @stage(application) is some(current) and Int(current) >= Int(stage) { return }
  if stage is :withdrawn {
    @release(application)
    @notes.get_or_insert(application.tenure(@index), Set()).add(application)
    return
  }

  @by_key.get_or_insert(application.key(@index), Map())[application] = stage
  if stage is :filed { @unsettled.swap_remove(application) } else { @unsettled.add(application) }
}

pub fn Partition.release(edit self, application: Application) {
  proved require @stage(application) != :withdrawn
  claim @index == old @index
  claim @stage(application) is none
  claim every other: Application {
    other == application or @stage(other) == (old self).stage(other)
  }

  key = application.key(@index)
  edit copies = @by_key.get(key) else return
  copies.swap_remove(application)
  if copies.is_empty() { @by_key.swap_remove(key) }
  @unsettled.swap_remove(application)
}

// Whether any application has this key in this term, at any stage.
pub fn Partition.is_taken(self, tenure: Tenure) -> Bool {
  claim result == any application: Application {
    application.tenure(@index) == tenure and @stage(application) is not none
  }

  if @notes.has(tenure) { return true }
  @by_key.get(tenure.key) is some(copies)
    and copies.any((held, _) => held.term(@index) == tenure.term)
}

// An application with this tenure that the node knows was accepted, even if it's withdrawn now.
pub fn Partition.holder(self, tenure: Tenure) -> Application? {
  claim if result is some(holder) {
    holder.tenure(@index) == tenure and was_filed(@stage(holder))
  }

  claim every application: Application {
    if application.tenure(@index) == tenure and was_filed(@stage(application)) {
      result is not none
    }
  }

  if @notes.get(tenure) is some(noted) { return noted.key_at(0) }
  for held, stage in try @by_key.get(tenure.key) {
    if held.term(@index) == tenure.term and stage is :filed | :leaving { return held }
  }

  none
}

// The records with this key, or none if that's in doubt. For a key of its own index, it reads only
// what it has under the key. For another index's, it has to read every copy.
pub fn Partition.look_up(self, index: Index, key: Str) -> List<Application>? {
  claim (result is none) == @doubts(index, key)
  claim if result is some(shown) {
    every application: Application {
      shown.has(application) == (application.key(index) == key and @stage(application) == :filed)
    }
  }

  if index == @index { return records_among(@by_key.get(key) else return []) }
  records_among(@copies_where((application, _) => application.key(index) == key))
}

// A cleared application can be neither shown nor left out, since it may be accepted already.
fn records_among(copies: Copies) -> List<Application>? {
  if copies.any((_, stage) => stage is :cleared) { return none }
  copies.filter((_, stage) => stage is :filed).keys()
}

pub spec fn Partition.doubts(self, index: Index, key: Str) -> Bool {
  any application: Application {
    application.key(index) == key and @stage(application) == :cleared
  }
}

// A note isn't a copy, so these two leave the notes out.
pub fn Partition.copies(self) -> Copies { @copies_where((_, _) => true) }

pub fn Partition.copies_where(self, is_wanted: fn(Application, Stage) -> Bool) -> Copies {
  claim every application: Application {
    result.get(application)
      == if @stage(application) is some(stage)
          and stage is not :withdrawn
          and is_wanted(application, stage) {
            stage
          } else {
            none
          }
  }

  var wanted: Copies = Map()
  for _, copies in @by_key {
    invariant every other: Application {
      wanted.get(other)
        == if not _rest.has(other.key(@index))
            and @stage(other) is some(held)
            and held is not :withdrawn
            and is_wanted(other, held) {
              held
            } else {
              none
            }
    }

    spec earlier = wanted
    for application, stage in copies {
      invariant every other: Application {
        wanted.get(other)
          == if not _rest.has(other)
              and copies.get(other) is some(held)
              and is_wanted(other, held) {
                held
              } else {
                earlier.get(other)
              }
      }

      if is_wanted(application, stage) { wanted[application] = stage }
    }
  }

  wanted
}

pub fn Partition.add_notes_where(self, edit copies: Copies, is_wanted: fn(Application) -> Bool) {
  claim every application: Application {
    copies.get(application)
      == if @stage(application) == :withdrawn and is_wanted(application) {
        :withdrawn
      } else {
        (old copies).get(application)
      }
  }

  for _, noted in @notes {
    invariant every other: Application {
      copies.get(other)
        == if not _rest.has(other.tenure(@index)) and @has_note(other) and is_wanted(other) {
          :withdrawn
        } else {
          (old copies).get(other)
        }
    }

    spec earlier = copies
    for application in noted {
      invariant every other: Application {
        copies.get(other)
          == if not _rest.has(other) and noted.has(other) and is_wanted(other) {
            :withdrawn
          } else {
            earlier.get(other)
          }
      }

      if is_wanted(application) { copies[application] = :withdrawn }
    }
  }
}
