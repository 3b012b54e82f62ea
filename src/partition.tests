import ./samples { form }

test "an application is hidden, then in doubt, and then visible" {
  var partition = Partition(:household)
  ada = form(1, 1, 1, 1)
  partition.advance(ada, :reserved)
  expect partition.is_taken(ada.tenure(:household)) and partition.look_up(:household, "H1") == []
  partition.advance(ada, :cleared)
  expect partition.look_up(:household, "H1") is none and partition.unsettled.keys() == [ada]
  partition.advance(ada, :filed)
  expect partition.look_up(:household, "H1") == [ada] and partition.unsettled.is_empty()
  expect partition.look_up(:household, "C1") == []
}

test "old news doesn't move a stage back" {
  var partition = Partition(:case)
  ada = form(1, 1, 1, 1)
  partition.advance(ada, :filed)
  partition.advance(ada, each(Stage.reserved, Stage.cleared, Stage.filed))
  expect partition.stage(ada) == :filed and partition.unsettled.is_empty()
}

test "a key is free once its last reservation is released" {
  var partition = Partition(:household)
  (ada, ben) = (form(1, 1, 1, 1), form(2, 2, 1, 2))
  partition.advance(ada, :reserved)
  partition.advance(ben, :reserved)
  partition.release(ada)
  expect partition.is_taken(ada.tenure(:household))
  expect partition.copies().keys() == [ben]
  partition.release(ben)
  expect not partition.is_taken(ada.tenure(:household)) and partition.unsettled.is_empty()
}

test "a copy that's leaving is hidden, and then only a note is left, which no news changes" {
  var partition = Partition(:household)
  (ada, ben) = (form(1, 1, 1, 1), form(2, 2, 1, 2))
  for application in [ada, ben] { partition.advance(application, :filed) }
  partition.advance(ada, :leaving)
  partition.advance(ada, each(Stage.reserved, Stage.cleared, Stage.filed))
  expect partition.look_up(:household, "H1") == [ben] and partition.unsettled.keys() == [ada]
  expect partition.copies()[ada] == :leaving

  partition.advance(ada, :withdrawn)
  partition.advance(ada, each(Stage.all))
  expect partition.stage(ada) == :withdrawn and partition.unsettled.is_empty()
  expect partition.look_up(:household, "H1") == [ben] and partition.copies().keys() == [ben]
}

test "a lookup by another index's key shows what's filed, and doubts what's cleared" {
  var partition = Partition(:appointment)
  (ada, ben, cy) = (form(1, 1, 1, 1), form(2, 2, 1, 2), form(3, 3, 2, 3))
  for application in [ada, cy] { partition.advance(application, :filed) }
  stage = each(Stage.all)
  partition.advance(ben, stage)
  expected: List<Application>? = match stage {
    :cleared => none
    :filed => [ada, ben]
    :reserved | :leaving | :withdrawn => [ada]
  }

  expect partition.look_up(:household, "H1") == expected
  expect partition.look_up(:household, "H2") == [cy]
  expect partition.look_up(:case, "H1") == [] and partition.look_up(:case, "A1") == []
}
