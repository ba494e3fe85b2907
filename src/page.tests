import ./board { standard_frame, standard_rectangle }

fn paper_for(set: DominoSet, paper: Paper) -> Text {
  plan(set, standard_rectangle(set).outer, paper, has_labels: false).paper_size(paper)
}

test "sets up to double-nine fit ordinary paper, as a rectangle or a frame" {
  set = each(2..=9)
  paper = each(Paper.all)
  frame = standard_frame(set) else panic("the set has a frame")
  outer = each(frame, standard_rectangle(set)).outer
  expect plan(set, outer, paper, has_labels: each(false, true)).width == paper.width
}

test "larger sets get larger paper" {
  expect paper_for(6, :letter) == "8.5 x 11 inch" and paper_for(6, :a4) == "210 x 297 mm"
  expect paper_for(12, :letter) == "11 x 17 inch" and paper_for(12, :a4) == "297 x 420 mm"
}

test "the usual puzzle's numbers are over 30 points" {
  expect plan(6, standard_rectangle(6).outer, each(Paper.all), has_labels: false).board_font > 30
}

test "every board finds some paper" (set: DominoSet, outer: Extent, paper: Paper) {
  expect plan(set, outer, paper, has_labels: each(false, true)).square >= 30
}

test "paper grows by doubling" {
  strips = [8, 20, 30, 50].map(columns => Extent { columns, rows: 1 })
  expect strips.map(outer => plan(6, outer, :letter, has_labels: false).paper_size(:letter))
    == ["8.5 x 11 inch", "11 x 17 inch", "17 x 22 inch", "22 x 34 inch"]
  expect strips[..3].map(outer => plan(6, outer, :a4, has_labels: false).paper_size(:a4))
    == ["210 x 297 mm", "297 x 420 mm", "420 x 594 mm"]
}
