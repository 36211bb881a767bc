import ../rules/cloth { Sample }
import ../rules/jobs { DrawnJob, made_sound }
import ../rules/piece { Piece }
import ../rules/plan { plan_for }

test "a roll is broken between its pieces, and only if it's long" {
  meter = Piece { number: 1, width: 1300, height: 970 }
  ends = [6, 7, 9].map(count => {
    laid = layout.lay_out(Sample.velvet.cloth(9000), List.filled(count, meter))
    stretches_of(laid, span_for(laid, 9000)).map(stretch => stretch.end)
  })

  expect ends == [[6300], [4000, 8500], [4000, 8000, 12_500]]
}

test "the stretches run on from end to end, and each piece is tagged in one" (drawn: DrawnJob) {
  laid = plan_for(made_sound(drawn.job())).own
  span = span_for(laid, drawn.cloth.length)
  var reached = 0, tagged = List<Piece>()
  for stretch in stretches_of(laid, span) {
    expect stretch.start == reached and reached < stretch.end <= reached + span
    reached = stretch.end
    tagged += stretch.parts_to_tag(laid.cuts).map(cut => cut.piece)
  }

  expect reached >= laid.length and tagged.size == laid.cuts.size
  expect laid.cuts.all(cut => tagged.has(cut.piece))
}
