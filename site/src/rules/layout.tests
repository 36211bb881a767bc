import ./cloth { Sample }
import ./piece { Point }

const linen = Sample.linen.cloth(5000)
const tulip = Sample.tulip.cloth(5000)

fn piece_of(width: Int, height: Int) -> Piece { Piece { number: 1, width, height } }

expect lay_out(linen, []).length == 0

test "two pieces share the width only if their seam allowances fit too" {
  expect lay_out(linen, [piece_of(670, 500), piece_of(670, 500)]).length == 530
  expect lay_out(linen, [piece_of(671, 500), piece_of(670, 500)]).length == 1060
}

test "a piece is turned to save cloth, unless the cloth has a nap or a direction" {
  strip = Piece { ..piece_of(100, 1000), heading: none }
  lengths = Sample.all.map(sample => lay_out(sample.cloth(5000), [strip]).length)
  expect lengths == [1030, 1030, 130, 1030, 1030, 130]
}

test "a centered piece waits for its motif, and a small piece fills the gap before it" {
  centered = Piece { ..piece_of(600, 600), motif: Point { right: 300, down: 300 } }
  layout = lay_out(tulip, [piece_of(1300, 200), centered])

  // The motifs are at 210, 630 and so on along the roll, and at 0, 350 and so on across it.
  expect layout.cuts.map(cut => cut.area) == [
    Area { start: 315, end: 945, near: 35, far: 665 },
    Area { start: 0, end: 230, near: 0, far: 1330 },
  ]
  expect layout.length == 945
}

test "a piece that lies sideways has its top toward the far selvedge" {
  motif = Point { right: 150, down: 50 }
  piece = Piece { ..piece_of(300, 400), heading: :sideways, motif }
  layout = lay_out(Sample.rosette.cloth(5000), [piece])
  expect layout.cuts[0].area == Area { start: 135, end: 465, near: 135, far: 565 }
}
