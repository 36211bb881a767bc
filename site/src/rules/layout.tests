import random
import ./cloth { Sample }
import ./job { Job }
import ./jobs { DrawnJob, job_from_seed, made_sound }
import ./piece { Point }
import ./plan { plan_for }

const linen = Sample.linen.cloth(5000)
const tulip = Sample.tulip.cloth(5000)

fn piece_of(width: Int, height: Int) -> Piece { Piece { number: 1, width, height } }

expect lay_out(linen, []).length == 0

test "two pieces share the width only if their seam allowances fit too" {
  expect lay_out(linen, [piece_of(670, 500), piece_of(670, 500)]).length == 530
  expect lay_out(linen, [piece_of(671, 500), piece_of(670, 500)]).length == 1060
}

test "a piece is turned to save cloth, unless the cloth has a nap or a direction" {
  strip = Piece { ..piece_of(100, 1000), heading: none }
  lengths = Sample.all.map(sample => lay_out(sample.cloth(5000), [strip]).length)
  expect lengths == [1030, 1030, 130, 1030, 1030, 130]
}

test "a centered piece waits for its motif, and a small piece fills the gap before it" {
  centered = Piece { ..piece_of(600, 600), motif: Point { right: 300, down: 300 } }
  layout = lay_out(tulip, [piece_of(1300, 200), centered])

  // The motifs are at 210, 630 and so on along the roll, and at 0, 350 and so on across it.
  expect layout.cuts.map(cut => cut.area) == [
    Area { start: 315, end: 945, near: 35, far: 665 },
    Area { start: 0, end: 230, near: 0, far: 1330 },
  ]
  expect layout.length == 945
}

test "a piece that lies sideways has its top toward the far selvedge" {
  motif = Point { right: 150, down: 50 }
  piece = Piece { ..piece_of(300, 400), heading: :sideways, motif }
  layout = lay_out(Sample.rosette.cloth(5000), [piece])
  expect layout.cuts[0].area == Area { start: 135, end: 465, near: 135, far: 565 }
}

// A slow model of laying pieces in a given order. Each takes the first place that's free.
fn modeled_length(cloth: Cloth, pieces: [Piece]) -> Int {
  var taken = List<Area>()
  for piece in pieces {
    places = Heading.all
      .filter(heading => piece.can_lie(cloth, heading))
      .map(heading => first_free_place(piece, heading, cloth, taken))
    taken.push(places.min_by(it => it.end) else panic("it can be cut"))
  }

  taken.map(it => it.end).max() else 0
}

fn first_free_place(piece: Piece, heading: Heading, cloth: Cloth, taken: [Area]) -> Area {
  for after in ([0] + taken.map(it => it.end)).sorted() {
    start = piece.line_up_along(cloth, heading, after)
    end = start + piece.cut_along(heading)
    abreast = taken.filter(it => it.start < end and start < it.end)
    for beside in ([0] + abreast.map(it => it.far)).sorted() {
      near = piece.line_up_across(cloth, heading, beside)
      far = near + piece.cut_across(heading)
      if far <= cloth.width and abreast.all(it => far <= it.near or it.far <= near) {
        return Area { start, end, near, far }
      }
    }
  }

  panic("there's room beyond the last piece")
}

fn as_listed(laid: Layout) -> List<Piece> {
  laid.cuts.map(cut => cut.piece).sorted_by(it => (it.number, it.twin, it.section else 0, it.chair))
}

test "in any order, each piece takes the first place that's free" (drawn: DrawnJob, seed: u8) {
  set_time_limit(120s)
  var order = as_listed(plan_for(made_sound(drawn.job())).own), rng = random.new(seed)
  rng.shuffle(edit order)
  expect lay_in_order(drawn.cloth, order).length == modeled_length(drawn.cloth, order)
}

test "neither roll is longer than with its pieces laid largest first, by any measure" (
  drawn: DrawnJob,
) {
  set_time_limit(120s)
  planned = plan_for(made_sound(drawn.job()))
  for laid in [planned.own, planned.plain] {
    pieces = as_listed(laid)
    for order in [
      pieces.sorted_by(it => -it.width * it.height),
      pieces.sorted_by(it => -it.height),
      pieces.sorted_by(it => -it.width),
      pieces.sorted_by(it => -it.width - it.height),
      pieces.sorted_by(it => -max(it.width, it.height)),
    ] {
      expect laid.length <= modeled_length(laid.cloth, order)
    }
  }
}

test "shuffling a sample job's pieces a hundred times seldom saves 30 cm" {
  set_time_limit(120s)
  var rng = random.new(1), beaten = 0
  for seed in 0..300 {
    cloth = Sample.all[seed % Sample.all.size].cloth(5000)
    laid = plan_for(made_sound(Job { ..job_from_seed(seed), cloth })).own
    var order = as_listed(laid), shortest = laid.length
    for _ in 0..100 {
      rng.shuffle(edit order)
      shortest = min(shortest, lay_in_order(cloth, order).length)
    }

    if shortest <= laid.length - 300 { beaten += 1 }
  }

  expect beaten <= 6
}
