import ./cloth { Sample }
import ./finish { Finish }

type Step = request(Change) | accept(u8) | decline

const skirted = Job {
  frame: :club,
  cloth: Sample.linen.cloth(6000),
  finish: Finish { run: :sideways, skirt: :kick_pleat },
}

test "a conflicting frame waits for an answer, and drops only what conflicts" {
  var bench = Bench { job: skirted }
  bench.request(:frame(:wing))
  expect bench.job == skirted
  expect bench.question?.offers == [[Change.choose(:skirt(:bare))]]

  for _ in 0..2 {
    bench.accept([:choose(:skirt(:bare))])
    expect bench.job == Job { ..skirted, frame: :wing, finish: Finish { run: :sideways } }
    expect bench.question is none
  }
}

test "an answer that wasn't offered changes nothing, even if it would end the conflict" {
  var bench = Bench { job: skirted }
  bench.request(:frame(:wing))
  bench.accept([:frame(:settee)])
  expect bench.job == skirted and bench.question is none
}

test "changes that are asked for together are all made, or none is" {
  var bench = Bench { job: skirted }
  bench.make_all([:length(7000), :frame(:wing)])
  expect bench.job == skirted

  bench.make_all([:length(7000), :frame(:wing), :choose(:skirt(:bare))])
  expect bench.job
    == Job { frame: :wing, cloth: Sample.linen.cloth(7000), finish: Finish { run: :sideways } }
}

test "in any session, every question has an offer that can be taken" (steps: List<Step>) {
  var bench = Bench { job: skirted }
  for step in steps {
    match step {
      :request(wanted) => bench.request(wanted)
      :decline => bench.decline()
      :accept(pick) => {
        question = copy bench.question else continue
        bench.accept(question.offers[Int(pick) % question.offers.size])
        expect question.wanted.applied_to(bench.job) == bench.job
      }
    }

    expect bench.question?.offers != []
  }
}
