import ./change { Change }
import ./choice { Choice, Topic }
import ./cloth { Sample }
import ./finish { Finish }

fn ruled_out(
  frame: Frame,
  sample: Sample,
  finish: Finish = Finish { cushions: :seat },
) -> List<Choice> {
  job = Job { frame, cloth: sample.cloth(5000), finish }
  Topic.all
    .flat_map(topic => topic.choices())
    .filter(choice => not is_sound(Change.choose(choice).applied_to(job)))
}

test "each cloth closes off its own options" {
  expect ruled_out(:club, :rosette) == []
  expect ruled_out(:club, :tulip) == [:run(:sideways), :run(:either)]
  expect ruled_out(:club, :ticking) == [:back(:buttoned), :run(:sideways), :run(:either)]
  expect ruled_out(:club, :damask) == [:skirt(:box_pleat), :run(:sideways), :run(:either)]
  expect ruled_out(:club, :linen) == [:motif(:centered), :motif(:everywhere)]
  expect ruled_out(:club, :velvet)
    == [:skirt(:box_pleat), :motif(:centered), :motif(:everywhere), :run(:sideways), :run(:either)]
}

test "each frame closes off its own options" {
  expect ruled_out(:settee, :rosette) == [] and ruled_out(:slipper, :rosette) == []
  expect ruled_out(:wing, :rosette) == [:skirt(:kick_pleat), :skirt(:box_pleat), :piping(:straight)]
  expect ruled_out(:dining, :rosette, Finish {})
    == [:cushions(:seat), :cushions(:seat_and_back), :back(:buttoned), :platform(:plain)]
}

test "a plain panel has to fit the plain cloth one way round, down to the last millimeter" {
  // As cut, the wing chair's outside back is 77 by 97 cm, and the settee's is 163 by 81.
  // With a depth of 70 cm, the club chair's seat is 79 by 83, and the settee's is 163 by 83.
  (frame, finish, least, conflict) = each(
    (Frame.wing, Finish { outside_back: :plain }, 770, Conflict.plain_back_too_large),
    (Frame.settee, Finish { outside_back: :plain }, 810, Conflict.plain_back_too_large),
    (Frame.club, Finish { cushions: :seat, platform: :plain }, 790, Conflict.plain_seat_too_large),
    (
      Frame.settee,
      Finish { cushions: :seat, platform: :plain },
      830,
      Conflict.plain_seat_too_large,
    ),
  )

  job = Change.measure(:depth, 700)
    .applied_to(Job { frame, cloth: Sample.tulip.cloth(5000), finish })
  expect is_sound(Job { ..job, plain_width: least })
  expect conflicts_in(Job { ..job, plain_width: least - 1 }) == [conflict]
}

test "choices close off other choices" {
  expect ruled_out(:club, :rosette, Finish { cushions: :seat, back: :buttoned })
    == [:cushions(:seat_and_back), :motif(:centered), :motif(:everywhere)]
  expect ruled_out(:club, :rosette, Finish { cushions: :seat, platform: :plain })
    == [:cushions(:tight)]
}
