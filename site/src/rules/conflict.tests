import ./change { Change }
import ./choice { Choice, Topic }
import ./cloth { Sample }
import ./finish { Finish }

fn ruled_out(
  frame: Frame,
  sample: Sample,
  finish: Finish = Finish { cushions: :seat },
) -> List<Choice> {
  job = Job { frame, cloth: sample.cloth(5000), finish }
  Topic.all
    .flat_map(topic => topic.choices())
    .filter(choice => not is_sound(Change.choose(choice).applied_to(job)))
}

test "each cloth closes off its own options" {
  expect ruled_out(:club, :rosette) == []
  expect ruled_out(:club, :tulip) == [:run(:sideways), :run(:either)]
  expect ruled_out(:club, :ticking) == [:back(:buttoned), :run(:sideways), :run(:either)]
  expect ruled_out(:club, :damask) == [:skirt(:box_pleat), :run(:sideways), :run(:either)]
  expect ruled_out(:club, :linen) == [:motif(:centered), :motif(:everywhere)]
  expect ruled_out(:club, :velvet)
    == [:skirt(:box_pleat), :motif(:centered), :motif(:everywhere), :run(:sideways), :run(:either)]
}

test "each frame closes off its own options" {
  expect ruled_out(:settee, :rosette) == [] and ruled_out(:slipper, :rosette) == []
  expect ruled_out(:wing, :rosette) == [:skirt(:kick_pleat), :skirt(:box_pleat), :piping(:straight)]
  expect ruled_out(:dining, :rosette, Finish {})
    == [:cushions(:seat), :cushions(:seat_and_back), :back(:buttoned), :platform(:plain)]
}

test "choices close off other choices" {
  expect ruled_out(:club, :rosette, Finish { cushions: :seat, back: :buttoned })
    == [:cushions(:seat_and_back), :motif(:centered), :motif(:everywhere)]
  expect ruled_out(:club, :rosette, Finish { cushions: :seat, platform: :plain })
    == [:cushions(:tight)]
}
