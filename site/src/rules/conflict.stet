// The ways in which a frame, the cloths and a finish rule one another out, whatever the length.
import ./cloth { Cloth }
import ./frame { Frame }
import ./job { Job }
import ./oversize { is_too_large_for_plain, too_tall_panel }

pub type Conflict =
  | turned_pattern
  | turned_stripe
  | turned_nap
  | too_tall_to_turn
  | no_motif
  | no_room_for_cushion
  | nothing_hides_seat
  | back_too_thin
  | buttoned_stripe
  | buttoned_motif
  | hidden_buttons
  | skirt_over_show_wood
  | pleated_nap
  | straight_round_wings
  | plain_back_too_large
  | plain_seat_too_large

pub fn Conflict.is_in(self, job: Job) -> Bool {
  (frame, cloth, finish) = (job.frame, job.cloth, job.finish)
  is_turned = finish.run != :upright
  is_centered = finish.motif != :as_it_falls
  is_buttoned = finish.back == :buttoned

  match self {
    :turned_pattern => is_turned and cloth.pattern == :upright
    :turned_stripe => is_turned and cloth.pattern == :stripe
    :turned_nap => is_turned and cloth.has_nap
    :too_tall_to_turn => too_tall_panel(job) is not none
    :no_motif => is_centered and cloth.pattern == :plain
    :no_room_for_cushion => finish.cushions != :tight and frame == :dining
    :nothing_hides_seat => finish.platform == :plain and finish.cushions == :tight
    :back_too_thin => is_buttoned and frame == :dining
    :buttoned_stripe => is_buttoned and cloth.pattern == :stripe
    :buttoned_motif => is_buttoned and is_centered
    :hidden_buttons => is_buttoned and finish.cushions == :seat_and_back
    :skirt_over_show_wood => finish.skirt != :bare and frame == :wing
    :pleated_nap => finish.skirt == :box_pleat and cloth.has_nap
    :straight_round_wings => finish.piping == :straight and frame.has_wings()
    :plain_back_too_large => is_too_large_for_plain(:outside_back, job)
    :plain_seat_too_large => is_too_large_for_plain(:seat, job)
  }
}

pub fn conflicts_in(job: Job) -> List<Conflict> { Conflict.all.filter(it => it.is_in(job)) }

// A sound job can be made, given enough cloth.
pub fn is_sound(job: Job) -> Bool {
  claim result == every conflict: Conflict { not conflict.is_in(job) }
  claim never panics

  not Conflict.all.any(it => it.is_in(job))
}

pub proof fn any_cloth_covers_any_frame(frame: Frame, cloth: Cloth) {
  claim is_sound(Job { frame, cloth })
}
