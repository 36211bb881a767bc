// The claims say which conflict closes an option, and what frees it. These read the words for both.
import test_tabs { css, open_tab }
import ./helpers { chosen, closed, enter, is_asking, notes, offers, open_saved, take_offer }
import ./rules/cloth { Cloth, Sample }
import ./rules/finish { Finish }
import ./rules/frame { Frame }
import ./rules/jobs { job_from_seed }
import ./rules/plan { length_needed }

// A job in which this conflict alone closes an option.
table closing(conflict: Conflict) -> (Frame, Sample, Finish, Literal) {
  :turned_pattern       => (:dining, :tulip, Finish {}, "Sideways")
  :turned_stripe        => (:dining, :ticking, Finish {}, "Sideways")
  :turned_nap           => (:dining, :velvet, Finish {}, "Whichever way fits")
  :too_tall_to_turn     => (:slipper, :linen, Finish {}, "Sideways")
  :no_motif             => (:dining, :linen, Finish {}, "Centered on every panel")
  :no_room_for_cushion  => (:dining, :linen, Finish {}, "Seat cushion")
  :nothing_hides_seat   => (:slipper, :linen, Finish {}, "Plain cloth beneath")
  :back_too_thin        => (:dining, :linen, Finish {}, "Deep buttoning")
  :buttoned_stripe      => (:slipper, :ticking, Finish {}, "Deep buttoning")
  :buttoned_motif       => (:slipper, :tulip, Finish { back: :buttoned }, "Centered on back and seat")
  :hidden_buttons       => (:slipper, :linen, Finish { cushions: :seat_and_back }, "Deep buttoning")
  :skirt_over_show_wood => (:wing, :linen, Finish {}, "Kick pleats")
  :pleated_nap          => (:dining, :velvet, Finish {}, "Box pleats")
  :straight_round_wings => (:wing, :linen, Finish {}, "Straight piping")
  :plain_back_too_large => (:wing, :linen, Finish {}, "Plain cloth behind")
  :plain_seat_too_large => (:settee, :linen, Finish { cushions: :seat }, "Plain cloth beneath")
}

// Words that are in this conflict's reason and no other, and the remedy.
table wording(conflict: Conflict) -> (Literal, Literal) {
  :turned_pattern       => ("lie on its side", "Change to the rosette cloth")
  :turned_stripe        => ("run across", "Change to the rosette cloth")
  :turned_nap           => ("smooth down", "Change to the linen cloth")
  :too_tall_to_turn     => ("inside back won’t fit", "Change to the dining chair")
  :no_motif             => ("no motif", "Change to the rosette cloth")
  :no_room_for_cushion  => ("too high", "Change to the slipper chair")
  :nothing_hides_seat   => ("would show", "Have just a seat cushion")
  :back_too_thin        => ("thinly stuffed", "Change to the slipper chair")
  :buttoned_stripe      => ("crooked", "Change to the rosette cloth")
  :buttoned_motif       => ("swallow", "Leave off the buttoning")
  :hidden_buttons       => ("hide deep buttoning", "Have just a seat cushion")
  :skirt_over_show_wood => ("polished legs", "Change to the club chair")
  :pleated_nap          => ("crush", "Change to the linen cloth")
  :straight_round_wings => ("puckers", "Change to the club chair")
  :plain_back_too_large => ("outside back won’t fit plain cloth 75", "Use plain cloth 77 cm wide")
  :plain_seat_too_large => ("seat won’t fit plain cloth 75", "Use plain cloth 83 cm wide")
}

test "each conflict gives its own reason, and a remedy that gets the option" with test_tabs {
  set_time_limit(120s)
  conflict = each(Conflict.all)
  (frame, sample, finish, option) = closing(conflict)
  (because, remedy) = wording(conflict)
  var job = Job { frame, cloth: sample.cloth(30_000), finish }
  if conflict == :too_tall_to_turn { job.cloth.width = 750 }
  if conflict is :plain_back_too_large | :plain_seat_too_large { job.plain_width = 750 }
  if conflict == :plain_seat_too_large { job = Change.measure(:depth, 700).applied_to(job) }

  tab = open_saved(job)
  written = notes(tab, option)
  expect written[0].contains(because) and written[1..] == ["To free it: {remedy}."]

  tab.click(option)
  take_offer(tab, remedy)
  expect chosen(tab).has(option) and not is_asking(tab)
}

test "someone who has measured a linen is told that it would take another one" with test_tabs {
  tab = open_tab("/")
  for step in ["As it falls", "Linen", "Has a nap"] { tab.click(step) }
  enter(tab, "Usable width", "120")
  expect notes(tab, "Sideways")[1]
    == "To free it: Change to another linen cloth (140 cm wide, no nap)."
}

test "an offer of another cloth names each entry that it would replace" with test_tabs {
  set_time_limit(120s)
  as_it_came = each(Sample.linen, Sample.rosette, Sample.tulip).cloth(30_000)
  entered = each(
    Cloth { ..as_it_came, width: 900 },
    Cloth { ..as_it_came, has_nap: true },
    Cloth { ..as_it_came, pattern: :stripe, repeat_across: 333 },
    Cloth { ..as_it_came, pattern: :upright, repeat_along: 555, width: 2800 },
  )

  tab = open_saved(Job { frame: :wing, cloth: entered })
  tab.click("Sideways")
  offer = offers(tab).last_where(it => it.contains(" cloth")) else panic("a cloth is offered")
  take_offer(tab, offer)

  if entered.width != as_it_came.width {
    expect offer.contains("{tab.value("Usable width")} cm wide")
  }

  if entered.pattern != as_it_came.pattern {
    expect offer.contains(tab.value("Pattern").replace("_", "-"))
  }

  if entered.repeat_along != as_it_came.repeat_along {
    expect offer.contains("{tab.value("Repeat along")} cm repeat along")
  }

  if entered.repeat_across != as_it_came.repeat_across {
    expect offer.contains("{tab.value("Repeat across")} cm repeat across")
  }

  expect offer.contains("no nap") == (entered.has_nap and not tab.is_checked("Has a nap"))
}

test "two closed options that each name the other aren't a dead end" with test_tabs {
  finish = Finish { motif: :centered, outside_back: :plain }
  tab = open_saved(Job { frame: :wing, cloth: Sample.tulip.cloth(4300), finish })
  expect notes(tab, "Seat cushion")[1] == "To free it: Put plain cloth under the cushion."
  expect notes(tab, "Plain cloth beneath")[1] == "To free it: Have just a seat cushion."
  expect tab.has_text(css("aside"), "Press a crossed-out option")
}

test "doing as the page says gets any closed option, with no cloth to spare" with test_tabs {
  set_time_limit(120s)
  var job = job_from_seed(each(0..4))
  job.cloth.length = length_needed(job)
  tab = open_saved(job)
  expect not closed(tab).is_empty() and tab.has_text(css("aside"), "Press a crossed-out option")
  for option in closed(tab) {
    written = notes(tab, option)[1]
    tab.click(option)
    first = offers(tab)[0]
    expect written == "To free it: {first}."
    take_offer(tab, first)
    expect chosen(tab).has(option) and not is_asking(tab)
    tab.press("ctrl+z")
  }
}
