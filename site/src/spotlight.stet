// Which panel is lit up in the drawing, the layout and the list. It's kept by its part, since a
// panel's number changes with the frame and the finish.
import ./rules/panels { Part }
import ./workshop

var pointed_at: Part? = none
var pinned: Part? = none

pub live panel = if find(@pointed_at) is none { find(@pinned) } else { find(@pointed_at) }

fn find(part: Part?) -> panels.Panel? { workshop.plan.panels.first_where(it => part == it.part) }

pub fn point_at(part: Part?) { @pointed_at = part }

// A click keeps a panel lit, for someone who's scrolling or has no mouse.
pub fn toggle_pin(part: Part?) {
  @pinned = if @pinned == part { none } else { part }
}

pub fn is_on(part: Part?) -> Bool { @panel is some(lit) and part == lit.part }

// Something in a drawing that belongs to a panel. The cutting list has buttons for the keyboard.
pub view Lightable(part: Part?, children: view(), ...g) {
  <g
    role="presentation"
    class.lit={is_on(part)}
    on.pointerenter={point_at(part)}
    on.pointerleave={point_at(none)}
    on.click={toggle_pin(part)}
    ...
  >
    children()
  </g>
}
