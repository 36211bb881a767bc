import ./cloth { Sample }
import ./frame { Frame }

fn sizes(frame: Frame, finish: Finish) -> List<Text> {
  panels_for(Job { frame, finish, cloth: Sample.linen.cloth(5000) }).map(
    panel => "{panel.number} {panel.part.label}: {panel.count} of {panel.width}x{panel.height}"
  )
}

expect sizes(:dining, Finish {}) == [
  "1 Inside back: 1 of 470x720",
  "2 Outside back: 1 of 470x630",
  "3 Back facing: 2 of 110x630",
  "4 Seat: 1 of 470x540",
  "5 Front border: 1 of 470x130",
  "6 Side border: 2 of 440x130",
]

expect sizes(:wing, Finish { cushions: :seat, back: :buttoned, piping: :bias }) == [
  "1 Inside back: 1 of 845x1175",
  "2 Outside back: 1 of 740x940",
  "3 Back facing: 2 of 110x940",
  "4 Seat: 1 of 740x680",
  "5 Front border: 1 of 540x160",
  "6 Inside arm: 2 of 680x660",
  "7 Outside arm: 2 of 610x280",
  "8 Arm scroll: 2 of 170x450",
  "9 Inside wing: 2 of 390x490",
  "10 Outside wing: 2 of 320x490",
  "11 Wing border: 2 of 100x780",
  "12 Seat cushion: 2 of 540x580",
  "13 Seat boxing: 2 of 1120x110",
  "14 Button covers: 1 of 150x250",
  "15 Piping: 1 of 720x720",
]

expect sizes(:club, Finish { cushions: :seat_and_back, skirt: :box_pleat })[10..] == [
  "11 Back cushion: 2 of 560x450",
  "12 Back boxing: 2 of 1010x110",
  "13 Skirt, front and back: 2 of 2280x170",
  "14 Skirt, side: 2 of 2190x170",
]

expect sizes(:slipper, Finish { skirt: :kick_pleat, piping: :straight })[6..] == [
  "7 Skirt, front and back: 2 of 800x210",
  "8 Skirt, side: 2 of 850x210",
  "9 Piping: 5 of 10x870",
]

expect piped_length(Chair.typical(:dining), Finish {}) == 1670 + 470 + 880

expect piped_length(Chair.typical(:wing), Finish { cushions: :seat_and_back })
  == 2560 + 540 + 2020 + 1560 + 4480 + 4840

test "a measured chair's panels, buttons and piping are worked out from its own measurements" {
  measured = Chair {
    frame: :wing,
    width: 661,
    depth: 700,
    back: 900,
    border: 180,
    leg: 200,
    arm: 320,
  }

  finish = Finish { cushions: :seat, back: :buttoned, skirt: :kick_pleat, piping: :straight }
  listed = panels_for(Job { frame: :wing, cloth: Sample.linen.cloth(5000), finish, measured })
  expect listed.map(panel => "{panel.part.label}: {panel.count} of {panel.width}x{panel.height}")
    == [
      "Inside back: 1 of 1001x1330",
      "Outside back: 1 of 861x1110",
      "Back facing: 2 of 110x1110",
      "Seat: 1 of 861x800",
      "Front border: 1 of 661x210",
      "Inside arm: 2 of 800x690",
      "Outside arm: 2 of 730x360",
      "Arm scroll: 2 of 170x530",
      "Inside wing: 2 of 390x580",
      "Outside wing: 2 of 320x580",
      "Wing border: 2 of 100x870",
      "Seat cushion: 2 of 661x700",
      "Seat boxing: 2 of 1361x110",
      "Skirt, front and back: 2 of 1061x220",
      "Skirt, side: 2 of 1010x220",
      "Button covers: 1 of 200x300",
      "Piping: 16 of 10x870",
    ]
}
