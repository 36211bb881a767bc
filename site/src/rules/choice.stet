// One option for one part of the finish, so that all the options can be handled alike.
import ./finish { Back, Cushions, Finish, Motif, Piping, Run, Skirt, Source }

pub table Topic | label: Str {
  cushions      | "Cushions"
  back          | "Buttoning"
  skirt         | "Skirt"
  piping        | "Piping"
  motif         | "Motif"
  run           | "Run of the cloth"
  outside_back  | "Outside back"
  platform      | "Under the cushion"
}

pub type Choice =
  | run(Run)
  | motif(Motif)
  | cushions(Cushions)
  | back(Back)
  | skirt(Skirt)
  | piping(Piping)
  | outside_back(Source)
  | platform(Source)

pub fn Choice.topic(self) -> Topic {
  match self {
    :run(_) => :run
    :motif(_) => :motif
    :cushions(_) => :cushions
    :back(_) => :back
    :skirt(_) => :skirt
    :piping(_) => :piping
    :outside_back(_) => :outside_back
    :platform(_) => :platform
  }
}

pub fn Topic.choices(self) -> List<Choice> {
  claim every choice: Choice { result.has(choice) == (choice.topic() == self) }

  match self {
    :run => Run.all.map(it => Choice.run(it))
    :motif => Motif.all.map(it => Choice.motif(it))
    :cushions => Cushions.all.map(it => Choice.cushions(it))
    :back => Back.all.map(it => Choice.back(it))
    :skirt => Skirt.all.map(it => Choice.skirt(it))
    :piping => Piping.all.map(it => Choice.piping(it))
    :outside_back => Source.all.map(it => Choice.outside_back(it))
    :platform => Source.all.map(it => Choice.platform(it))
  }
}

pub fn Topic.chosen_in(self, finish: Finish) -> Choice {
  match self {
    :run => :run(finish.run)
    :motif => :motif(finish.motif)
    :cushions => :cushions(finish.cushions)
    :back => :back(finish.back)
    :skirt => :skirt(finish.skirt)
    :piping => :piping(finish.piping)
    :outside_back => :outside_back(finish.outside_back)
    :platform => :platform(finish.platform)
  }
}

pub fn Choice.is_in(self, finish: Finish) -> Bool { @topic().chosen_in(finish) == self }

pub fn Choice.applied_to(self, finish: Finish) -> Finish {
  claim every topic: Topic {
    topic.chosen_in(result) == if topic == @topic() { self } else { topic.chosen_in(finish) }
  }

  match self {
    :run(run) => Finish { ..finish, run }
    :motif(motif) => Finish { ..finish, motif }
    :cushions(cushions) => Finish { ..finish, cushions }
    :back(back) => Finish { ..finish, back }
    :skirt(skirt) => Finish { ..finish, skirt }
    :piping(piping) => Finish { ..finish, piping }
    :outside_back(outside_back) => Finish { ..finish, outside_back }
    :platform(platform) => Finish { ..finish, platform }
  }
}
