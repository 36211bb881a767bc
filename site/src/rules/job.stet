import json { Json }
import ./cloth { Cloth }
import ./finish { Finish }
import ./frame { Frame }

// Everything that decides how a chair is cut.
pub data Job { frame: Frame, cloth: Cloth, finish: Finish = Finish {} }

pub Job is Json
