// The folds, joins and buttons on a panel, which both drawings of the chair show.
import ../drawing/shape { Shape }
import ../drawing/space { path_on_paper }
import ../drawing/drape { join_lines }
import ../workshop

pub view Marks(shape: Shape) {
  for i, fold in shape.folds key i { <path class="fold" d={path_on_paper(fold)}/> }
  for i, join in join_lines(workshop.plan, shape) key i {
    <path class="join" d={path_on_paper(join)}/>
  }
  for i, button in shape.buttons key i {
    <circle class="stud" cx={button.on_paper().x} cy={button.on_paper().y} r="13"/>
  }
}
