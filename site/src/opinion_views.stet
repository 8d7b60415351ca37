// The child's answers. Each has a word, a sign and a color, which nothing an adult says is drawn
// in.
import icons { Icon }
import ../../share/opinions { Opinion }

pub view OpinionIcon(opinion: Opinion) {
  match opinion {
    :again => <Icon name={icons.repeat}/>
    :not_sure => <Icon name={icons.circle_question_mark}/>
    :no_more => <Icon name={icons.hand}/>
  }
}

pub view OpinionBadge(opinion: Opinion) {
  <span class="opinion {opinion.name}"><OpinionIcon opinion={opinion}/>{opinion.label}</span>
}
