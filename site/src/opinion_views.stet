// The child's answers. Each has a word, a sign and a color, which nothing an adult says is drawn
// in.
import icons { Icon }
import ../../share/opinions { Opinion, Tally }

pub view OpinionIcon(opinion: Opinion) {
  match opinion {
    :again => <Icon name={icons.repeat}/>
    :not_sure => <Icon name={icons.circle_question_mark}/>
    :no_more => <Icon name={icons.hand}/>
  }
}

pub view OpinionBadge(opinion: Opinion) {
  <span class="opinion {opinion.name}"><OpinionIcon opinion={opinion}/>{opinion.label}</span>
}

pub view TallyBar(tally: Tally) {
  live given = Opinion.all.filter(opinion => tally.count(opinion) > 0)
  live summary = @given.map(opinion => "{opinion.label}: {tally.count(opinion)}").join(", ")

  <span class="tally" role="img" aria-label={@summary} title={@summary}>
    for opinion in @given key opinion {
      <span class="part {opinion.name}" style.flex-grow="{tally.count(opinion)}"></span>
    }
  </span>
}
