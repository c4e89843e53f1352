// How a standing looks. Each has an icon as well as a color.
import icons { Icon }
import ../../share/standing { Standing }
import ./words { standing_name }

pub view StandingIcon(standing: Standing) {
  match standing {
    :suspended => <Icon name={icons.octagon_x}/>
    :untrained => <Icon name={icons.circle_dashed}/>
    :to_read => <Icon name={icons.book_open}/>
    :qualified => <Icon name={icons.circle_check}/>
  }
}

pub view StandingBadge(standing: Standing) {
  <span class="badge toned is-{standing.name}">
    <StandingIcon standing={standing}/>{standing_name(standing)}
  </span>
}
