// How a standing looks. Each has an icon as well as a color.
import icons { Icon }
import messages { translate }
import ../../share/demand { Demand }
import ../../share/standing { Standing }
import ./words { standing_name }

pub view StandingIcon(standing: Standing) {
  match standing {
    :suspended => <Icon name={icons.octagon_x}/>
    :untrained => <Icon name={icons.circle_dashed}/>
    :to_read => <Icon name={icons.book_open}/>
    :qualified => <Icon name={icons.circle_check}/>
  }
}

pub view StandingBadge(standing: Standing) {
  <span class="badge toned is-{standing.name}">
    <StandingIcon standing={standing}/>{standing_name(standing)}
  </span>
}

pub view DemandBadge(demand: Demand) {
  match demand {
    :nothing => <span class="badge demand success">{translate("Nothing to catch up on")}</span>
    :reading => <span class="badge demand warning">{translate("Needs reading")}</span>
    :demonstration => <span class="badge demand danger">{translate("Needs a demonstration")}</span>
  }
}
