// Whom a revision would stop, and where it would leave each of the crew.
import messages { translate }
import ../../share/standing
import ../../src/drafting { Effect }
import ./badges { StandingBadge }
import ./words { say }

pub view Effects(heading: Str, effects: [Effect]) {
  live stopped = effects.count(it => standing.is_stopped(it.now, it.afterward))

  <h3>{heading}</h3>
  <p class="alert" class.danger={@stopped > 0} class.success={@stopped == 0}>
    {say(:would_suspend(@stopped))}
  </p>
  if @stopped > 0 and not effects.any(it => it.afterward.is_cleared()) {
    <p class="danger">
      {translate("Nobody will be left to run this station, so have a trainer on hand.")}
    </p>
  }
  <ul class="list effects">
    for effect in effects {
      <li><div>{effect.name}</div><StandingBadge standing={effect.afterward}/></li>
    }
  </ul>
}
