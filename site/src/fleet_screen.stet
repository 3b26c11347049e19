// The list of loaners.
import ../../src/fleet
import ./layout { Shell }

view FleetScreen() at "/" in Shell {
  live loaners = await Server.fleet.list()

  <h1>"Fleet"</h1>
  <ul class="list">
    for loaner in @loaners { <li>"{loaner.details.tag} {loaner.details.model}"</li> }
  </ul>
}
