// The list of loaners.
import ../../src/fleet
import ./layout { Layout }

view FleetScreen() at "/" in Layout {
  live loaners = await Server.fleet.list()

  <h1>"Fleet"</h1>
  <ul class="list">
    for loaner in @loaners { <li>"{loaner.details.tag} {loaner.details.model}"</li> }
  </ul>
  <button on.click={Server.sign_out("/")}>"Sign out"</button>
}
