// The first screen, which depends on who is asking.
import ../../src/account
import ../../src/fair
import ../../src/judging
import ./dashboard { Dashboard }
import ./layout { Shell }
import ./round { MyRound }

view HomeScreen() at "/" in Shell {
  live me = await Server.account.me()
  live status = await Server.fair.status()
  live my_round = await Server.judging.my_round()

  <title>{@status.name}</title>
  if @me.is_coordinator {
    <Dashboard status={@status}/>
  } else {
    <MyRound round={@my_round} status={@status}/>
  }
}
