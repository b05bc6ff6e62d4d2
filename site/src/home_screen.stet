// The first screen, which depends on who is asking.
import ../../src/account
import ../../src/fair
import ../../src/judging
import ./layout { Shell }
import ./round { MyRound }
import ./stage_controls { FairHeading, StageButton }

view HomeScreen() at "/" in Shell {
  live me = await Server.account.me()
  live status = await Server.fair.status()
  live my_round = await Server.judging.my_round()

  <title>{@status.name}</title>
  if @me.is_coordinator {
    <main class="flow">
      <header><FairHeading status={@status}/><StageButton status={@status}/></header>
    </main>
  } else {
    <MyRound round={@my_round} status={@status}/>
  }
}
