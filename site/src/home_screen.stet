// The first screen, which depends on who is asking.
import ../../src/account
import ../../src/fair
import ./layout { Shell }
import ./stage_controls { FairHeading, StageButton }

view HomeScreen() at "/" in Shell {
  live me = await Server.account.me()
  live status = await Server.fair.status()

  <title>{@status.name}</title>
  <main class="flow">
    <header>
      <FairHeading status={@status}/>
      if @me.is_coordinator { <StageButton status={@status}/> }
    </header>
  </main>
}
