// The first screen.
import ../../src/account
import ./layout { Layout }

view BoardScreen() at "/" in Layout {
  live me = await Server.account.me()

  <header>
    <h1><a href="/account">{@me.name}</a></h1>
    <button on.click={Server.sign_out("/")}>"Sign out"</button>
  </header>
}
